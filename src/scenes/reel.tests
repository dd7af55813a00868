// The report on one reel, with --reel.
import json
import server/scenarios { CommandResult, Peers, run_command }
import ../main { with_servers }
import ../samples { approval, clip, delivery, job, nested, shot }
import ../work { Job }
import ./films { deliver_approved, recut, start_film, start_with_ready_shot, usual_clip }
import ./output { added_rows, added_text, complaint, findings }
import ./servers { sample_servers }

with scenarios
with Peers = sample_servers()

// In r2, a is too short in reel1, b is ready and nested in reel2, reel3 has no effects, and z is
// unneeded.
fn start_three_reels() {
  start_film([clip(shot("a"), 0, 28, 1009)], [clip(nested("n"), 0, 10, 0)])
  Peers.latest = "r2"
  Peers.reels["r2"] = ["reel1", "reel2", "reel3"]
  Peers.sequences["reel3"] = [clip(:footage, 0, 10, 0)]
  Peers.sequences["n"] = [clip(shot("b", "B", version: 1), 0, 10, 1009)]
  Peers.jobs = [
    job("j1", :active, 2000, 2010, shot: "a"),
    job("j2", :active, 1001, 1020, "Z", shot: "z"),
  ]
  deliver_approved(1, 1001, 1040)
  for version in 1..=2 {
    Peers.deliveries.push(delivery("b", version, 1001, 1026, "B"))
    Peers.approvals.push(approval(1 + version, "b", version))
  }
}

test "--reel leaves out other shots and their jobs" {
  with_servers(() => {
    start_three_reels()
    stdout = """
      tide, revision r2: reel1 only, 8 spare frames at each end
      1 too short

      Shots
        Shot  Status     Usable  Reels  Needed
        a     too short  -       reel1  1001..1044 of A

      To order
        Shot  Plate  As               Count  Frames
        a     A      extension of v1  4      1041..1044

      Can be paused
        Job  Shot  Plate  Frames      Why
        j1   a     A      2000..2010  the frames aren't in the cut

      """
    expect run_command("tide --reel reel1") == CommandResult { stdout }
  })
}

test "a reel has the shots that are nested in it, but not those outside the part that it uses" {
  with_servers(() => {
    start_three_reels()
    if each(false, true) { Peers.sequences["n"].push(clip(shot("a"), 10, 28, 1009)) }
    expect run_command("tide --reel reel2").stdout.lines()[1] == "1 ready"
    expect findings("tide --reel reel2") == [
      "Shots: b | ready | v2, v1 | reel2 | 1001..1026 of B",
      "To update in the edit: b | v1 | v2",
    ]
  })
}

test "a reel with no effects says so" {
  with_servers(() => {
    start_three_reels()
    stdout = "tide, revision r2: reel3 only, 8 spare frames at each end\nNo effects shots\n"
    expect run_command("tide --reel reel3") == CommandResult { stdout }
  })
}

test "the JSON names the reel, and still lists all of them" {
  with_servers(() => {
    start_three_reels()
    start = `{"film":"tide","revision":"r2","reels":["reel1","reel2","reel3"],`
    whole = run_command("tide --json").stdout
    document = json.parse(whole)
    shots = document.at("shots")
    expect whole == start + `"spares":8,"shots":` + shots.json() + "}\n"
    expect shots.items().map(entry => entry.at("shot").json()) == [`"a"`, `"b"`, `"z"`]

    a = shots.item(0)
    expect a.at("order").json() == `[{"first":1041,"last":1044}]`
    expect a.at("pause_jobs").json() == `["j1"]`
    expect run_command("tide --reel reel1 --json").stdout
      == start + `"reel":"reel1","spares":8,"shots":[` + a.json() + "]}\n"
  })
}

test "a paused job is to resume only in the report on its shot's reel" {
  with_servers(() => {
    start_three_reels()
    Peers.jobs.push(job("j3", :paused, 1041, 1042, shot: "a"))
    pause = "Can be paused: j1 | a | A | 2000..2010 | the frames aren't in the cut"
    expect findings("tide --reel reel1") == [
      "Shots: a | too short | - | reel1 | 1001..1044 of A",
      "To order: a | A | extension of v1 | 2 | 1043..1044",
      "Already on order: a | A | extension of v1 | 2 | 1041..1042",
      "To resume: j3 | a | A | 1041..1042",
      pause,
    ]
    expect findings("tide --reel reel1 --spares 0")
      == ["Shots: a | ready | v1 | reel1 | 1009..1036 of A", pause]
    expect findings("tide --reel reel2").all(row => not row.contains("j3"))
  })
}

test "a shot that reels share is judged on all of them, so another reel's job isn't paused" {
  with_servers(() => {
    start_with_ready_shot()
    Peers.sequences["reel2"] = [clip(shot("a"), 0, 5, 2008)]
    Peers.jobs = [
      job("j1", :active, 2000, 2010, shot: "a"),
      job("j2", :active, 3000, 3010, shot: "a"),
    ]
    expect findings("tide --reel {each("reel1", "reel2")}") == [
      "Shots: a | too short | - | reel1, reel2 | 1001..1040, 2000..2020 of A",
      "To order: a | A | extension of v1 | 10 | 2011..2020",
      "Already on order: a | A | extension of v1 | 11 | 2000..2010",
      "Can be paused: j2 | a | A | 3000..3010 | the frames aren't in the cut",
    ]
  })
}

test "a reel's report doesn't pause a job for the plate that another reel uses" {
  with_servers(() => {
    start_film([clip(shot("a", "B"), 0, 10, 1009)], [usual_clip])
    Peers.jobs = [job("j1", :active, 1001, 1040, shot: "a")]
    expect findings("tide --reel reel1")
      == ["Shots: a | mixed plates | - | reel1, reel2 | 1001..1040 of A; 1001..1026 of B"]
  })
}

test "a reel that's nested in another uses its shots too, and is judged on both" {
  with_servers(() => {
    start_with_ready_shot()
    Peers.sequences["reel2"] = [clip(nested("reel1"), 0, 12, 0, 2)]
    expect findings(each("tide", "tide --reel reel1")) == [
      "Shots: a | too short | - | reel1, reel2 | 993..1048 of A",
      "To order: a | A | extension of v1 | 16 | 993..1000, 1041..1048",
    ]
  })
}

test "there's no report on one reel if another can't be read" {
  with_servers(() => {
    _ = Peers.sequences.swap_remove("reel2")
    expect complaint("tide --reel reel1") == complaint()
  })
}

test "--reel has to name one of the revision's reels exactly" {
  with_servers(() => {
    start_three_reels()
    id = each("reel9", "Reel1", "n")
    expect complaint("tide --reel {id}") == "cutcheck: revision r2 has no reel called {id}\n"
  })
}

test "--reel needs an id" {
  with_servers(() => {
    run = run_command(each("tide --reel ''", "tide --reel"))
    expect run.exit_code == 2 and run.stdout == "" and Peers.asked.is_empty()
  })
}

test "with --since, the changes are those of the shots that the reel uses in either revision" {
  with_servers(() => {
    start_three_reels()
    Peers.reels["r1"] = Peers.reels["r2"]
    Peers.earlier["r1"] = Peers.sequences
    Peers.earlier["r1"]["reel1"] = [usual_clip, clip(shot("c", "C"), 24, 10, 1009)]
    Peers.earlier["r1"]["reel2"] = [clip(nested("n"), 0, 12, 0)]
    Peers.earlier["r1"]["n"] = [clip(Peers.sequences["n"][0].source, 0, 12, 1009)]

    expect added_rows("tide --reel reel1") == [
      "Changes since r1: a | extended | reel1 | reel1 | 1041..1044 of A | -",
      "Changes since r1: c | omitted | reel1 | - | - | 1001..1026 of C",
      "What the changes cost: a | ready | too short | v1 | 1041..1044 | - | -",
      "What the changes cost: c | not delivered | unneeded | - | - | - | -",
      "2 changed shots, 4 new frames to order",
    ]
    expect added_rows("tide --reel reel2") == [
      "Changes since r1: b | trimmed | reel2 | reel2 | - | 1027..1028 of B",
      "What the changes cost: b | too short | ready | v2 | - | - | -",
      "1 changed shot, 0 new frames to order",
    ]
    expect added_text("tide --reel reel3") == "\nNo changes since r1\n"
  })
}

test "--since's revision needn't have the reel, but the one being checked must" {
  with_servers(() => {
    start_three_reels()
    Peers.reels["r1"] = ["reel1"]
    Peers.earlier["r1"] = Map.of_pairs([("reel1", Peers.sequences["reel1"])])

    expect added_rows("tide --reel reel2") == [
      "Changes since r1: b | added | - | reel2 | 1001..1026 of B | -",
      "What the changes cost: b | unneeded | ready | v2 | - | - | -",
      "1 changed shot, 0 new frames to order",
    ]
    expect complaint("tide --reel reel2 --revision r1" + each("", " --since r2"))
      == "cutcheck: revision r1 has no reel called reel2\n"
  })
}

test "a nested sequence that becomes a reel wasn't one before, so its shot has moved" {
  with_servers(() => {
    start_film([clip(nested("reel2"), 0, 24, 0)], [usual_clip])
    Peers.reels["r1"] = ["reel1"]
    recut([], [usual_clip])
    expect added_rows("tide --reel reel2") == [
      "Changes since r1: a | moved | reel1 | reel2 | - | -",
      "1 changed shot, 0 new frames to order",
    ]
    expect complaint("tide --revision r1 --reel reel2")
      == "cutcheck: revision r1 has no reel called reel2\n"
  })
}

test "a shot that leaves for another reel has moved in both reports, and costs nothing" {
  with_servers(() => {
    start_film([usual_clip])
    Peers.jobs = [job("j1", :active, 1001, 1020, shot: "a")]
    recut([], [usual_clip])
    expect findings("tide --reel reel1") == []
    expect added_rows("tide --reel {each("reel1", "reel2")}") == [
      "Changes since r1: a | moved | reel1 | reel2 | - | -",
      "1 changed shot, 0 new frames to order",
    ]
  })
}

test "a shot that reels share is listed as changed, even if the change is in the other reel" {
  with_servers(() => {
    start_with_ready_shot()
    recut([usual_clip], [clip(shot("a"), 0, 28, 1009)])
    expect added_rows("tide --reel reel1") == [
      "Changes since r1: a | extended | reel1 | reel1, reel2 | 1041..1044 of A | -",
      "What the changes cost: a | ready | too short | v1 | 1041..1044 | - | -",
      "1 changed shot, 4 new frames to order",
    ]
  })
}

test "a fault in --since's revision is reported ahead of an unknown reel" {
  with_servers(() => {
    expect complaint("tide --reel reel9 --since r1") == complaint("tide --since r1")
  })
}

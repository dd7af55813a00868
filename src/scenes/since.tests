// The changes since another revision, with --since.
import server/scenarios { Peers, run_command, set_peer }
import ../main { with_servers }
import ../samples { clip, job, nested, shot }
import ./films { deliver_approved, recut, start_film, start_with_ready_shot, usual_clip }
import ./output { added_rows, added_text, complaint, findings }
import ./servers { sample_servers }

with scenarios
with Peers = sample_servers()

fn extend_ready_shot() {
  start_with_ready_shot()
  recut([clip(shot("a"), 0, 28, 1009)])
}

// The list of changes in the JSON, which otherwise gains only `since`.
fn changes_json() -> Text {
  usual = run_command("tide --json").stdout
  expect not usual.contains("since") and not usual.contains("changes")
  start = usual.trim_suffix("}\n") + `,"since":"r1","changes":`
  printed = run_command("tide --json --since r1").stdout
  expect printed.starts_with(start)
  printed[start.size..].trim_suffix("}\n")
}

test "the changes and their cost follow the usual report" {
  with_servers(() => {
    extend_ready_shot()
    expect added_text() == """

      Changes since r1
        Shot  Change    Was in  Now in  Gained           Lost
        a     extended  reel1   reel1   1041..1044 of A  -

      What the changes cost
        Shot  Was    Now        Plays with  New order   Pause  Resume
        a     ready  too short  v1          1041..1044  -      -

      1 changed shot, 4 new frames to order

      """
  })
}

test "--json has the same changes as the text" {
  with_servers(() => {
    extend_ready_shot()
    expect changes_json()
      == `[{"shot":"a","change":"extended","was_reels":["reel1"],"reels":["reel1"],`
        + `"gained":[{"plate":"A","frames":[{"first":1041,"last":1044}]}],"lost":[],`
        + `"was_status":"ready","status":"too_short","plays_with":1,`
        + `"new_order":[{"first":1041,"last":1044}],"new_pause_jobs":[],"new_resume_jobs":[]}]`
  })
}

test "a change has every field, even those that are empty" {
  with_servers(() => {
    start_with_ready_shot()
    Peers.jobs = [job("j1", :active, 1001, 1040, shot: "a")]
    recut([])
    expect changes_json()
      == `[{"shot":"a","change":"omitted","was_reels":["reel1"],"reels":[],`
        + `"gained":[],"lost":[{"plate":"A","frames":[{"first":1001,"last":1040}]}],`
        + `"was_status":"ready","status":"unneeded","plays_with":null,`
        + `"new_order":[],"new_pause_jobs":["j1"],"new_resume_jobs":[]}]`
  })
}

test "a moved shot has no cost, and its order isn't new" {
  with_servers(() => {
    start_film([usual_clip])
    recut([], [clip(nested("n"), 0, 24, 0)])
    Peers.sequences["n"] = [usual_clip]
    expect findings().has("To order: a | A | new version | 40 | 1001..1040")
    expect added_text() == """

      Changes since r1
        Shot  Change  Was in  Now in  Gained  Lost
        a     moved   reel1   reel2   -       -

      1 changed shot, 0 new frames to order

      """
  })
}

test "another place in the reel, with a version cut in, is no change" {
  with_servers(() => {
    start_with_ready_shot()
    recut([clip(shot("a", version: 1), 100, 24, 1009)])
    expect added_text() == "\nNo changes since r1\n"
    expect changes_json() == "[]"
  })
}

test "a gain that's already in a job isn't a new order" {
  with_servers(() => {
    extend_ready_shot()
    Peers.jobs = [job("j1", :active, 1041, 1043, shot: "a")]
    expect added_rows() == [
      "Changes since r1: a | extended | reel1 | reel1 | 1041..1044 of A | -",
      "What the changes cost: a | ready | too short | v1 | 1044 | - | -",
      "1 changed shot, 1 new frame to order",
    ]
  })
}

test "a shot that's extended past its spares plays with nothing" {
  with_servers(() => {
    start_with_ready_shot()
    recut([clip(shot("a"), 0, 36, 1009)])
    expect added_rows() == [
      "Changes since r1: a | extended | reel1 | reel1 | 1041..1052 of A | -",
      "What the changes cost: a | ready | too short | - | 1041..1052 | - | -",
      "1 changed shot, 12 new frames to order",
    ]
  })
}

test "one shot is omitted and another added, even if the vendor has heard of neither" {
  with_servers(() => {
    (is_known, omitted_cost) = each(
      (true, "What the changes cost: a | ready | unneeded | - | - | j1 | -"),
      (false, "What the changes cost: a | not delivered | unneeded | - | - | - | -"),
    )
    start_film([usual_clip])
    if is_known {
      deliver_approved(1, 1001, 1040)
      Peers.jobs = [
        job("j1", :active, 1001, 1040, shot: "a"),
        job("j2", :active, 2000, 2010, shot: "a"),
      ]
    }

    recut([clip(shot("b", "B"), 0, 10, 1009)])
    expect findings().any(row => row.starts_with("Shots: a | ")) == is_known
    expect added_rows() == [
      "Changes since r1: a | omitted | reel1 | - | - | 1001..1040 of A",
      "Changes since r1: b | added | - | reel1 | 1001..1026 of B | -",
      omitted_cost,
      "What the changes cost: b | unneeded | not delivered | - | 1001..1026 | - | -",
      "2 changed shots, 26 new frames to order",
    ]
  })
}

test "a replated shot's whole order is new, even if it had that plate among others" {
  with_servers(() => {
    (had_both, gained, was) = each((false, "1001..1040 of B", "ready"), (true, "-", "mixed plates"))
    from_b = clip(shot("a", "B"), 0, 24, 1009)
    start_with_ready_shot()
    if had_both { Peers.sequences["reel1"].push(from_b) }
    recut([from_b])
    expect added_rows() == [
      "Changes since r1: a | replated | reel1 | reel1 | {gained} | 1001..1040 of A",
      "What the changes cost: a | {was} | outdated | - | 1001..1040 | - | -",
      "1 changed shot, 40 new frames to order",
    ]
  })
}

test "a paused job is to resume only once its shot's plates are no longer mixed" {
  with_servers(() => {
    start_film([usual_clip, clip(shot("a", "B"), 24, 10, 1009)])
    Peers.jobs = [job("j1", :paused, 1001, 1040, shot: "a")]
    recut([usual_clip])
    expect findings("tide --revision r1")
      == ["Shots: a | mixed plates | - | reel1 | 1001..1040 of A; 1001..1026 of B"]
    expect added_rows() == [
      "Changes since r1: a | replated | reel1 | reel1 | - | 1001..1026 of B",
      "What the changes cost: a | mixed plates | not delivered | - | - | - | j1",
      "1 changed shot, 0 new frames to order",
    ]
  })
}

test "a trim makes a new order if another version is now the one to extend" {
  with_servers(() => {
    start_film([clip(shot("a"), 0, 44, 1009)])
    deliver_approved(1, 1001, 1030)
    deliver_approved(2, 1011, 1060)
    expect findings().has("To order: a | A | extension of v2 | 10 | 1001..1010")
    recut([clip(shot("a"), 0, 19, 1009)])
    expect added_rows() == [
      "Changes since r1: a | trimmed | reel1 | reel1 | - | 1036..1060 of A",
      "What the changes cost: a | too short | too short | v1 | 1031..1035 | - | -",
      "1 changed shot, 5 new frames to order",
    ]
  })
}

test "a change inside a nested sequence is found, with the same spares for both cuts" {
  with_servers(() => {
    start_with_ready_shot()
    Peers.jobs = [job("j3", :paused, 1041, 1046, shot: "a")]
    Peers.sequences["reel1"] = [clip(nested("n"), 0, 24, 0)]
    Peers.sequences["n"] = [clip(shot("a"), 0, 100, 1009)]
    recut([clip(nested("n"), 0, 24, 0)])
    Peers.sequences["n"] = [clip(shot("a"), 0, 100, 1021)]
    expect added_rows() == [
      "Changes since r1: a | recut | reel1 | reel1 | 1041..1052 of A | 1001..1012 of A",
      "What the changes cost: a | ready | too short | - | 1047..1052 | - | j3",
      "1 changed shot, 6 new frames to order",
    ]
    expect added_rows("tide --spares 0") == [
      "Changes since r1: a | recut | reel1 | reel1 | 1033..1044 of A | 1009..1020 of A",
      "What the changes cost: a | ready | too short | - | - | - | j3",
      "1 changed shot, 0 new frames to order",
    ]
  })
}

test "a cell may have several reels, plates or jobs, and a moved shot is only in the first table" {
  with_servers(() => {
    both = [clip(shot("a", "B"), 0, 10, 1009), usual_clip]
    start_film([both[0], clip(shot("b"), 0, 10, 1009)], [both[1]])
    Peers.jobs = [
      job("j1", :active, 1001, 1010, shot: "a"),
      job("j2", :active, 1011, 1020, shot: "a"),
    ]
    recut([], [clip(shot("b"), 0, 10, 1009)])
    expect added_rows() == [
      "Changes since r1: a | omitted | reel1, reel2 | - | - | 1001..1040 of A; 1001..1026 of B",
      "Changes since r1: b | moved | reel1 | reel2 | - | -",
      "What the changes cost: a | mixed plates | unneeded | - | - | j1, j2 | -",
      "2 changed shots, 0 new frames to order",
    ]
  })
}

test "--since may name a later revision, or the one being checked" {
  with_servers(() => {
    extend_ready_shot()
    expect added_rows("tide --revision r1", "r2") == [
      "Changes since r2: a | trimmed | reel1 | reel1 | - | 1041..1044 of A",
      "What the changes cost: a | too short | ready | v1 | - | - | -",
      "1 changed shot, 0 new frames to order",
    ]
    expect added_text("tide", "r2") == "\nNo changes since r2\n"
  })
}

test "each page of the vendor's lists is asked for once" {
  with_servers(() => {
    recut([])
    command = each("tide --since r1", "tide --revision r1 --since r2", "tide --since r2")
    expect run_command(command).exit_code == 0
    expect Peers.asked.filter(path => not path.starts_with("revisions/"))
      == ["jobs", "jobs 4", "deliveries", "deliveries 4", "approvals", "approvals 4"]
  })
}

test "if --since's revision can't be read or used, it's named, and there's no report" {
  with_servers(() => {
    extend_ready_shot()
    fault = each("no revision", "no reel", "misspelled speed", "too fast")
    var cause = "can't read revision r1 of tide: "
    match fault {
      "no revision" => Peers.earlier.clear()
      "no reel" => {
        _ = Peers.earlier["r1"].swap_remove("reel2")
        cause = "can't read sequence reel2: "
      }
      "misspelled speed" => {
        Peers.rewrites = [(`"length":24`, `"length":24,"Speed":{"frames":2,"per":1}`)]
        cause = `can't read sequence reel1: "clips[0].timing.Speed": `
      }
      else => {
        Peers.earlier["r1"]["reel1"] = [clip(shot("a"), 0, 1, 0, 1_000_000_000)]
        cause = "the spares for a clip in reel1 go past the last frame number"
      }
    }

    expect complaint(each("tide --since r1", "tide --since r1 --json"))
      .starts_with("cutcheck: can't compare with revision r1: {cause}")
    expect run_command("tide").exit_code == 0
  })
}

test "--since's revision is named if the fault is in both revisions, or in the vendor's lists" {
  with_servers(() => {
    extend_ready_shot()
    (from, to, cause) = each(
      (`"at"`, `"At"`, "can't read sequence reel1: "),
      (`"approved"`, `"fine"`, "can't read the vendor's approvals: "),
    )
    Peers.rewrites = [(from, to)]
    expect complaint("tide --since r1")
      .starts_with("cutcheck: can't compare with revision r1: {cause}")
  })
}

test "a fault in just the revision being checked is reported as without --since" {
  with_servers(() => {
    extend_ready_shot()
    _ = Peers.sequences.swap_remove("reel2")
    expect complaint("tide --since r1") == complaint()
  })
}

test "whatever fails, the changes are whole or there's no report" {
  with_servers(() => {
    recut([])
    whole = run_command("tide --since r1").stdout
    set_peer(each("edit", "vendor"), :flaky(30))
    run = simulate(only: [], () => run_command("tide --since r1"))
    expect (run.exit_code, run.stdout) == (0, whole) or (run.exit_code, run.stdout) == (1, "")
  })
}

test "--since needs a revision's own id" {
  with_servers(() => {
    run = run_command(each("tide --since latest", "tide --since ''", "tide --since"))
    expect run.exit_code == 2 and run.stdout == "" and Peers.asked.is_empty()
  })
}

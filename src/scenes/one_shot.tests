// How a film of one shot is read and judged.
import server/scenarios { Peers, run_command }
import ../main { with_servers }
import ../samples { clip, delivery, job, nested, rejection, shot, shot_within }
import ./films { deliver_approved, start_film, start_with_ready_shot, usual_clip }
import ./output { complaint, findings }
import ./servers { sample_servers, times_asked }

with scenarios
with Peers = sample_servers()

fn start_with_v2_cut_in() {
  start_film([clip(shot("a", version: 2), 0, 24, 1009)])
  deliver_approved(1, 1001, 1040)
}

// The clip starts on frame 0, v1 has all that it needs from there, and j1 has the spares before it.
fn start_at_head_of_plate() {
  start_film([clip(shot("a"), 0, 24, 0)])
  deliver_approved(1, 0, 31)
  Peers.jobs = [job("j1", :active, -8, -1, shot: "a")]
}

// The edit server sends this JSON as every shot's `plate_frames`.
fn send_plate_frames(value: Str) {
  Peers.rewrites = [(`"type":"shot"`, `"type":"shot","plate_frames":` + value)]
}

test "a speed that's misspelled or misplaced stops the run" {
  with_servers(() => {
    start_with_ready_shot()
    (neighbor, name, path) = each(
      (`"at"`, `"Speed"`, "clips[0].timing.Speed"),
      (`"timing"`, `"speed"`, "clips[0].speed"),
      (`"type"`, `"speed"`, "clips[0].source.speed"),
    )
    Peers.rewrites = [
      (`,"speed":{"frames":1,"per":1}`, ""),
      (neighbor, name + `:{"frames":2,"per":1},` + neighbor),
    ]
    expect complaint().starts_with("cutcheck: can't read sequence reel1: \"{path}\": ")
  })
}

test "double speed makes a shot too short if its version was made for normal speed" {
  with_servers(() => {
    start_film([clip(shot("a"), 0, 24, 1009, 2)])
    deliver_approved(1, 1001, 1040)
    expect findings() == [
      "Shots: a | too short | - | reel1 | 993..1072 of A",
      "To order: a | A | extension of v1 | 40 | 993..1000, 1041..1072",
    ]
  })
}

test "unknown fields outside clips are ignored, from both servers" {
  with_servers(() => {
    start_with_ready_shot()
    Peers.jobs = [job("j1", :closed, 1001, 1040, shot: "a")]
    note = each(`"x"`, `"x\udce9"`)

    // Every object outside the clip starts with one of these.
    for name in [`"id"`, `"items"`, `"shot"`, `"first"`] {
      Peers.rewrites.push((`{` + name, `{"note":` + note + "," + name))
    }

    expect findings() == ["Shots: a | ready | v1 | reel1 | 1001..1040 of A"]
  })
}

test "a final that's cut in and too short is to be replaced by the usable version" {
  with_servers(() => {
    start_with_v2_cut_in()
    (first, last) = each((1015, 1020), (1002, 1040))
    deliver_approved(2, first, last)
    expect findings()
      == ["Shots: a | ready | v1 | reel1 | 1001..1040 of A", "To update in the edit: a | v2 | v1"]
    expect run_command("tide --json").stdout
      .contains(`"usable_versions":[1],"superseded_versions":[2],`)
  })
}

test "work in progress that's cut in and too short is left alone" {
  with_servers(() => {
    start_with_v2_cut_in()
    Peers.deliveries.push(delivery("a", 2, 1015, 1020))
    expect findings() == ["Shots: a | ready | v1 | reel1 | 1001..1040 of A"]
  })
}

test "spares that were never shot aren't needed, and work on them can be paused" {
  with_servers(() => {
    start_at_head_of_plate()
    send_plate_frames(`{"first":0,"last":99}`)
    expect findings() == [
      "Shots: a | ready | v1 | reel1 | 0..31 of A",
      "Can be paused: j1 | a | A | -8..-1 | the frames aren't in the cut",
    ]
  })
}

test "without plate_frames, or with null, every spare is needed" {
  with_servers(() => {
    start_at_head_of_plate()
    if each(false, true) { send_plate_frames("null") }
    expect findings() == [
      "Shots: a | too short | - | reel1 | -8..31 of A",
      "Already on order: a | A | extension of v1 | 8 | -8..-1",
    ]
  })
}

test "plate_frames that are backward, or lack a frame that the clip shows, stop the run" {
  with_servers(() => {
    start_film([clip(shot("a"), 0, 20, 1001, 2)])
    (sent, reason) = each(
      (`{"first":1001,"last":1038}`, `"clips[0]": shows a frame outside its plate_frames`),
      (`{"first":1002,"last":1039}`, `"clips[0]": shows a frame outside its plate_frames`),
      (`{"first":1039,"last":1001}`, `"clips[0].source.plate_frames": ends before it starts`),
    )
    send_plate_frames(sent)
    expect complaint() == "cutcheck: can't read sequence reel1: {reason}\n"
  })
}

test "a clip that leaves its plate stops the run, even if nesting hides that part or all of it" {
  with_servers(() => {
    start_film([clip(nested("n"), 0, 5, 0)])
    Peers.sequences["n"] = [clip(:footage, 0, 5, 0), clip(shot("a"), each(0, 50), 20, 1001)]
    send_plate_frames(`{"first":1001,"last":1019}`)
    expect complaint()
      == "cutcheck: can't read sequence n: \"clips[1]\": shows a frame outside its plate_frames\n"
  })
}

test "a frame that's skipped past the end of the plate isn't ordered" {
  with_servers(() => {
    start_film([clip(shot_within("a", 1001, 1039), 0, 20, 1001, 2)])
    expect findings() == [
      "Shots: a | not delivered | - | reel1 | 1001..1039 of A",
      "To order: a | A | new version | 39 | 1001..1039",
    ]
  })
}

test "the plate's ends hold through nesting and retiming" {
  with_servers(() => {
    start_film([clip(nested("n"), 0, 5, 0, 2)])
    Peers.sequences["n"] = [clip(shot_within("a", 1001, 1100), 0, 10, 1012, -1)]
    expect findings()[0] == "Shots: a | not delivered | - | reel1 | 1001..1028 of A"
  })
}

test "each clip goes by its own plate_frames" {
  with_servers(() => {
    bounded = shot_within("a", 1001, 1030)
    (second, needed) = each((shot("a"), "1001..1037"), (bounded, "1001..1030"))
    start_film([clip(bounded, 0, 24, 1001)], [clip(second, 0, 10, 1020)])
    expect findings()[0] == "Shots: a | not delivered | - | reel1, reel2 | {needed} of A"
  })
}

test "an open extension of a rejected version counts toward the new version" {
  with_servers(() => {
    start_film([usual_clip])
    deliver_approved(1, 1001, 1030)
    Peers.jobs = [job("j1", :active, 1031, 1040, shot: "a")]
    Peers.approvals.push(rejection(2, "a", 1))
    expect findings() == [
      "Shots: a | rejected | - | reel1 | 1001..1040 of A",
      "To order: a | A | new version | 30 | 1001..1030",
      "Already on order: a | A | new version | 10 | 1031..1040",
    ]
  })
}

test "a version that has no needed frame isn't extended" {
  with_servers(() => {
    start_film([usual_clip])
    deliver_approved(1, 1, 40)
    if each(false, true) { Peers.deliveries[0].frames = [] }
    too_short = "Shots: a | too short | - | reel1 | 1001..1040 of A"
    expect findings() == [too_short, "To order: a | A | new version | 40 | 1001..1040"]
    expect run_command("tide --json").stdout.contains(`"base_version":null`)

    Peers.jobs = [job("j1", :active, 1001, 1020, shot: "a")]
    expect findings() == [
      too_short,
      "To order: a | A | new version | 20 | 1021..1040",
      "Already on order: a | A | new version | 20 | 1001..1020",
    ]
  })
}

test "a version that has one needed frame is extended" {
  with_servers(() => {
    start_film([usual_clip])
    deliver_approved(1, 1, 1001)
    expect findings()[1..] == ["To order: a | A | extension of v1 | 39 | 1002..1040"]
  })
}

test "a number from 1,000 up has a comma in the title, but not in a table" {
  with_servers(() => {
    start_film([usual_clip])
    Peers.reels["r7"] = ["reel1"]
    expect run_command("tide --spares 1000").stdout.lines()[0]
      == "tide, revision r7: 1 reel, 1,000 spare frames at each end"
    expect findings("tide --spares 1000")[1..] == ["To order: a | A | new version | 2024 | 9..2032"]
  })
}

test "an answer over 16 MB stops the run, and isn't asked for again" {
  with_servers(() => {
    start_film([usual_clip])
    (letters, fits) = each((15_000_000, true), (17_000_000, false))
    Peers.rewrites = [(`{"id":"reel1",`, `{"id":"reel1","note":"` + "x".repeat(letters) + `",`)]
    if fits {
      expect findings().has("To order: a | A | new version | 40 | 1001..1040")
    } else {
      expect complaint().contains("cutcheck: can't read sequence reel1: the response was too large")
    }

    expect times_asked("reel1") == 1
  })
}

// Names that are alike, are damaged or can't be sent.
import json
import server/scenarios { FakeResponse, Peers }
import ../main { with_servers }
import ../samples { clip, nested, shot }
import ./films { deliver_approved, start_film, start_with_ready_shot }
import ./output { complaint, findings }
import ./servers { sample_servers, times_asked }

with scenarios
with Peers = sample_servers()

// The clip and its approved version have these plates, as they're written between JSON's quotes.
fn start_with_plates(in_edit: Str, at_vendor: Str) {
  start_film([clip(shot("a", "B"), 0, 24, 1009)])
  deliver_approved(1, 1001, 1040)
  Peers.rewrites = [(`"B"`, "\"{in_edit}\""), (`"A"`, "\"{at_vendor}\"")]
}

// A UTF-16 code unit.
table Unit    | escape: Str {
  letter      | `\u0070`
  high        | `\ud83c`
  low         | `\udce8`
  other_low   | `\udce9`
  replacement | `\ufffd`
}

type Units = List<Unit> where 1 <= it.size <= 3

fn escaped(units: Units) -> Text { units.map(unit => unit.escape).join("") }

fn is_intact(units: [Unit]) -> Bool {
  match units {
    [] => true
    [:letter, ..] => is_intact(units[1..])
    [:high, :low | :other_low, ..] => is_intact(units[2..])
    else => false
  }
}

test "a plate with a damaged name stops the run" {
  with_servers(() => {
    (in_edit, at_vendor) = each((`pr\udce9`, `pr\udce8`), (`pr\ufffd`, `pr\ufffd`))
    start_with_plates(in_edit, at_vendor)
    expect complaint().contains("the name is damaged")
  })
}

test "plates that differ only in an accent are two plates" {
  with_servers(() => {
    start_with_plates("pré", "prè")
    expect findings() == [
      "Shots: a | outdated | - | reel1 | 1001..1040 of pré",
      "To order: a | pré | new version | 40 | 1001..1040",
    ]
  })
}

test "a whole surrogate pair isn't damage" {
  with_servers(() => {
    start_with_plates(`pr\ud83c\udfac`, each(`pr\ud83c\udfac`, "pr\u{1f3ac}"))
    expect findings() == ["Shots: a | ready | v1 | reel1 | 1001..1040 of pr\u{1f3ac}"]
  })
}

test "two names match only if they're the same, and are refused only if one is damaged" (
  in_edit: Units,
  other: Units?,
) {
  with_servers(() => {
    at_vendor = other else in_edit
    start_with_plates(escaped(in_edit), escaped(at_vendor))
    if is_intact(in_edit) and is_intact(at_vendor) {
      status = if in_edit == at_vendor { "ready" } else { "outdated" }
      expect findings()[0].starts_with("Shots: a | {status} | ")
    } else {
      expect complaint().contains("the name is damaged")
    }
  })
}

test "wherever a server sends a damaged name, the run stops and says where" {
  with_servers(() => {
    (before_damage, place) = each(
      (`{"id":"r7`, "revision latest of tide"),
      (`"reels":["`, "revision latest of tide"),
      (`{"id":"reel2`, "sequence reel2"),
      (`"reel2","revision":"`, "sequence reel2"),
      (`"sequence","id":"`, "sequence reel1"),
      (`"id":"whale`, "sequence storm"),
      (`"id":"dock","plate":"`, "sequence reel1"),
      (`"id":"j5`, "the vendor's jobs"),
      (`"j1","shot":"`, "the vendor's jobs"),
      (`"shot":"reef","plate":"`, "the vendor's jobs"),
      (`{"shot":"mast`, "the vendor's deliveries"),
      (`"version":2,"plate":"`, "the vendor's deliveries"),
      (`"id":6,"shot":"`, "the vendor's approvals"),
    )
    Peers.rewrites = [
      (before_damage, before_damage + each(`\udce9`, `\ud83c`, `\ufffd`, "\u{fffd}")),
    ]
    message = complaint()
    expect message.starts_with("cutcheck: can't read {place}: ")
    expect message.contains("the name is damaged")
  })
}

test "a cursor with half a surrogate pair is sent back with U+FFFD in its place" {
  with_servers(() => {
    start_with_ready_shot()
    last_page = `{"items":` + json.encode(Peers.deliveries) + `,"next":null}`
    Peers.first_answers["deliveries"] = [FakeResponse { body: `{"items":[],"next":"c\udce9"}` }]
    Peers.first_answers["deliveries c\u{fffd}"] = [FakeResponse { body: last_page }]
    expect findings() == ["Shots: a | ready | v1 | reel1 | 1001..1040 of A"]
    expect times_asked("deliveries c\u{fffd}") == 1
  })
}

test "a name on the command line is looked for, even if it has U+FFFD" {
  with_servers(() => {
    (command, reason) = each(
      ("tide", "404"),
      ("tide --revision r", "404"),
      ("tide --since r", "404"),
      ("tide --reel r", "has no reel called"),
    )
    expect complaint("{command}\u{fffd}").contains(reason)
  })
}

test "a film's name is refused before any call, and ahead of a revision's" {
  with_servers(() => {
    reason = "the name .. can't be used for a film\n"
    expect complaint(".. --revision ..") == "cutcheck: {reason}"
    expect complaint(".. --since r1") == "cutcheck: can't compare with revision r1: {reason}"
    expect Peers.asked.is_empty()
  })
}

test "a sequence, revision or film that's called .. is refused in plain words" {
  with_servers(() => {
    start_film([clip(nested(".."), 0, 24, 0)])
    expect complaint() == "cutcheck: the name .. can't be used for a sequence\n"

    Peers.latest = ".."
    expect complaint(each("tide", "tide --revision .."))
      == "cutcheck: the name .. can't be used for a revision\n"
    expect complaint("..") == "cutcheck: the name .. can't be used for a film\n"
  })
}

import web { Http }
import ./canned { fetch_from, refusal }
import ./samples { Small, clip, nested, shot }

with Http = web.FakeHttp {}

fn revision_reply(reels: Str) -> web.SendResult {
  web.reply(200, `{"id":"r7","reels":` + reels + "}")
}

fn sequence_reply(id: Str, clips: [Clip], revision: Name = "r7") -> web.SendResult {
  web.reply(200, json.encode(Sequence { id: Name(id), revision, clips: json.encode_raw(clips) }))
}

fn latest_cut(api: web.Client) -> Cut { fetch_cut(api, "tide", "latest") }

test "each sequence is read once, from the revision that was the latest at the start" {
  scene = clip(nested("scene 4/b"), 0, 10, 0)
  replies: List<web.SendResult> = [
    revision_reply(`["reel1","reel1"]`),
    sequence_reply("reel1", [scene, scene]),
    sequence_reply("scene 4/b", [clip(shot("S"), 0, 10, 1001)]),
  ]

  whole = fetch_from(replies, latest_cut)
  expect whole.revision == "r7" and whole.reels == ["reel1"]
  expect whole.sequences["scene 4/b"] == [clip(shot("S"), 0, 10, 1001)]
  expect Http.sent.map(
    request => request.url.trim_prefix("https://server.example/films/tide/revisions/")
  ) == ["latest", "r7/sequences/reel1", "r7/sequences/scene%204%2Fb"]
}

test "nesting is followed to any depth, and a sequence that's met at two depths is read once" {
  var replies: List<web.SendResult> = [revision_reply(`["reel1"]`)]
  replies.push(sequence_reply("reel1", [
    clip(nested("logo"), 0, 1, 0),
    clip(nested("s0"), 0, 1, 0),
  ]))
  replies.push(sequence_reply("logo", []))
  for level in 0..40 {
    replies.push(sequence_reply("s{level}", [clip(nested("s{level + 1}"), 0, 1, 0)]))
  }

  replies.push(sequence_reply("s40", [clip(nested("logo"), 0, 1, 0)]))

  expect fetch_from(replies, latest_cut).sequences.size == 43
  expect Http.sent.size == 44
}

test "an answer to some other question is refused" {
  one_reel = revision_reply(`["reel1"]`)
  expect refusal([one_reel], api => fetch_cut(api, "tide", "r6"))
    == "asked for revision r6, and got r7"
  expect refusal([one_reel, sequence_reply("reel1", [], "r8")], latest_cut)
    == "asked for sequence reel1 of r7, and got reel1 of r8"
  expect refusal([one_reel, sequence_reply("reel2", [])], latest_cut)
    == "asked for sequence reel1 of r7, and got reel2 of r7"
}

test "a reel that's missing or has no list of clips isn't taken to be empty" {
  reply = each(
    web.reply(404),
    web.reply(200, `{"id":"reel1","revision":"r7"}`),
    web.reply(200, `{"id":"reel1","revision":"r7","clips":null}`),
    web.reply(200, `{"id":"reel1","revision":"r7","clips":[`),
  )
  expect refusal([revision_reply(`["reel1"]`), reply], latest_cut)
    .starts_with("can't read sequence reel1: ")
}

test "a revision with no reels, or with a loop, is refused" {
  expect refusal([revision_reply("[]")], latest_cut) == "can't use revision r7: it has no reels"
  expect refusal(
    [revision_reply(`["reel1"]`), sequence_reply("reel1", [clip(nested("reel1"), 0, 1, 0)])],
    latest_cut,
  ) == "can't use revision r7: sequence reel1 is nested inside itself"
  expect refusal(
    [
      revision_reply(`["reel1"]`),
      sequence_reply("reel1", [clip(nested("scene"), 0, 1, 0)]),
      sequence_reply("scene", [clip(nested("scene"), 0, 1, 0)]),
    ],
    latest_cut,
  ) == "can't use revision r7: sequence scene is nested inside itself"
}

test "a revision that's only called latest is refused, since it could change between reels" {
  expect refusal([web.reply(200, `{"id":"latest","reels":["reel1"]}`)], latest_cut)
    == "the latest revision has no id of its own"
}

// What the user is told if the only reel has these clips.
fn refusal_of_clips(clips: [Text]) -> Text {
  body = `{"id":"reel1","revision":"r7","clips":[` + clips.join(",") + "]}"
  refusal([revision_reply(`["reel1"]`), web.reply(200, body)], latest_cut)
}

// Each of these has every field that README.md gives it, so any other is unknown.
const full_clips: List<Text> = [
  `{"type":"shot","id":"S","plate":"A","version":1,"plate_frames":{"first":1,"last":9}}`,
  `{"type":"sequence","id":"scene"}`,
  `{"type":"footage"}`,
].map(
  source => `{"source":`
    + source
    + `,"timing":{"at":0,"length":9,"source_start":1,"speed":{"frames":1,"per":1}}}`
)

// Adds the field to each object of each kind of clip in turn, after some good clips.
fn expect_refused_everywhere(name: Str, value: Str, good_clips: Small) {
  for full in full_clips {
    for at in 0..full.size {
      if full[at] != '{' { continue }
      odd = "{full[..at + 1]}{json.quote(name)}:{value},{full[at + 1..]}"
      message = refusal_of_clips(List.filled(good_clips, full_clips[0]) + [odd])
      expect message.starts_with("can't read sequence reel1: \"clips[{good_clips}].")
      path = message.split('"').list()[1]
      expect path.split('.').has(name)
    }
  }
}

type Letters = List<Lowercase> where 1 <= it.size <= 20
type Lowercase = u8 where 'a' <= it <= 'z'

test "one more field, anywhere in any clip, is refused by name" (
  letters: Letters,
  value: json.Sample,
  good_clips: Small,
) {
  name = letters.map(letter => "{Char(letter)}").join("")
  expect_refused_everywhere(name, value.tree().json(), good_clips)
}

const known_fields = "source timing type id plate version plate_frames first last "
  + "at length source_start speed frames per"

test "a known field is refused in another place, or a second time in its own" {
  value = each("null", `{}`)
  for name in known_fields.words() { expect_refused_everywhere(name, value, 1) }
}

test "a misspelled field is named, even if the clip can't do without it" {
  for name in known_fields.words() {
    odd = full_clips[0].replace("\"{name}\"", "\"{name}x\"")
    expect refusal_of_clips([odd]).contains(".{name}x\": ")
  }
}

test "a clip's whole numbers may have a point, as Python writes them" {
  expect refusal_of_clips([full_clips[0].replace(":1", ":1.0")]) == "no failure"
}

const odd_pieces: List<Text> = [".", "..", "/", "\\", ";", "?", "%2e", "%00", "\n", " ", "~~", "a"]

type OddPiece = Int where 0 <= it < odd_pieces.size
type OddPieces = List<OddPiece> where 1 <= it.size <= 4

test "a name is refused in plain words exactly when it can't be sent" (pieces: OddPieces) {
  name = pieces.map(at => odd_pieces[at]).join("")
  _ = web.send("https://server.example/sequences/{name}")
  is_unsendable = Http.sent.is_empty()

  message = refusal([revision_reply("[{json.quote(name)}]"), sequence_reply(name, [])], latest_cut)
  if is_unsendable {
    expect message.starts_with("the name ") and message.ends_with(" can't be used for a sequence")
  } else {
    expect message == "no failure"
  }
}

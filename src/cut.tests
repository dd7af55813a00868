import ./samples { clip, film, nested, shot }

fn holding(id: Str) -> List<Clip> { [clip(nested(id), 0, 10, 0)] }

test "a sequence may be nested in several places" {
  whole = film([("reel1", holding("a")), ("reel2", holding("a") + holding("reel1")), ("a", [])])
  expect whole.reels == ["reel1", "reel2"]
}

test "a film with a part missing isn't a cut" {
  expect film([]) fails :no_reels
  expect Cut.new("r1", ["reel1"], Map()) fails :unread("reel1")
  expect film([("reel1", holding("a")), ("a", holding("b"))]) fails :unread("b")
}

test "a sequence can't be nested in itself" {
  expect film([("reel1", holding("reel1"))]) fails :nested_in_itself("reel1")
  expect film([
    ("reel1", holding("a")),
    ("a", holding("b")),
    ("b", holding("a")),
  ]) fails :nested_in_itself("a" | "b")
}

test "a clip of an unknown type is refused, since it might hold a shot" {
  placing = `"timing":{"at":0,"length":10,"source_start":1001}}`
  expect json.decode<Clip>(`{"source":{"type":"shot","id":"S","plate":"A"},` + placing)
    == clip(shot("S"), 0, 10, 1001)
  expect json.decode<Clip>(`{"source":{"type":"footage","id":"x"},` + placing).source is :footage
  expect json.decode<Clip>(`{"source":{"type":"multicam"},` + placing) fails json.Error { .. }
}

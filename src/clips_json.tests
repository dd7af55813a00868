import ./samples { clip, shot }

fn clip_with(source: Str) -> Clip {
  timing = `{"at":0,"length":10,"source_start":1001}`
  decode(json.decode<RawJson>(`[{"source":` + source + `,"timing":` + timing + "}]"))[0]
}

test "a clip of an unknown type is refused, since it might hold a shot" {
  expect clip_with(`{"type":"shot","id":"S","plate":"A"}`) == clip(shot("S"), 0, 10, 1001)
  expect clip_with(`{"type":"footage"}`).source is :footage
  expect clip_with(`{"type":"multicam"}`) fails error.Error { .. }
}

test "footage with an id is refused" {
  expect clip_with(`{"type":"footage","id":"x"}`) fails error.Error { .. }
}

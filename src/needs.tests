import ./cut { Clip }
import ./samples { Letter, Sketches, Small, clip, clips_of, film, nested, shot, shot_within }

fn needed(whole: Cut, id: Str, spares: Count) -> Text {
  "{Frames.of(find(whole, spares).filter(need => need.shot.id == id).map(need => need.span))}"
}

test "a shot needs each stretch that's used, with spares at both ends" {
  whole = film([
    ("reel1", [clip(shot("S"), 0, 24, 1001), clip(:footage, 24, 99, 0)]),
    ("reel2", [clip(shot("S"), 500, 10, 1100)]),
  ])
  expect needed(whole, "S", 8) == "993..1032, 1092..1117"
  expect needed(whole, "S", 0) == "1001..1024, 1100..1109"
  expect find(whole, 8).map(need => need.reel) == ["reel1", "reel2"]
}

test "only the part of a nested sequence that's in view is needed" {
  inner = [clip(shot("S"), 0, 50, 1001), clip(shot("T"), 50, 50, 2001), clip(shot("U"), 100, 9, 1)]
  whole = film([("reel1", [clip(nested("scene"), 700, 60, 40)]), ("scene", copy inner)])
  expect needed(whole, "S", 8) == "1033..1058"
  expect needed(whole, "T", 8) == "1993..2058"
  expect needed(whole, "U", 8) == ""
}

// A shot at one speed, inside 10 frames of a sequence at another. Each is a number of halves.
fn needed_at_speeds(outer: Frame, inner: Frame) -> Text {
  whole = film([
    ("reel1", [clip(nested("scene"), 0, 10, 0, outer, 2)]),
    ("scene", [clip(shot("S"), 0, 100, 1001, inner, 2)]),
  ])
  needed(whole, "S", 8)
}

test needed_at_speeds {
  2, 2  => "993..1018"
  2, 4  => "985..1036"
  4, 2  => "985..1036"
  4, 6  => "953..1108"
  4, 1  => "993..1018"
  2, 1  => "993..1013"
  0, 4  => "993..1010"
  2, -4 => "966..1017"
}

test "spares that leave the frame numbers are refused, and not cut short" {
  edge = each(
    clip(shot("S"), 0, 1, 2_147_483_647),
    clip(shot("S"), 0, 1, -2_147_483_648),
    clip(shot("S"), 0, 1, 0, 1 << 30),
  )
  expect find(film([("reel1", [edge])]), 8) fails TooFast { reel: "reel1" }
}

test "spares that the plate doesn't have needn't have frame numbers" {
  edge: Frame = each(2_147_483_647, -2_147_483_648)
  whole = film([("reel1", [clip(shot_within("S", edge, edge), 0, 1, edge)])])
  expect needed(whole, "S", 8) == "{edge}"
}

test "clips that overlap in one reel keep their own plate_frames" {
  clips = [
    clip(shot_within("S", 1001, 1030), 0, 10, 1001, 3),
    clip(shot_within("S", 998, 1010), 10, 10, 1001),
    clip(shot("S"), 20, 5, 1020),
  ]
  expect needed(film([("reel1", copy clips)]), "S", 8) == "998..1032"
}

// The fast clip shows only frame 0, and skips to 100. The other one, which has the longer reach,
// takes 0..19 from it, and the rest are too far from the plate for even a spare to be on it.
test "a stretch of skipped frames that's wholly beyond the plate needs nothing" {
  source = shot_within("S", 0, 5)
  whole = film([
    ("reel1", [clip(nested("held"), 0, 1, 0, 0), clip(nested("played"), 1, 1, 0)]),
    ("held", [clip(source, 0, 1, 0, 100)]),
    ("played", [clip(source, 0, 1, 0, 20)]),
  ])
  expect needed(whole, "S", 8) == "0..5"
}

test "sequences that double at every level don't take forever" {
  var sequences: List<(Name, List<Clip>)> = [("reel1", [clip(nested("s0"), 0, 10, 0)])]
  for level in 0..200 {
    below = clip(nested("s{level + 1}"), 0, 10, 0)
    sequences.push((Name("s{level}"), [below, below]))
  }

  sequences.push(("s200", [clip(shot("S"), 0, 10, 1001)]))
  expect needed(film(sequences), "S", 8) == "993..1018"
}

// A reel shows 100 frames of a shot through 28 sequences. Each holds the next one twice: as it is,
// and with the start and the percentage of normal speed that `second` gives for that level.
fn needed_through_pairs(second: fn(Int) -> (Int, Int)) -> Text {
  var sequences: List<(Name, List<Clip>)> = [("reel1", [clip(nested("s0"), 0, 100, 0)])]
  for level in 0..28 {
    below = nested("s{level + 1}")
    (start, percent) = second(level)
    pair: List<Clip> = [clip(below, 0, 1 << 29, 0), clip(below, 0, 1 << 29, start, percent, 100)]
    sequences.push((Name("s{level}"), pair))
  }

  sequences.push(("s28", [clip(shot("S"), 0, 1 << 29, 1001)]))
  needed(film(sequences), "S", 8)
}

test "doubling doesn't take forever if the second copy starts elsewhere" {
  expect needed_through_pairs(level => (1 << level, 100)) == "993..268436563"
}

test "doubling doesn't take forever if the second copy has another speed" {
  expect needed_through_pairs(level => (0, 150 + level)) == "-8065097..99365023"
}

data Track { at: Small, start: Small, percent: Percent, is_reversed: Bool }
type Percent = Int where 90 <= it <= 110

// Each of these sequences is 100 frames long, and plays some of the next one's first 125 frames on
// three tracks. That makes 6,561 ways down to the shot.
test "the work is bounded by the frames of each sequence, and not by the ways to reach them" (
  levels: [[Track; 3]; 8],
) {
  var sequences: List<(Name, List<Clip>)> = [("reel1", [clip(nested("s0"), 0, 100, 0)])]
  for level, tracks in levels {
    below = if level + 1 < levels.size { nested("s{level + 1}") } else { shot("S") }
    clips = tracks.map(track => if track.is_reversed {
      clip(below, track.at, 100 - track.at, 124 - track.start, -track.percent, 100)
    } else {
      clip(below, track.at, 100 - track.at, track.start, track.percent, 100)
    })

    sequences.push((Name("s{level}"), clips))
  }

  for _, uses in uses_in(film(sequences), "reel1", 8).group_by(use => use.source) {
    expect uses.size <= 125
  }
}

// Plays these frames of a sequence one at a time, and notes the frames of shot `id` that go by.
fn play(whole: Cut, sequence: Str, window: [Int], id: Str, edit seen: List<Span>) {
  for each_clip in whole.sequences[sequence] {
    timing = each_clip.timing
    var passed = List<Int>(), position = timing.source_start, progress = 0
    for frame in timing.at..timing.at + timing.length {
      if window.has(frame) { passed.push(position) }
      progress += timing.speed.frames.abs()
      while progress >= timing.speed.per {
        if window.has(frame) { passed.push_unique(position) }
        progress -= timing.speed.per
        position += timing.speed.frames.sign()
      }
    }

    match each_clip.source {
      :sequence(inner) => play(whole, inner.id, passed, id, edit seen)
      :shot(found) => if found.id == id {
        for frame in passed { seen.push(Span { first: Frame(frame), last: Frame(frame) }) }
      }
      :footage => {}
    }
  }
}

test "the needed frames agree with playing the film a frame at a time" (
  reel: Sketches,
  scene: Sketches,
  beat: Sketches,
) {
  whole = film([
    ("reel1", clips_of(reel, "scene")),
    ("scene", clips_of(scene, "beat")),
    ("beat", clips_of(beat, none)),
  ])
  for letter in Letter.all {
    var seen = List<Span>()
    play(whole, "reel1", List.filled_by(30, frame => frame), letter.name, edit seen)
    expect needed(whole, letter.name, 0) == "{Frames.of(seen)}"
  }
}

// Each clip moves to a new place: in its own reel, in another, or in a sequence that's nested
// there.
test "moving clips never changes what's needed" (
  reel: Sketches,
  scene: Sketches,
  places: [(Letter, Small); 5],
  spares: Small,
) {
  clips = clips_of(reel, "scene")
  var homes = List.filled(3, List<Clip>())
  for i, moved in clips {
    (home, at) = places[i]
    homes[Int(home)].push(Clip { ..moved, timing: timing.Timing { ..moved.timing, at: at * 7 } })
  }

  before = film([("reel1", clips), ("scene", clips_of(scene, none))])
  after = film([
    ("reel2", homes[0].reversed()),
    ("reel1", homes[1] + [clip(nested("montage"), 5000, 100, 0)]),
    ("montage", homes[2]),
    ("scene", clips_of(scene, none)),
  ])
  for letter in Letter.all {
    expect needed(after, letter.name, spares) == needed(before, letter.name, spares)
  }
}

// The proof about moves leaves this out, since the reach changes, though the spares don't.
test "moving a shot into a slowed or reversed sequence doesn't change what's needed" (
  at: Small,
  extra: Small,
  spares: Small,
) {
  (start, frames, per) = each((0, 1, 2), (0, 24, 25), (30, -1, 1), (30, -2, 3))
  moved = clip(shot("S"), at, extra + 1, 1001)
  before = film([("reel1", [moved])])
  after = film([("reel1", [clip(nested("scene"), 0, 60, start, frames, per)]), ("scene", [moved])])
  expect needed(after, "S", spares) == needed(before, "S", spares)
}

test "swapping two shots inside a sped-up sequence doesn't change what's needed" {
  (start, frames) = each((0, 2), (0, 4), (39, -2))
  reel = [clip(nested("scene"), 0, 40 / frames.abs(), start, frames)]
  before = film([
    ("reel1", copy reel),
    ("scene", [clip(shot("S"), 0, 20, 1001), clip(shot("T"), 20, 20, 1001)]),
  ])
  after = film([
    ("reel1", copy reel),
    ("scene", [clip(shot("T"), 0, 20, 1001), clip(shot("S"), 20, 20, 1001)]),
  ])
  expect needed(after, "S", 8) == needed(before, "S", 8)
  expect needed(after, "T", 8) == needed(before, "T", 8)
}

test "spares are rounded up at each level, even where two speeds cancel out" {
  whole = film([
    ("reel1", [clip(nested("slow"), 0, 30, 0, 2, 3)]),
    ("slow", [clip(nested("fast"), 0, 20, 0, 3, 2)]),
    ("fast", [clip(shot("S"), 0, 30, 1001)]),
  ])
  expect needed(whole, "S", 8) == "992..1039"
}

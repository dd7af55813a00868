import ./samples { clip, film, job, nested, shot, version, work_on_s }

test "every shot that either side knows is reviewed once, in order of name" {
  whole = film([
    ("reel1", [clip(shot("T"), 0, 9, 1), clip(shot("R"), 9, 9, 1), clip(shot("T"), 18, 9, 1)]),
  ])
  reviews = of_film(whole, work_on_s([], [job("j", :active, 1, 9)]), 8)
  expect reviews.map(each => "{each.shot} {each.status.name} {each.pause.size}")
    == ["R not_delivered 0", "S unneeded 1", "T not_delivered 0"]
}

test "a shot is judged on all the reels that use it" {
  whole = film([
    ("reel1", [clip(shot("S"), 0, 24, 1009)]),
    ("reel2", [clip(nested("flashback"), 0, 10, 0)]),
    ("flashback", [clip(shot("S"), 0, 10, 1030)]),
  ])
  versions = [
    version(1, :approved, 1001, 1040),
    version(2, :approved, 1001, 1047),
    version(3, :approved, 1001, 1050),
  ]
  short = of_film(whole, work_on_s(versions[..1], []), 8)[0]
  expect short.status is :too_short and short.reels == ["reel1", "reel2"]
  expect short.plan is some(plan) and "{plan.order}" == "1041..1047"

  ready = of_film(whole, work_on_s(versions, []), 8)[0]
  expect ready.status is :ready and ready.usable.map(each => each.number) == [3, 2]
  expect ready.plan is some(plan) and plan.order.is_empty()
}

test "with mixed plates, nothing is ordered, and work on either goes on" {
  whole = film([("reel1", [clip(shot("S", "B"), 0, 10, 1), clip(shot("S", "A"), 10, 10, 1)])])
  jobs = [job("a", :active, 1, 9, "A"), job("b", :active, 1, 9, "B"), job("c", :active, 1, 9, "C")]
  mixed = of_film(whole, work_on_s([], jobs), 0)[0]
  expect mixed.status is :mixed_plates and mixed.plan is none
  expect mixed.needed.entries.map(entry => "{entry.plate} {entry.frames}") == ["A 1..10", "B 1..10"]
  expect mixed.pause.map(each => each.id) == ["c"]
}

// What should be replaced, if the cut has this version of the shot.
fn superseded_with(cut_in: VersionNumber?) -> List<VersionNumber> {
  versions = [
    version(1, :approved, 0, 99),
    version(2, :approved, 0, 99),
    version(3, :pending, 0, 99),
    version(4, :rejected, 0, 99),
    version(5, :approved, 0, 99, "B"),
    version(6, :approved, 13, 99),
    version(7, :pending, 13, 99),
  ]
  whole = film([("reel1", [clip(shot("S", version: cut_in), 0, 10, 20)])])
  of_film(whole, work_on_s(versions, []), 8)[0].superseded
}

test superseded_with {
  none => []
  1    => [1]
  2    => []
  3    => []
  4    => [4]
  5    => [5]
  6    => [6]
  7    => []
  8    => []
}

test "a shot that's used many times lists each reel and each superseded version once" {
  cut_in: [VersionNumber] = [2, 1, 2]
  clips = cut_in.map(number => clip(shot("S", version: number), 0, 10, 20))
  whole = film([("reel2", copy clips), ("reel1", copy clips)])
  found = of_film(whole, work_on_s([version(3, :approved, 0, 99)], []), 8)[0]
  expect found.reels == ["reel2", "reel1"] and found.superseded == [1, 2]
}

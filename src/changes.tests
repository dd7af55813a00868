import ./cut { Clip, Cut, Shot }
import ./samples { clip, film, shot }
import ./work { ShotWork }

fn changes_between(before: Cut, after: Cut) -> List<Change> {
  no_work = Map<Name, ShotWork>()
  between(review.of_film(before, no_work, 0), review.of_film(after, no_work, 0))
}

fn two_reels(reel1: [Clip], reel2: [Clip] = []) -> Cut {
  film([("reel1", copy reel1), ("reel2", copy reel2)])
}

// A clip of shot S that shows these frames.
fn using(first: Size, last: Size, plate: Str = "A") -> Clip {
  clip(shot("S", plate), 0, last - first + 1, first)
}

// Each change as its kind, then its gains with + and its losses with -.
fn summary(before: Cut, after: Cut) -> List<Text> {
  changes_between(before, after).map(change => {
    var text = Text(change.kind.name)
    for (plate, frames) in change.gained { text += " +{plate} {frames}" }
    for (plate, frames) in change.lost { text += " -{plate} {frames}" }
    text
  })
}

test "a change is the first kind that fits, even if the shot is in another reel too" {
  before = two_reels([using(10, 20)])
  expect summary(two_reels([]), before) == ["added +A 10..20"]
  expect summary(before, two_reels([])) == ["omitted -A 10..20"]
  expect summary(before, two_reels([], [using(10, 20, "B")])) == ["replated +B 10..20 -A 10..20"]
  expect summary(before, two_reels([], [using(11, 21)])) == ["recut +A 21 -A 10"]
  expect summary(before, two_reels([], [using(9, 22)])) == ["extended +A 9, 21..22"]
  expect summary(before, two_reels([], [using(10, 14), using(16, 20)])) == ["trimmed -A 15"]
  expect summary(before, two_reels([], [using(10, 20)])) == ["moved"]
  expect summary(before, two_reels([using(10, 20)], [using(12, 13)])) == ["moved"]
}

test "each plate gains and loses its own frames" {
  mixed = two_reels([using(10, 20), using(10, 20, "B")])
  expect summary(two_reels([using(10, 20)]), mixed) == ["replated +B 10..20"]
  expect summary(mixed, two_reels([using(10, 20, "B")])) == ["replated -A 10..20"]
  expect summary(mixed, two_reels([using(10, 21, "B"), using(10, 19)])) == ["recut +B 21 -A 20"]
}

test "another place in the reel, order of reels or version cut in is no change" {
  before = two_reels([using(10, 20)], [using(10, 20)])
  after = each(
    two_reels([clip(shot("S"), 100, 11, 10)], [using(10, 15), using(16, 20)]),
    film([("reel2", [using(10, 20)]), ("reel1", [using(10, 20)])]),
    two_reels([clip(:shot(Shot { id: "S", plate: "A", version: 2 }), 0, 11, 10)], [using(10, 20)]),
  )
  expect changes_between(before, after) == []
}

test "the changes are in order of shot, whichever cut has it" {
  before = two_reels(["d", "b", "e"].map(id => clip(shot(id), 0, 9, 1)))
  after = two_reels(["c", "e", "a"].map(id => clip(shot(id), 0, 9, 1)))
  expect changes_between(before, after).map(change => "{change.shot} {change.kind.name}")
    == ["a added", "b omitted", "c added", "d omitted"]
}

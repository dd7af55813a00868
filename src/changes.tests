import ./cut { Clip, Cut }
import ./samples { clip, film, job, shot, version, work_on_s }
import ./work { ShotWork, Version }

fn changes_between(
  before: Cut,
  after: Cut,
  work_by_shot: Map<Name, ShotWork> = Map(),
  spares: u8 = 0,
) -> List<Change> {
  between(
    review.of_film(before, work_by_shot, spares),
    review.of_film(after, work_by_shot, spares),
    review.of_film(after, work_by_shot, 0),
  )
}

fn two_reels(reel1: [Clip], reel2: [Clip] = []) -> Cut {
  film([("reel1", copy reel1), ("reel2", copy reel2)])
}

// A clip of shot S that shows these frames.
fn using(first: Size, last: Size, plate: Str = "A") -> Clip {
  clip(shot("S", plate), 0, last - first + 1, first)
}

// Each change as its kind, then its gains with + and its losses with -.
fn summary(before: Cut, after: Cut) -> List<Text> {
  changes_between(before, after).map(change => {
    var text = Text(change.kind.name)
    for entry in change.gained.entries { text += " +{entry.plate} {entry.frames}" }
    for entry in change.lost.entries { text += " -{entry.plate} {entry.frames}" }
    text
  })
}

test "a change is the first kind that fits, even if the shot is in another reel too" {
  before = two_reels([using(10, 20)])
  expect summary(two_reels([]), before) == ["added +A 10..20"]
  expect summary(before, two_reels([])) == ["omitted -A 10..20"]
  expect summary(before, two_reels([], [using(10, 20, "B")])) == ["replated +B 10..20 -A 10..20"]
  expect summary(before, two_reels([], [using(11, 21)])) == ["recut +A 21 -A 10"]
  expect summary(before, two_reels([], [using(9, 22)])) == ["extended +A 9, 21..22"]
  expect summary(before, two_reels([], [using(10, 14), using(16, 20)])) == ["trimmed -A 15"]
  expect summary(before, two_reels([], [using(10, 20)])) == ["moved"]
  expect summary(before, two_reels([using(10, 20)], [using(12, 13)])) == ["moved"]
}

test "each plate gains and loses its own frames" {
  mixed = two_reels([using(10, 20), using(10, 20, "B")])
  expect summary(two_reels([using(10, 20)]), mixed) == ["replated +B 10..20"]
  expect summary(mixed, two_reels([using(10, 20, "B")])) == ["replated -A 10..20"]
  expect summary(mixed, two_reels([using(10, 21, "B"), using(10, 19)])) == ["recut +B 21 -A 20"]
}

test "another place in the reel, order of reels or version cut in is no change" {
  before = two_reels([using(10, 20)], [using(10, 20)])
  after = each(
    two_reels([clip(shot("S"), 100, 11, 10)], [using(10, 15), using(16, 20)]),
    film([("reel2", [using(10, 20)]), ("reel1", [using(10, 20)])]),
    two_reels([clip(shot("S", version: 2), 0, 11, 10)], [using(10, 20)]),
  )
  expect changes_between(before, after) == []
}

test "the changes are in order of shot, whichever cut has it" {
  before = two_reels(["d", "b", "e"].map(id => clip(shot(id), 0, 9, 1)))
  after = two_reels(["c", "e", "a"].map(id => clip(shot(id), 0, 9, 1)))
  expect changes_between(before, after).map(change => "{change.shot} {change.kind.name}")
    == ["a added", "b omitted", "c added", "d omitted"]
}

// ## Costs

fn cost(before: [Clip], after: [Clip], versions: List<Version>, jobs: List<Job> = []) -> Change {
  changes_between(two_reels(before), two_reels(after), work_on_s(versions, jobs), 2)[0]
}

test "a new order leaves out what would have been ordered before, but only from the same plate" {
  before = [using(10, 20)]
  expect "{cost(before, [using(10, 23)], []).new_order}" == "23..25"
  expect "{cost(before, [using(10, 23, "B")], []).new_order}" == "8..25"
  expect cost(before, [using(10, 19)], []).new_order.is_empty()
  expect cost(before, [using(10, 23), using(10, 20, "B")], []).new_order.is_empty()
}

test "a job is newly to pause or resume only if it wasn't before" {
  jobs: List<Job> = [
    job("idle", :active, 90, 99),
    job("head", :active, 8, 9),
    job("middle", :paused, 15, 16),
    job("tail", :paused, 23, 24),
  ]
  change = cost([using(10, 20)], [using(12, 22)], [], jobs)
  expect change.new_pause.map(each => each.id) == ["head"]
  expect change.new_resume.map(each => each.id) == ["tail"]
}

test "a shot plays with the newest approved version that lacks only spares, and isn't ready" {
  versions: List<Version> = [
    version(2, :approved, 10, 21),
    version(1, :approved, 8, 22),
    version(3, :approved, 11, 21),
    version(4, :pending, 10, 21),
    version(5, :rejected, 0, 99),
    version(6, :approved, 0, 99, "B"),
  ]
  change = cost([using(10, 20)], [using(10, 21)], versions)
  expect change.plays_with == 2 and "{change.new_order}" == "23"
  expect change.was_status is :ready and change.status is :too_short
  expect cost([using(10, 20)], [using(10, 21), using(1, 2, "B")], versions).plays_with is none
}

// Compares the reviews of two cuts, made with the same spares and the same work from the vendor.
import ./cut { Name, VersionNumber }
import ./frames { Frames }
import ./review { ShotReview }
import ./status { Status }
import ./work { Job }

// A shot's change is the first of these that fits.
pub type Kind = added | omitted | replated | recut | extended | trimmed | moved

pub data Change {
  shot: Name,
  kind: Kind,
  was_reels: List<Text>,
  reels: List<Text>,
  gained: List<(Name, Frames)>,  // for each plate that has any
  lost: List<(Name, Frames)>,
  was_status: Status,
  status: Status,
  plays_with: VersionNumber?,  // the newest that would be usable with no spares
  new_order: Frames,
  new_pause: List<Job>,
  new_resume: List<Job>,
}

// Lists the shots that changed, in order of name. `bare` reviews the later cut with no spares.
pub fn between(earlier: [ShotReview], later: [ShotReview], bare: [ShotReview]) -> List<Change> {
  was = by_shot(earlier)
  now = by_shot(later)
  on_screen = by_shot(bare)
  shots = was.keys() + now.keys().filter(shot => not was.has(shot))
  shots.sorted()
    .filter_map(shot => of_shot(look_up(was, shot), look_up(now, shot), look_up(on_screen, shot)))
}

fn by_shot(reviews: [ShotReview]) -> Map<Name, ShotReview> {
  Map.of(reviews, each => (each.shot, each))
}

// A shot has no review if the cut doesn't use it and the vendor has never heard of it.
fn look_up(reviews: Map<Name, ShotReview>, shot: Name) -> ShotReview {
  reviews.get(shot) else review.of_unknown_shot(shot)
}

// Returns none if the shot hasn't changed.
fn of_shot(was: ShotReview, now: ShotReview, bare: ShotReview) -> Change? {
  gained = needed_only_by(now, was)
  lost = needed_only_by(was, now)
  kind = try kind_of(was, now, not gained.is_empty(), not lost.is_empty())
  Change {
    shot: now.shot,
    kind,
    was_reels: was.reels,
    reels: now.reels,
    gained,
    lost,
    was_status: was.status,
    status: now.status,
    plays_with: bare.usable.map(version => version.number).max(),
    new_order: new_order(was, now),
    new_pause: new_jobs(was.pause, now.pause),
    new_resume: new_jobs(was.resume, now.resume),
  }
}

fn kind_of(was: ShotReview, now: ShotReview, gains: Bool, loses: Bool) -> Kind? {
  if was.needed.is_empty() and gains { return :added }
  if now.needed.is_empty() and loses { return :omitted }
  if plates_of(was) != plates_of(now) { return :replated }
  if gains and loses { return :recut }
  if gains { return :extended }
  if loses { return :trimmed }
  if Set.of(was.reels) != Set.of(now.reels) { return :moved }
  none
}

fn plates_of(shot: ShotReview) -> Set<Name> { Set.of(shot.needed.map(((plate, _)) => plate)) }

fn needed_only_by(one: ShotReview, other: ShotReview) -> List<(Name, Frames)> {
  one.needed
    .map(((plate, frames)) => (plate, frames.without(frames_needed(other, plate))))
    .filter(((_, frames)) => not frames.is_empty())
}

fn frames_needed(shot: ShotReview, plate: Name) -> Frames {
  Frames.of(shot.needed.filter(listed => listed.0 == plate).flat_map(listed => listed.1.spans))
}

// A shot that gains nothing can have one too, if its order now extends another version.
fn new_order(was: ShotReview, now: ShotReview) -> Frames {
  plan = now.plan else return Frames.of([])
  if was.plan is some(earlier) and earlier.plate == plan.plate {
    plan.order.without(earlier.order)
  } else {
    plan.order
  }
}

fn new_jobs(was: [Job], now: [Job]) -> List<Job> {
  known = Set.of(was)
  now.filter(job => not known.has(job))
}

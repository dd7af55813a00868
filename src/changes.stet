// Compares the reviews of two cuts, made with the same spares and the same work from the vendor.
import ./cut { Name, VersionNumber }
import ./frames { Frames }
import ./plates { FramesByPlate }
import ./review { ShotReview }
import ./status { Status }
import ./work { Job, Version }

// A shot's change is the first of these that fits.
pub type Kind = added | omitted | replated | recut | extended | trimmed | moved

pub data Change {
  shot: Name,
  kind: Kind,
  was_reels: List<Text>,
  reels: List<Text>,
  gained: FramesByPlate,
  lost: FramesByPlate,
  was_status: Status,
  status: Status,
  plays_with: VersionNumber?,  // the newest that would be usable with no spares
  new_order: Frames,
  new_pause: List<Job>,
  new_resume: List<Job>,
}

// ## What a change has to say

spec fn is_gained(was: ShotReview, now: ShotReview, plate: Name, frame: Int) -> Bool {
  now.needed.has(plate, frame) and not was.needed.has(plate, frame)
}

pub spec fn is_ordered(shot: ShotReview, plate: Name, frame: Int) -> Bool {
  shot.plan is some(plan) and plan.plate == plate and plan.order.has(frame)
}

// What each kind means, as in README.md.
pub spec fn kind_between(was: ShotReview, now: ShotReview) -> Kind? {
  opaque

  was_in_cut = any plate: Name { was.needed.has_plate(plate) }
  is_in_cut = any plate: Name { now.needed.has_plate(plate) }
  gains = any plate: Name, frame: Int { is_gained(was, now, plate, frame) }
  loses = any plate: Name, frame: Int { is_gained(now, was, plate, frame) }

  if was_in_cut != is_in_cut {
    return if is_in_cut { :added } else { :omitted }
  }

  if any plate: Name { was.needed.has_plate(plate) != now.needed.has_plate(plate) } {
    return :replated
  }

  if gains {
    return if loses { :recut } else { :extended }
  }

  if loses { return :trimmed }
  if any reel: Text { was.reels.has(reel) != now.reels.has(reel) } { :moved } else { none }
}

pub spec fn Change.is_right(self, was: ShotReview, now: ShotReview, bare: ShotReview) -> Bool {
  opaque

  kind_between(was, now) == @kind
    and @was_reels == was.reels
    and @reels == now.reels
    and lists_gains(@gained, was, now)
    and lists_gains(@lost, now, was)
    and @was_status == was.status
    and @status == now.status
    and is_newest(@plays_with, bare.usable)
    and is_new_order(@new_order, was, now)
    and are_new(@new_pause, was.pause, now.pause)
    and are_new(@new_resume, was.resume, now.resume)
}

spec fn lists_gains(gains: FramesByPlate, was: ShotReview, now: ShotReview) -> Bool {
  every plate: Name, frame: Int { gains.has(plate, frame) == is_gained(was, now, plate, frame) }
}

spec fn is_newest(found: VersionNumber?, versions: [Version]) -> Bool {
  number = found else return versions.is_empty()
  (any version in versions { version.number == number })
    and every version in versions { version.number <= number }
}

spec fn is_new_order(order: Frames, was: ShotReview, now: ShotReview) -> Bool {
  every frame: Int {
    order.has(frame)
      == (now.plan is some(plan)
        and plan.order.has(frame)
        and not is_ordered(was, plan.plate, frame))
  }
}

spec fn are_new(found: [Job], was: [Job], now: [Job]) -> Bool {
  every job: Job { found.has(job) == (now.has(job) and not was.has(job)) }
}

pub spec fn review_of(reviews: [ShotReview], shot: Name) -> ShotReview {
  opaque

  claim result.shot == shot
  claim if any each in reviews { each.shot == shot } {
    reviews.has(result)
  } else {
    result == review.of_unknown_shot(shot)
  }

  reviews.first_where(each => each.shot == shot) else review.of_unknown_shot(shot)
}

spec fn has_changed(earlier: [ShotReview], later: [ShotReview], shot: Name) -> Bool {
  kind_between(review_of(earlier, shot), review_of(later, shot)) is not none
}

spec fn Change.is_between(
  self,
  earlier: [ShotReview],
  later: [ShotReview],
  bare: [ShotReview],
) -> Bool {
  @is_right(review_of(earlier, @shot), review_of(later, @shot), review_of(bare, @shot))
}

// Whether each shot that changed is listed once, with the right change, and no other is.
pub spec fn are_changes(
  found: [Change],
  earlier: [ShotReview],
  later: [ShotReview],
  bare: [ShotReview],
) -> Bool {
  found.all_distinct(change => change.shot)
    and every shot: Name {
      (any change in found { change.shot == shot }) == has_changed(earlier, later, shot)
    }
    and every change in found { change.is_between(earlier, later, bare) }
}

// Whether no shot is there twice, as in what `review.of_film` returns.
pub spec fn are_distinct(reviews: [ShotReview]) -> Bool { reviews.all_distinct(each => each.shot) }

// ## Comparing

// Lists the shots that changed, in order of name. `bare` reviews the later cut with no spares.
pub fn between(earlier: [ShotReview], later: [ShotReview], bare: [ShotReview]) -> List<Change> {
  proved require are_distinct(earlier), are_distinct(later), are_distinct(bare)
  claim are_changes(result, earlier, later, bare)

  earlier_by_shot = by_shot(earlier)
  later_by_shot = by_shot(later)
  bare_by_shot = by_shot(bare)
  var shots =
    earlier_by_shot.keys() + later_by_shot.keys().filter(shot => not earlier_by_shot.has(shot))
  shots.sort()
  prove shots.all_distinct(shot => shot)
  prove every shot: Name { shots.has(shot) or not has_changed(earlier, later, shot) }

  var changes = List<Change>()
  for at, shot in shots {
    invariant every id: Name {
      (any change in changes { change.shot == id })
        == (shots[..at].has(id) and has_changed(earlier, later, id))
    }

    invariant changes.all_distinct(change => change.shot)
    invariant every change in changes { change.is_between(earlier, later, bare) }

    was = look_up(earlier_by_shot, shot)
    now = look_up(later_by_shot, shot)
    if of_shot(was, now, look_up(bare_by_shot, shot)) is some(change) { changes.push(change) }
  }

  changes
}

fn by_shot(reviews: [ShotReview]) -> Map<Name, ShotReview> {
  proved require are_distinct(reviews)
  claim every shot: Name {
    result.has(shot) == any each in reviews { each.shot == shot }
  }

  claim every shot: Name { look_up(result, shot) == review_of(reviews, shot) }

  Map.of(reviews, each => (each.shot, each))
}

// A shot has no review if the cut doesn't use it and the vendor has never heard of it.
fn look_up(reviews: Map<Name, ShotReview>, shot: Name) -> ShotReview {
  reviews.get(shot) else review.of_unknown_shot(shot)
}

// Returns none if the shot hasn't changed.
fn of_shot(was: ShotReview, now: ShotReview, bare: ShotReview) -> Change? {
  claim (result is none) == (kind_between(was, now) is none)
  claim if result is some(change) { change.shot == now.shot and change.is_right(was, now, bare) }

  gained = now.needed.without(was.needed)
  lost = was.needed.without(now.needed)
  kind = try kind_of(was, now, not gained.is_empty(), not lost.is_empty())
  Change {
    shot: now.shot,
    kind,
    was_reels: was.reels,
    reels: now.reels,
    gained,
    lost,
    was_status: was.status,
    status: now.status,
    plays_with: bare.usable.map(version => version.number).max(),
    new_order: new_order(was, now),
    new_pause: new_jobs(was.pause, now.pause),
    new_resume: new_jobs(was.resume, now.resume),
  }
}

fn kind_of(was: ShotReview, now: ShotReview, gains: Bool, loses: Bool) -> Kind? {
  proved require gains == any plate: Name, frame: Int { is_gained(was, now, plate, frame) }
  proved require loses == any plate: Name, frame: Int { is_gained(now, was, plate, frame) }
  claim result == kind_between(was, now)

  if was.needed.is_empty() and gains { return :added }
  if now.needed.is_empty() and loses { return :omitted }
  if not was.needed.has_same_plates(now.needed) { return :replated }
  if gains and loses { return :recut }
  if gains { return :extended }
  if loses { return :trimmed }
  if not have_same_reels(was, now) { return :moved }
  none
}

fn have_same_reels(was: ShotReview, now: ShotReview) -> Bool {
  claim result == every reel: Text { was.reels.has(reel) == now.reels.has(reel) }

  Set.of(was.reels) == Set.of(now.reels)
}

// A shot that gains nothing can have one too, if its order now extends another version.
fn new_order(was: ShotReview, now: ShotReview) -> Frames {
  claim is_new_order(result, was, now)

  plan = now.plan else return Frames.of([])
  if was.plan is some(earlier) and earlier.plate == plan.plate {
    plan.order.without(earlier.order)
  } else {
    plan.order
  }
}

fn new_jobs(was: [Job], now: [Job]) -> List<Job> {
  claim are_new(result, was, now)

  known = Set.of(was)
  now.filter(job => not known.has(job))
}

// Proves that the changes account for every difference between two cuts. Nothing here runs.
part changes_add_up_lemmas

import ../changes { Change, is_ordered, kind_between, review_of }
import ../cut { Cut, Name, Shot }
import ../needs { Need }
import ../playback { film_needs }
import ../review { ShotReview, are_needs_of }
import ../timing { Count }
import ../work { Job, ShotWork, Version, jobs_of, versions_of }

spec fn is_needed(film: Cut, spares: Int, id: Name, plate: Name, frame: Int) -> Bool {
  opaque

  any shot: Shot {
    shot.id == id and shot.plate == plate and film_needs(film, spares, shot, frame)
  }
}

// A shot gains just the frames that have come to be needed, and loses just the reverse. So what it
// needed, less what it lost, plus what it gained, is what it needs now. One that isn't listed needs
// just what it did.
pub spec fn needs_add_up(found: [Change], before: Cut, after: Cut, spares: Int) -> Bool {
  opaque

  every id: Name, plate: Name, frame: Int {
    was = is_needed(before, spares, id, plate, frame)
    now = is_needed(after, spares, id, plate, frame)
    (was == now or any change in found { change.shot == id }) and every change in found {
      if change.shot == id {
        change.gained.has(plate, frame) == (now and not was)
          and change.lost.has(plate, frame) == (was and not now)
      }
    }
  }
}

// Every frame to order is either in a new order or would have been ordered before, and never both.
pub spec fn orders_add_up(found: [Change], earlier: [ShotReview], later: [ShotReview]) -> Bool {
  opaque

  every id: Name, plate: Name, frame: Int {
    if is_ordered(review_of(later, id), plate, frame) {
      is_ordered(review_of(earlier, id), plate, frame)
        != any change in found { change.shot == id and change.new_order.has(frame) }
    }
  }
}

pub spec fn moves_cost_nothing(found: [Change]) -> Bool {
  opaque

  every change in found {
    if change.kind is :moved {
      change.new_order.is_empty() and change.new_pause.is_empty() and change.new_resume.is_empty()
    }
  }
}

// The calls are those that main makes.
pub proof fn changes_add_up(
  before: Cut,
  after: Cut,
  work_by_shot: Map<Name, ShotWork>,
  spares: Count,
) {
  claim if review.of_film(before, work_by_shot, spares) returns earlier {
    if review.of_film(after, work_by_shot, spares) returns later {
      if review.of_film(after, work_by_shot, 0) returns bare {
        if changes.between(earlier, later, bare) returns found {
          needs_add_up(found, before, after, spares)
            and orders_add_up(found, earlier, later)
            and moves_cost_nothing(found)
        }
      }
    }
  }

  reviews_are_right(before, work_by_shot, spares)
  reviews_are_right(after, work_by_shot, spares)  // It's the same for both cuts.
  prove every found: List<Change>, earlier: List<ShotReview>, later: List<ShotReview>, bare: List<ShotReview> {
    if are_reviews(earlier, before, work_by_shot, spares)
        and are_reviews(later, after, work_by_shot, spares)
        and changes.are_changes(found, earlier, later, bare) {
      needs_add_up(found, before, after, spares)
        and orders_add_up(found, earlier, later)
        and moves_cost_nothing(found)
    }
  } by {
    lists_what_is_needed(earlier, before, work_by_shot, spares)
    lists_what_is_needed(later, after, work_by_shot, spares)  // So is this.
    gains_are_exact(found, earlier, later, bare, before, after, spares)
    same_needs_same_work(earlier, later, before, after, work_by_shot, spares)
    costs_are_exact(found, earlier, later, bare)
  }
}

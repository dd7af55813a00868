// Proves that moving shots within a film creates no order. Nothing here runs.
import ./cut { Clip, Cut, Name, Nested, Shot, Source }
import ./needs { Need }
import ./playback { SourceFrame, Trail, clips_in, film_needs, is_trail, is_used, leads_to, plays }
import ./review { ShotReview, are_needs_of }
import ./timing { Count }
import ./work { ShotWork, jobs_of, versions_of }

pub spec fn have_same_orders(earlier: [ShotReview], later: [ShotReview]) -> Bool {
  every now in later {
    any was in earlier { was.shot == now.shot and was.plan == now.plan }
  }
}

// Orders depend only on which frames are needed, and not on where or how often the film uses them.
pub proof fn same_needs_same_orders(
  before: Cut,
  after: Cut,
  work_by_shot: Map<Name, ShotWork>,
  spares: Count,
) {
  require every shot: Shot, frame: Int {
    film_needs(before, spares, shot, frame) == film_needs(after, spares, shot, frame)
  }

  claim if review.of_film(before, work_by_shot, spares) returns earlier {
    if review.of_film(after, work_by_shot, spares) returns later {
      have_same_orders(earlier, later)
    }
  }

  prove every was: ShotReview, now: ShotReview, needed: List<Need>, needed_now: List<Need> {
    if was.shot == now.shot
        and are_needs_of(needed, before, spares, was.shot)
        and are_needs_of(needed_now, after, spares, now.shot)
        and was.is_right(
          needed,
          versions_of(work_by_shot, was.shot),
          jobs_of(work_by_shot, was.shot),
        )
        and now.is_right(
          needed_now,
          versions_of(work_by_shot, now.shot),
          jobs_of(work_by_shot, now.shot),
        ) {
      was.plan == now.plan
    }
  } by {
    review.only_one_plan_is_right(
      was,
      now,
      needed,
      needed_now,
      versions_of(work_by_shot, was.shot),
      jobs_of(work_by_shot, was.shot),
    )
  }
}

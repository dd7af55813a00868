// How the claims about two lists of reviews add up to those about two cuts.
part of changes_add_up

spec fn is_review(
  found: ShotReview,
  film: Cut,
  work_by_shot: Map<Name, ShotWork>,
  spares: Int,
  id: Name,
) -> Bool {
  any shot_needs: List<Need> {
    are_needs_of(shot_needs, film, spares, id)
      and found.is_right(shot_needs, versions_of(work_by_shot, id), jobs_of(work_by_shot, id))
  }
}

spec fn are_reviews(
  reviews: [ShotReview],
  film: Cut,
  work_by_shot: Map<Name, ShotWork>,
  spares: Int,
) -> Bool {
  opaque

  every id: Name {
    is_review(review_of(reviews, id), film, work_by_shot, spares, id)
  }
}

proof fn reviews_are_right(film: Cut, work_by_shot: Map<Name, ShotWork>, spares: Count) {
  claim if review.of_film(film, work_by_shot, spares) returns reviews {
    are_reviews(reviews, film, work_by_shot, spares)
  }

  prove every id: Name {
    if is_unknown(film, work_by_shot, spares, id) {
      is_review(review.of_unknown_shot(id), film, work_by_shot, spares, id)
    }
  } by {
    unknown_shot_is_right(film, work_by_shot, spares, id)
  }
}

spec fn is_unknown(film: Cut, work_by_shot: Map<Name, ShotWork>, spares: Int, id: Name) -> Bool {
  not work_by_shot.has(id)
    and not any shot: Shot, frame: Int { shot.id == id and film_needs(film, spares, shot, frame) }
}

proof fn unknown_shot_is_right(
  film: Cut,
  work_by_shot: Map<Name, ShotWork>,
  spares: Int,
  id: Name,
) {
  require is_unknown(film, work_by_shot, spares, id)
  claim is_review(review.of_unknown_shot(id), film, work_by_shot, spares, id)

  spec no_needs = List<Need>()
  prove are_needs_of(no_needs, film, spares, id)
}

spec fn lists_needs_of(reviews: [ShotReview], film: Cut, spares: Int) -> Bool {
  every id: Name, plate: Name, frame: Int {
    review_of(reviews, id).needed.has(plate, frame) == is_needed(film, spares, id, plate, frame)
  }
}

proof fn lists_what_is_needed(
  reviews: [ShotReview],
  film: Cut,
  work_by_shot: Map<Name, ShotWork>,
  spares: Int,
) {
  require are_reviews(reviews, film, work_by_shot, spares)
  claim lists_needs_of(reviews, film, spares)
}

proof fn gains_are_exact(
  found: [Change],
  earlier: [ShotReview],
  later: [ShotReview],
  bare: [ShotReview],
  before: Cut,
  after: Cut,
  spares: Int,
) {
  require changes.are_changes(found, earlier, later, bare)
  require lists_needs_of(earlier, before, spares), lists_needs_of(later, after, spares)
  claim needs_add_up(found, before, after, spares)
}

// Whether the two reviews ask the same of the vendor, if the shot has at most moved.
spec fn has_same_work(was: ShotReview, now: ShotReview) -> Bool {
  if kind_between(was, now) is none | some(:moved) {
    was.plan == now.plan and every job: Job {
      was.pause.has(job) == now.pause.has(job) and was.resume.has(job) == now.resume.has(job)
    }
  }
}

proof fn same_needs_same_work(
  earlier: [ShotReview],
  later: [ShotReview],
  before: Cut,
  after: Cut,
  work_by_shot: Map<Name, ShotWork>,
  spares: Int,
) {
  require are_reviews(earlier, before, work_by_shot, spares),
    are_reviews(later, after, work_by_shot, spares)
  claim every id: Name { has_same_work(review_of(earlier, id), review_of(later, id)) }

  prove every id: Name, needed: List<Need>, needed_now: List<Need> {
    if review_of(earlier, id)
          .is_right(needed, versions_of(work_by_shot, id), jobs_of(work_by_shot, id))
        and review_of(later, id)
          .is_right(needed_now, versions_of(work_by_shot, id), jobs_of(work_by_shot, id)) {
      has_same_work(review_of(earlier, id), review_of(later, id))
    }
  } by {
    move_keeps_work(
      review_of(earlier, id),
      review_of(later, id),
      needed,
      needed_now,
      versions_of(work_by_shot, id),
      jobs_of(work_by_shot, id),
    )
  }
}

proof fn move_keeps_work(
  was: ShotReview,
  now: ShotReview,
  needed: [Need],
  needed_now: [Need],
  versions: [Version],
  jobs: [Job],
) {
  require was.is_right(needed, versions, jobs), now.is_right(needed_now, versions, jobs)
  claim has_same_work(was, now)

  if kind_between(was, now) is none | some(:moved) {
    review.only_one_plan_is_right(was, now, needed, needed_now, versions, jobs)
  }
}

proof fn costs_are_exact(
  found: [Change],
  earlier: [ShotReview],
  later: [ShotReview],
  bare: [ShotReview],
) {
  require changes.are_changes(found, earlier, later, bare)
  require every id: Name { has_same_work(review_of(earlier, id), review_of(later, id)) }
  claim orders_add_up(found, earlier, later)
  claim moves_cost_nothing(found)

  prove every change in found {
    (change.new_pause.is_empty() or change.new_pause.has(change.new_pause[0]))
      and (change.new_resume.is_empty() or change.new_resume.has(change.new_resume[0]))
  }
}

// How the claims about one shot's needs add up to those about the film.
part of review

spec fn needs_of(all_needs: [Need], id: Name) -> [Need] {
  all_needs.filter(need => need.shot.id == id)
}

proof fn needs_are_split(all_needs: [Need], film: Cut, spares: Int, id: Name) {
  require every shot: Shot, frame: Int {
    needs.has_frame(all_needs, shot, frame) == film_needs(film, spares, shot, frame)
  }

  claim are_needs_of(needs_of(all_needs, id), film, spares, id)
}

spec fn is_safe_for(review: ShotReview, all_needs: [Need]) -> Bool {
  every need in all_needs {
    if need.shot.id == review.shot {
      every frame in need.span.first..=need.span.last { is_safe(review, need.shot, frame) }
    }
  }
}

proof fn no_final_is_hidden(
  review: ShotReview,
  shot_needs: [Need],
  versions: [Version],
  jobs: [Job],
) {
  require review.is_right(shot_needs, versions, jobs)
  claim every need in shot_needs { not hides_bad_final(review, need.shot, versions) }
}

pub proof fn only_one_plan_is_right(
  one: ShotReview,
  other: ShotReview,
  its_needs: [Need],
  other_needs: [Need],
  versions: [Version],
  jobs: [Job],
) {
  require one.is_right(its_needs, versions, jobs), other.is_right(other_needs, versions, jobs)
  require every plate: Name, frame: Int {
    is_wanted(frame, plate, its_needs) == is_wanted(frame, plate, other_needs)
  }

  claim one.plan == other.plan

  prove every need in its_needs { is_wanted(need.span.first, need.shot.plate, other_needs) }
  prove every need in other_needs { is_wanted(need.span.first, need.shot.plate, its_needs) }
  prove every plate: Name {
    is_only_plate(plate, its_needs) == is_only_plate(plate, other_needs)
  }

  prove every left: Frames, right: Frames {
    if every frame: Int { left.has(frame) == right.has(frame) } { left == right }
  } by {
    frames.same_frames_are_equal(left, right)
  }
}

// How the claims about one shot's needs add up to those about the film.
part of review

spec fn needs_of(all_needs: [Need], id: Name) -> [Need] {
  all_needs.filter(need => need.shot.id == id)
}

proof fn needs_are_split(all_needs: [Need], film: Cut, spares: Int, id: Name) {
  require every shot: Shot, frame: Int {
    needs.has_frame(all_needs, shot, frame) == film_needs(film, spares, shot, frame)
  }

  claim are_needs_of(needs_of(all_needs, id), film, spares, id)
}

spec fn is_safe_for(review: ShotReview, all_needs: [Need]) -> Bool {
  every need in all_needs {
    if need.shot.id == review.shot {
      every frame in need.span.first..=need.span.last { is_safe(review, need.shot, frame) }
    }
  }
}

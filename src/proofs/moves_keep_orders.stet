// Proves that moving shots within a film creates no order. Nothing here runs.
part moves_keep_orders_lemmas

import ../cut { Clip, Cut, Name, Nested, Shot, Source }
import ../needs { Need }
import ../playback { SourceFrame, Trail, clips_in, film_needs, is_trail, is_used, leads_to, plays }
import ../review { ShotReview, are_needs_of }
import ../timing { Count }
import ../work { ShotWork, jobs_of, versions_of }

// Whether they differ in nothing but where they start. The source may be a shot or a whole
// sequence.
pub spec fn is_same_clip(one: Clip, other: Clip) -> Bool {
  one.source == other.source
    and one.timing.length == other.timing.length
    and one.timing.source_start == other.timing.source_start
    and one.timing.speed == other.timing.speed
}

pub spec fn is_reel(film: Cut, source: Source) -> Bool {
  source is :sequence(nested) and film.reels.has(nested.id)
}

pub spec fn film_uses(film: Cut, spares: Int, used: SourceFrame) -> Bool {
  any reel in film.reels { is_used(film, reel, spares, used) }
}

// Whether the film plays all of this clip of the sequence `holder`, with this reach.
pub spec fn plays_all(film: Cut, spares: Int, holder: Source, clip: Clip, reach: Int) -> Bool {
  clips_in(film, holder).has(clip) and every frame: Int {
    if clip.timing.is_playing(frame) {
      film_uses(film, spares, SourceFrame { source: holder, frame, reach })
    }
  }
}

// Whether each clip that's seen in `after` has either stayed put, or was wholly in view somewhere
// in `before`, at the same speed. Any other change shows new frames or retimes them, so it's no
// move.
pub spec fn only_moves(before: Cut, after: Cut, spares: Int) -> Bool {
  opaque

  every outer: SourceFrame {
    every clip in clips_in(after, outer.source) {
      if film_uses(after, spares, outer) and clip.timing.is_playing(outer.frame) {
        has_stayed(before, after, outer.source, clip) or any holder: Source, original: Clip {
          is_same_clip(clip, original) and plays_all(before, spares, holder, original, outer.reach)
        }
      }
    }
  }
}

spec fn is_new_reel(before: Cut, after: Cut, source: Source) -> Bool {
  is_reel(after, source) and not is_reel(before, source)
}

spec fn has_stayed(before: Cut, after: Cut, holder: Source, clip: Clip) -> Bool {
  clips_in(before, holder).has(clip) and not is_new_reel(before, after, holder)
}

// Whether every clip of `after`'s reels comes from a reel of `before`, and every other clip is
// where it was. No reel may be nested in another, since that could trim or retime it.
pub spec fn only_reorders_reels(before: Cut, after: Cut) -> Bool {
  every holder: Source {
    every clip in clips_in(after, holder) {
      not is_reel(after, clip.source)
        and if is_reel(after, holder) {
          any reel: Source {
            is_reel(before, reel)
              and any original in clips_in(before, reel) { is_same_clip(clip, original) }
          }
        } else {
          clips_in(before, holder).has(clip)
        }
    }
  }
}

pub spec fn have_same_orders(earlier: [ShotReview], later: [ShotReview]) -> Bool {
  every now in later {
    any was in earlier { was.shot == now.shot and was.plan == now.plan }
  }
}

// Moving any number of clips, within or between reels and nested sequences, changes no order.
pub proof fn moves_change_no_order(
  before: Cut,
  after: Cut,
  work_by_shot: Map<Name, ShotWork>,
  spares: Count,
) {
  require only_moves(before, after, spares), only_moves(after, before, spares)
  claim if review.of_film(before, work_by_shot, spares) returns earlier {
    if review.of_film(after, work_by_shot, spares) returns later {
      have_same_orders(earlier, later)
    }
  }

  moves_need_nothing_new(before, after, spares)
  moves_need_nothing_new(after, before, spares)
  same_needs_same_orders(before, after, work_by_shot, spares)
}

// The commonest case: the reels' clips go anywhere, in any number of reels.
pub proof fn reordering_changes_no_order(
  before: Cut,
  after: Cut,
  work_by_shot: Map<Name, ShotWork>,
  spares: Count,
) {
  require only_reorders_reels(before, after), only_reorders_reels(after, before)
  claim if review.of_film(before, work_by_shot, spares) returns earlier {
    if review.of_film(after, work_by_shot, spares) returns later {
      have_same_orders(earlier, later)
    }
  }

  reordering_only_moves(before, after, spares)
  reordering_only_moves(after, before, spares)  // So nothing was taken out, either.
  moves_change_no_order(before, after, work_by_shot, spares)
}

// Orders depend only on which frames are needed, and not on where or how often the film uses them.
pub proof fn same_needs_same_orders(
  before: Cut,
  after: Cut,
  work_by_shot: Map<Name, ShotWork>,
  spares: Count,
) {
  require every shot: Shot, frame: Int {
    film_needs(before, spares, shot, frame) == film_needs(after, spares, shot, frame)
  }

  claim if review.of_film(before, work_by_shot, spares) returns earlier {
    if review.of_film(after, work_by_shot, spares) returns later {
      have_same_orders(earlier, later)
    }
  }

  prove every was: ShotReview, now: ShotReview, needed: List<Need>, needed_now: List<Need> {
    if was.shot == now.shot
        and are_needs_of(needed, before, spares, was.shot)
        and are_needs_of(needed_now, after, spares, now.shot)
        and was.is_right(
          needed,
          versions_of(work_by_shot, was.shot),
          jobs_of(work_by_shot, was.shot),
        )
        and now.is_right(
          needed_now,
          versions_of(work_by_shot, now.shot),
          jobs_of(work_by_shot, now.shot),
        ) {
      was.plan == now.plan
    }
  } by {
    review.only_one_plan_is_right(
      was,
      now,
      needed,
      needed_now,
      versions_of(work_by_shot, was.shot),
      jobs_of(work_by_shot, was.shot),
    )
  }
}

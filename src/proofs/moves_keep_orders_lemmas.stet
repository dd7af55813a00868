// Why a film uses no frame after a move that it didn't use before.
part of moves_keep_orders

proof fn moves_need_nothing_new(before: Cut, after: Cut, spares: Int) {
  require only_moves(before, after, spares)
  claim every shot: Shot, frame: Int {
    if film_needs(after, spares, shot, frame) { film_needs(before, spares, shot, frame) }
  }

  prove every reel: Name, trail: Trail {
    if after.reels.has(reel) and is_trail(after, reel, spares, trail.steps) {
      was_used(before, after, spares, trail.steps[trail.steps.size - 1])
    }
  } by {
    step_was_used(before, after, spares, reel, trail.steps, trail.steps.size - 1)
  }

  prove every used: SourceFrame {
    if film_uses(after, spares, used) { was_used(before, after, spares, used) }
  }
}

spec fn was_used(before: Cut, after: Cut, spares: Int, used: SourceFrame) -> Bool {
  film_uses(before, spares, used) or is_new_reel(before, after, used.source)
}

proof fn step_was_used(
  before: Cut,
  after: Cut,
  spares: Int,
  reel: Name,
  steps: [SourceFrame],
  at: Int,
) {
  require only_moves(before, after, spares),
    after.reels.has(reel),
    is_trail(after, reel, spares, steps),
    0 <= at < steps.size
  claim is_used(after, reel, spares, steps[at]) and was_used(before, after, spares, steps[at])

  if at == 0 {
    playback.reel_is_used(after, reel, spares, steps[0])
  } else {
    step_was_used(before, after, spares, reel, steps, at - 1)
    playback.inner_is_used(after, reel, spares, steps[at - 1], steps[at])
    inner_was_used(before, after, spares, steps[at - 1], steps[at])
  }
}

proof fn inner_was_used(
  before: Cut,
  after: Cut,
  spares: Int,
  outer: SourceFrame,
  inner: SourceFrame,
) {
  require only_moves(before, after, spares),
    film_uses(after, spares, outer),
    was_used(before, after, spares, outer),
    leads_to(after, outer, inner)
  claim film_uses(before, spares, inner)

  // A clip that stayed put plays what it did before.
  if film_uses(before, spares, outer) and leads_to(before, outer, inner) {
    film_uses_inner(before, spares, outer, inner)
  }

  prove every clip: Clip, holder: Source, original: Clip {
    if plays(clip, outer, inner)
        and is_same_clip(clip, original)
        and plays_all(before, spares, holder, original, outer.reach) {
      film_uses(before, spares, inner)
    }
  } by {
    // The original plays the same source frame, at the same distance from its own start.
    spec frame = outer.frame - clip.timing.at + original.timing.at
    spec earlier = SourceFrame { source: holder, frame, reach: outer.reach }
    prove plays(original, earlier, inner)
    film_uses_inner(before, spares, earlier, inner)
  }
}

proof fn film_uses_inner(film: Cut, spares: Int, outer: SourceFrame, inner: SourceFrame) {
  require film_uses(film, spares, outer), leads_to(film, outer, inner)
  claim film_uses(film, spares, inner)

  prove every reel in film.reels {
    if is_used(film, reel, spares, outer) { is_used(film, reel, spares, inner) }
  } by {
    playback.inner_is_used(film, reel, spares, outer, inner)
  }
}

proof fn reordering_only_moves(before: Cut, after: Cut, spares: Int) {
  require only_reorders_reels(before, after)
  claim only_moves(before, after, spares)

  // A reel that isn't nested only plays at the film's own speed.
  prove every outer: SourceFrame {
    if film_uses(after, spares, outer) and is_reel(after, outer.source) { outer.reach == spares }
  }

  prove every reel: Source, original: Clip {
    if is_reel(before, reel) and clips_in(before, reel).has(original) {
      plays_all(before, spares, reel, original, spares)
    }
  } by {
    reel_plays_all(before, spares, reel, original)
  }
}

proof fn reel_plays_all(film: Cut, spares: Int, reel: Source, clip: Clip) {
  require is_reel(film, reel), clips_in(film, reel).has(clip)
  claim plays_all(film, spares, reel, clip, spares)

  if reel is :sequence(nested) {
    prove every frame: Int {
      if clip.timing.is_playing(frame) {
        is_used(film, nested.id, spares, SourceFrame { source: reel, frame, reach: spares })
      }
    } by {
      playback.reel_is_used(film, nested.id, spares, SourceFrame {
        source: reel,
        frame,
        reach: spares,
      })
    }
  }
}

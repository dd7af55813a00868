// Defines what a film needs, one frame at a time. Only claims use this, and it's kept apart from
// the code in needs.stet that it judges.
import ./cut { Clip, Cut, Name, Nested, Shot, Source }

// One frame of a source. `reach` is how many of that source's frames the film's spares come to.
pub spec data SourceFrame { source: Source, frame: Int, reach: Int }

// The way from a frame of a reel, down through the sequences that are nested there.
pub spec data Trail { steps: List<SourceFrame> }

pub spec fn clips_in(film: Cut, source: Source) -> [Clip] {
  if source is :sequence(nested) and film.sequences.has(nested.id) {
    film.sequences[nested.id]
  } else {
    []
  }
}

// Whether the clip uses `inner` when its sequence is at `outer`.
pub spec fn plays(clip: Clip, outer: SourceFrame, inner: SourceFrame) -> Bool {
  clip.source is not :footage
    and clip.source == inner.source
    and clip.timing.is_playing(outer.frame)
    and clip.timing.is_used_at(outer.frame, inner.frame)
    and inner.reach == clip.timing.speed.scaled(outer.reach)
}

pub spec fn leads_to(film: Cut, outer: SourceFrame, inner: SourceFrame) -> Bool {
  any clip in clips_in(film, outer.source) { plays(clip, outer, inner) }
}

// A reel plays all of its own frames, at the film's speed.
pub spec fn is_reel_frame(reel: Name, spares: Int, used: SourceFrame) -> Bool {
  used.source == :sequence(Nested { id: reel })
    and is_frame_number(used.frame)
    and used.reach == spares
}

pub spec fn is_trail(film: Cut, reel: Name, spares: Int, steps: [SourceFrame]) -> Bool {
  steps.size > 0
    and is_reel_frame(reel, spares, steps[0])
    and every i in 1..steps.size { leads_to(film, steps[i - 1], steps[i]) }
}

pub spec fn is_used(film: Cut, reel: Name, spares: Int, used: SourceFrame) -> Bool {
  opaque

  any trail: Trail {
    is_trail(film, reel, spares, trail.steps) and trail.steps[trail.steps.size - 1] == used
  }
}

// How many spares a shot gets at each end.
pub spec fn SourceFrame.margin(self, spares: Int) -> Int { max(@reach, spares) }

// Whether `frame` is this frame of the shot, or one of its spares, and is on the plate.
pub spec fn SourceFrame.calls_for(self, spares: Int, shot: Shot, frame: Int) -> Bool {
  @source == :shot(shot)
    and @frame - @margin(spares) <= frame <= @frame + @margin(spares)
    and shot.plate_has(frame)
}

pub spec fn reel_needs(film: Cut, reel: Name, spares: Int, shot: Shot, frame: Int) -> Bool {
  any used: SourceFrame {
    is_used(film, reel, spares, used) and used.calls_for(spares, shot, frame)
  }
}

pub spec fn film_needs(film: Cut, spares: Int, shot: Shot, frame: Int) -> Bool {
  opaque

  any reel in film.reels { reel_needs(film, reel, spares, shot, frame) }
}

// Whether it's one of the film's reels, and needs any frame of the shot with this id.
pub spec fn reel_uses(film: Cut, reel: Name, spares: Int, id: Name) -> Bool {
  opaque

  film.reels.has(reel) and any shot: Shot, frame: Int {
    shot.id == id and reel_needs(film, reel, spares, shot, frame)
  }
}

// Whether this frame's spares can't be counted, or numbered, in 32 bits.
pub spec fn SourceFrame.overflows(self, spares: Int) -> Bool {
  not is_frame_number(@reach)
    or (@source is :shot(shot)
      and shot.plate_frames is none
      and not (is_frame_number(@frame - @margin(spares))
        and is_frame_number(@frame + @margin(spares))))
}

pub spec fn reel_overflows(film: Cut, reel: Name, spares: Int) -> Bool {
  any used: SourceFrame { is_used(film, reel, spares, used) and used.overflows(spares) }
}

pub spec fn is_frame_number(number: Int) -> Bool { -2_147_483_648 <= number <= 2_147_483_647 }

// ## How to show that a frame is used

pub proof fn reel_is_used(film: Cut, reel: Name, spares: Int, used: SourceFrame) {
  require is_reel_frame(reel, spares, used)
  claim is_used(film, reel, spares, used)

  end_is_used(film, reel, spares, Trail { steps: [used] })
}

pub proof fn inner_is_used(
  film: Cut,
  reel: Name,
  spares: Int,
  outer: SourceFrame,
  inner: SourceFrame,
) {
  require is_used(film, reel, spares, outer), leads_to(film, outer, inner)
  claim is_used(film, reel, spares, inner)

  prove every trail: Trail {
    if is_trail(film, reel, spares, trail.steps) and trail.steps[trail.steps.size - 1] == outer {
      is_used(film, reel, spares, inner)
    }
  } by {
    end_is_used(film, reel, spares, Trail { steps: trail.steps + [inner] })
  }
}

proof fn end_is_used(film: Cut, reel: Name, spares: Int, trail: Trail) {
  require is_trail(film, reel, spares, trail.steps)
  claim is_used(film, reel, spares, trail.steps[trail.steps.size - 1])
}

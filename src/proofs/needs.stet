// Why following whole spans gives the same answer as following single frames.
part of needs

spec fn Use.has(self, used: SourceFrame) -> Bool {
  @source == used.source and @span.has(used.frame) and @reach == used.reach
}

spec fn Use.covers(self, used: SourceFrame) -> Bool {
  @source == used.source and @span.has(used.frame) and @reach >= used.reach
}

spec fn Use.at(self, frame: Int) -> SourceFrame {
  SourceFrame { source: @source, frame, reach: @reach }
}

spec fn Use.calls_for(self, spares: Int, shot: Shot, frame: Int) -> Bool {
  margin = max(@reach, spares)
  @source == :shot(shot)
    and @span.first - margin <= frame <= @span.last + margin
    and shot.plate_has(frame)
}

spec fn Use.plays(self, clip: Clip, inner: SourceFrame) -> Bool {
  clip.source is not :footage
    and clip.source == inner.source
    and clip.timing.is_used_during(@span.first, @span.last, inner.frame)
    and inner.reach == clip.timing.speed.scaled(@reach)
}

spec fn Use.leads_to(self, film: Cut, inner: SourceFrame) -> Bool {
  any clip in playback.clips_in(film, @source) { @plays(clip, inner) }
}

spec fn is_listed(uses: [Use], used: SourceFrame) -> Bool {
  any use in uses { use.has(used) }
}

// Whether the frame is listed with at least this reach.
spec fn is_covered(uses: [Use], used: SourceFrame) -> Bool {
  any use in uses { use.covers(used) }
}

// Whether the frame is listed with this reach, and with no longer one.
spec fn is_longest(uses: [Use], used: SourceFrame) -> Bool {
  opaque

  is_listed(uses, used) and every use in uses { not use.covers(used) or use.reach == used.reach }
}

spec fn is_played(uses: [Use], source: Source, frame: Int) -> Bool {
  any use in uses { use.source == source and use.span.has(frame) }
}

// Whether the reel really uses all of these frames.
spec fn is_real(film: Cut, reel: Name, spares: Int, use: Use) -> Bool {
  opaque

  every used: SourceFrame {
    if use.has(used) { is_used(film, reel, spares, used) }
  }
}

// Whether the list has all that `outer` plays, one level down.
spec fn is_expanded(film: Cut, outer: Use, uses: [Use]) -> Bool {
  opaque

  every inner: SourceFrame {
    if outer.leads_to(film, inner) { is_covered(uses, inner) }
  }
}

proof fn spares_surround(use: Use, spares: Count, shot: Shot, frame: Int) {
  claim use.calls_for(spares, shot, frame)
    == any used: SourceFrame { use.has(used) and used.calls_for(spares, shot, frame) }

  spec nearest = use.at(min(max(frame, use.span.first), use.span.last))
  prove if use.calls_for(spares, shot, frame) {
    use.has(nearest) and nearest.calls_for(spares, shot, frame)
  }
}

proof fn leads_by_a_frame(film: Cut, use: Use, inner: SourceFrame) {
  claim use.leads_to(film, inner)
    == any outer: SourceFrame { use.has(outer) and leads_to(film, outer, inner) }

  prove if use.leads_to(film, inner) {
    any frame in use.span.first..=use.span.last {
      use.has(use.at(frame)) and leads_to(film, use.at(frame), inner)
    }
  }
}

proof fn inside_is_used(film: Cut, reel: Name, spares: Int, use: Use) {
  require is_real(film, reel, spares, use)
  claim every inner: SourceFrame {
    if use.leads_to(film, inner) { is_used(film, reel, spares, inner) }
  } by {
    leads_by_a_frame(film, use, inner)
    prove every outer: SourceFrame {
      if use.has(outer) and leads_to(film, outer, inner) { is_used(film, reel, spares, inner) }
    } by {
      playback.inner_is_used(film, reel, spares, outer, inner)
    }
  }
}

proof fn has_a_longest(uses: [Use], used: SourceFrame) {
  require is_listed(uses, used)
  claim any use in uses { use.covers(used) and is_longest(uses, use.at(used.frame)) }

  if uses.filter(use => use.covers(used)).max_by(use => use.reach) is some(longest) {
    prove is_longest(uses, longest.at(used.frame))
  }
}

proof fn stays_expanded(film: Cut, outer: Use, some_uses: [Use], more_uses: [Use]) {
  require is_expanded(film, outer, some_uses), every use in some_uses { more_uses.has(use) }
  claim is_expanded(film, outer, more_uses)
}

// A list that starts with the reel, and has nothing left to expand, has every step of every trail.
proof fn all_are_covered(film: Cut, reel: Name, spares: Count, uses: [Use]) {
  require uses.has(Use { source: :sequence(Nested { id: reel }), span: whole_reel, reach: spares })
  require every use in uses { is_expanded(film, use, uses) }
  claim every used: SourceFrame {
    if is_used(film, reel, spares, used) { is_covered(uses, used) }
  }

  prove every trail: Trail {
    if is_trail(film, reel, spares, trail.steps) {
      is_covered(uses, trail.steps[trail.steps.size - 1])
    }
  } by {
    step_is_covered(film, uses, trail.steps, trail.steps.size - 1)
  }
}

proof fn step_is_covered(film: Cut, uses: [Use], steps: [SourceFrame], at: Int) {
  require 0 <= at < steps.size, is_covered(uses, steps[0])
  require every i in 1..steps.size { leads_to(film, steps[i - 1], steps[i]) }
  require every use in uses { is_expanded(film, use, uses) }
  claim is_covered(uses, steps[at])

  if at > 0 {
    step_is_covered(film, uses, steps, at - 1)
    prove every use in uses {
      every clip in playback.clips_in(film, steps[at - 1].source) {
        if use.covers(steps[at - 1]) and plays(clip, steps[at - 1], steps[at]) {
          is_covered(uses, steps[at])
        }
      }
    } by {
      inner_is_covered(film, uses, use, clip, steps[at - 1], steps[at])
    }
  }
}

// A longer reach in a sequence is at least as long in each of its clips.
proof fn inner_is_covered(
  film: Cut,
  uses: [Use],
  use: Use,
  clip: Clip,
  outer: SourceFrame,
  inner: SourceFrame,
) {
  require use.covers(outer), is_expanded(film, use, uses)
  require playback.clips_in(film, outer.source).has(clip), plays(clip, outer, inner)
  claim is_covered(uses, inner)

  spec longer = SourceFrame { ..inner, reach: clip.timing.speed.scaled(use.reach) }
  prove longer.reach >= inner.reach
  prove use.plays(clip, longer)
}

proof fn shown_is_played(
  film: Cut,
  reel: Name,
  spares: Int,
  uses: [Use],
  outer: SourceFrame,
  shot: Shot,
  shot_frame: Int,
  depth: Int,
) {
  require every used: SourceFrame {
    if is_used(film, reel, spares, used) { is_covered(uses, used) }
  }

  require is_used(film, reel, spares, outer)
  claim if shows(film, outer.source, outer.frame, shot, shot_frame, depth) {
    is_played(uses, :shot(shot), shot_frame)
  }

  if depth > 0 {
    prove every clip in playback.clips_in(film, outer.source) {
      if clip.timing.is_playing(outer.frame)
          and shows(
            film,
            clip.source,
            clip.timing.shown_at(outer.frame),
            shot,
            shot_frame,
            depth - 1,
          ) {
        is_played(uses, :shot(shot), shot_frame)
      }
    } by {
      spec inner = SourceFrame {
        source: clip.source,
        frame: clip.timing.shown_at(outer.frame),
        reach: clip.timing.speed.scaled(outer.reach),
      }

      playback.inner_is_used(film, reel, spares, outer, inner)
      shown_is_played(film, reel, spares, uses, inner, shot, shot_frame, depth - 1)
    }
  }
}

proof fn shown_is_on_plate(
  film: Cut,
  source: Source,
  frame: Int,
  shot: Shot,
  shot_frame: Int,
  depth: Int,
) {
  claim if source is :sequence(_) and shows(film, source, frame, shot, shot_frame, depth) {
    shot.plate_has(shot_frame)
  }

  if depth > 0 {
    prove every clip in playback.clips_in(film, source) {
      if clip.timing.is_playing(frame)
          and shows(film, clip.source, clip.timing.shown_at(frame), shot, shot_frame, depth - 1) {
        shot.plate_has(shot_frame)
      }
    } by {
      shown_is_on_plate(film, clip.source, clip.timing.shown_at(frame), shot, shot_frame, depth - 1)
    }
  }
}

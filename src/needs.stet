// Expands a cut's nested sequences, to find the frames of each shot that the film needs.
import ./cut { Clip, Cut, Name, Nested, Shot, Source }
import ./frames { Frame, Span }
import ./timing { Count }

// One place where a shot is used. `span` has the frames that play there, and the spares.
pub data Need { shot: Shot, reel: Text, span: Span }

// A reel's spares would go past the last frame number.
pub data TooFast { reel: Text }

pub TooFast is Shown {
  fn text(self) -> LogLine {
    "the spares for a clip in {@reel} go past the last frame number"
  }
}

// The part of a source that a reel plays. `reach` is how many more of its frames it would take to
// lengthen it by the spares, which depends on the speed of every clip that it's inside.
data Use { source: Source, span: Span, reach: Count }

const whole_reel = Span { first: -2_147_483_648, last: 2_147_483_647 }

// Whether `frame` of a source shows `shot_frame` of a shot, through at most `depth` sequences.
pub spec fn shows(
  film: Cut,
  source: Source,
  frame: Int,
  shot: Shot,
  shot_frame: Int,
  depth: Int,
) -> Bool {
  match source {
    :shot(found) => found == shot and frame == shot_frame
    :footage => false
    :sequence(nested) => depth > 0
      and film.sequences.has(nested.id)
      and any clip in film.sequences[nested.id] {
        clip.timing.is_playing(frame)
          and shows(film, clip.source, clip.timing.shown_at(frame), shot, shot_frame, depth - 1)
      }
  }
}

pub spec fn is_needed(needs: [Need], shot: Shot, frame: Int, spares: Int) -> Bool {
  any need in needs {
    need.shot == shot and need.span.has(frame - spares) and need.span.has(frame + spares)
  }
}

// Whether every frame that the reel shows of any shot is needed, with the spares on both sides.
pub spec fn misses_nothing(needs: [Need], film: Cut, reel: Name, spares: Int) -> Bool {
  every frame: Frame, shot: Shot, shot_frame: Int, depth: Int {
    if shows(film, :sequence(Nested { id: reel }), frame, shot, shot_frame, depth) {
      is_needed(needs, shot, shot_frame, spares)
    }
  }
}

pub fn find(film: Cut, spares: Count) -> List<Need> {
  claim if succeeds {
    every reel in film.reels { misses_nothing(result, film, reel, spares) }
  }

  var needs = List<Need>()
  for at, reel in film.reels {
    invariant every done in film.reels[..at] { misses_nothing(needs, film, done, spares) }

    needs.append(find_in_reel(film, reel, spares))
  }

  needs
}

fn find_in_reel(film: Cut, reel: Name, spares: Count) -> List<Need> {
  claim if succeeds { misses_nothing(result, film, reel, spares) }

  uses = uses_in(film, reel, spares)
  var needs = List<Need>()
  for at, use in uses {
    invariant every done in uses[..at] {
      if done.source is :shot(shot) {
        any need in needs {
          need.shot == shot
            and need.span.first <= done.span.first - spares
            and need.span.last >= done.span.last + spares
        }
      }
    }

    :shot(shot) = use.source else continue

    // A slowed or frozen shot still gets its spares, since its speed may change again.
    margin = max(use.reach, spares)
    first = Frame.of(use.span.first - margin) else fail TooFast { reel }
    last = Frame.of(use.span.last + margin) else fail TooFast { reel }
    needs.push(Need { shot, reel, span: Span { first, last } })
  }

  prove every frame: Frame, shot: Shot, shot_frame: Int, depth: Int {
    if shows(film, :sequence(Nested { id: reel }), frame, shot, shot_frame, depth) {
      is_used(uses, :shot(shot), shot_frame)
    }
  } by {
    shown_is_used(film, uses, :sequence(Nested { id: reel }), frame, shot, shot_frame, depth)
  }

  needs
}

// A use that's met again isn't expanded again, or sequences that each held the next one twice would
// take exponential time.
fn uses_in(film: Cut, reel: Name, spares: Count) -> List<Use> {
  claim if succeeds {
    result.size > 0
      and result[0].source == :sequence(Nested { id: reel })
      and result[0].span == whole_reel
  }

  claim if succeeds {
    every use in result { is_expanded(film, use, result) }
  }

  var uses: List<Use> = [
    Use { source: :sequence(Nested { id: reel }), span: whole_reel, reach: spares },
  ]
  var seen = Set<Use>(), next = 0
  while next < uses.size {
    invariant every use in seen { uses.has(use) }
    invariant every use in uses[..next] { is_expanded(film, use, uses) }

    inside = uses_inside(film, uses[next]) else fail TooFast { reel }
    for inner in inside {
      if seen.add(inner) { uses.push(inner) }
    }

    next += 1
  }

  uses
}

// Returns none if a reach is too large.
fn uses_inside(film: Cut, outer: Use) -> List<Use>? {
  claim if result is some(uses) { is_expanded(film, outer, uses) }

  var uses = List<Use>()
  :sequence(nested) = outer.source else return uses
  clips = film.sequences[nested.id]
  for at, clip in clips {
    invariant every done in clips[..at] { is_followed(done, outer.span, uses) }

    if clip.source is :footage { continue }
    span = clip.timing.source_span(outer.span) else continue
    reach = try Count.of(clip.timing.speed.source_frames_for(outer.reach))
    uses.push(Use { source: clip.source, span, reach })
  }

  uses
}

// ## Why nothing is missed

spec fn is_used(uses: [Use], source: Source, frame: Int) -> Bool {
  any use in uses { use.source == source and use.span.has(frame) }
}

// Whether one use has all that the clip plays during the window.
spec fn is_followed(clip: Clip, window: Span, uses: [Use]) -> Bool {
  clip.source is :footage or every frame in window.first..=window.last {
    if clip.timing.is_playing(frame) { is_used(uses, clip.source, clip.timing.shown_at(frame)) }
  }
}

spec fn is_expanded(film: Cut, outer: Use, uses: [Use]) -> Bool {
  if outer.source is :sequence(nested) and film.sequences.has(nested.id) {
    every clip in film.sequences[nested.id] { is_followed(clip, outer.span, uses) }
  }
}

proof fn shown_is_used(
  film: Cut,
  uses: [Use],
  source: Source,
  frame: Int,
  shot: Shot,
  shot_frame: Int,
  depth: Int,
) {
  require every use in uses { is_expanded(film, use, uses) }
  claim if is_used(uses, source, frame) and shows(film, source, frame, shot, shot_frame, depth) {
    is_used(uses, :shot(shot), shot_frame)
  }

  if depth > 0 and source is :sequence(nested) and film.sequences.has(nested.id) {
    prove every clip in film.sequences[nested.id] {
      if is_used(uses, clip.source, clip.timing.shown_at(frame))
          and shows(film, clip.source, clip.timing.shown_at(frame), shot, shot_frame, depth - 1) {
        is_used(uses, :shot(shot), shot_frame)
      }
    } by {
      shown_is_used(
        film,
        uses,
        clip.source,
        clip.timing.shown_at(frame),
        shot,
        shot_frame,
        depth - 1,
      )
    }
  }
}

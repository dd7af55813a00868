// Expands a cut's nested sequences, to find the frames of each shot that the film needs.
import ./cut { Cut, Name, Nested, Shot, Source }
import ./frames { Frame, Span }
import ./timing { Count }

// One place where a shot is used. `span` has the frames that play there, and the spares.
pub data Need { shot: Shot, reel: Text, span: Span }

// A reel's spares would go past the last frame number.
pub data TooFast { reel: Text }

pub TooFast is Shown {
  fn text(self) -> LogLine {
    "the spares for a clip in {@reel} go past the last frame number"
  }
}

// The part of a source that a reel plays. `reach` is how many more of its frames it would take to
// lengthen it by the spares, which depends on the speed of every clip that it's inside.
data Use { source: Source, span: Span, reach: Count }

const whole_reel = Span { first: -2_147_483_648, last: 2_147_483_647 }

pub fn find(film: Cut, spares: Count) -> List<Need> {
  var needs = List<Need>()
  for reel in film.reels {
    for use in uses_in(film, reel, spares) {
      :shot(shot) = use.source else continue

      // A slowed or frozen shot still gets its spares, since its speed may change again.
      margin = max(use.reach, spares)
      first = Frame.of(use.span.first - margin) else fail TooFast { reel }
      last = Frame.of(use.span.last + margin) else fail TooFast { reel }
      needs.push(Need { shot, reel, span: Span { first, last } })
    }
  }

  needs
}

// A use that's met again isn't expanded again, or sequences that each held the next one twice would
// take exponential time.
fn uses_in(film: Cut, reel: Name, spares: Count) -> List<Use> {
  var uses: List<Use> = [
    Use { source: :sequence(Nested { id: reel }), span: whole_reel, reach: spares },
  ]
  var seen = Set<Use>(), next = 0
  while next < uses.size {
    inside = uses_inside(film, uses[next]) else fail TooFast { reel }
    for inner in inside {
      if seen.add(inner) { uses.push(inner) }
    }

    next += 1
  }

  uses
}

// Returns none if a reach is too large.
fn uses_inside(film: Cut, outer: Use) -> List<Use>? {
  var uses = List<Use>()
  :sequence(nested) = outer.source else return uses
  for clip in film.sequences[nested.id] {
    if clip.source is :footage { continue }
    span = clip.timing.source_span(outer.span) else continue
    reach = try Count.of(clip.timing.speed.source_frames_for(outer.reach))
    uses.push(Use { source: clip.source, span, reach })
  }

  uses
}

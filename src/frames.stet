// Frame numbers, and sets of them.
import json { Json }

pub type Frame = Int where -2_147_483_648 <= it <= 2_147_483_647

// A run of frames. As on an editor's count sheet, both ends are included.
pub data Span { first: Frame, last: Frame } where first <= last, "ends before it starts"
pub Span is Json

pub spec fn Span.has(self, frame: Int) -> Bool { @first <= frame <= @last }

pub spec fn is_among(frame: Int, spans: [Span]) -> Bool {
  any span in spans { span.has(frame) }
}

pub type Frames { pub readonly spans: List<Span> }
  // The spans are in order and don't touch, so no frame is listed twice.
  claim every i in 0..@spans.size {
    every j in i + 1..@spans.size { @spans[i].last + 1 < @spans[j].first }
  }

pub spec fn Frames.has(self, frame: Int) -> Bool { is_among(frame, @spans) }

// The spans may overlap, and be in any order.
pub fn Frames.of(spans: [Span]) -> Frames {
  claim every frame: Int { result.has(frame) == is_among(frame, spans) }

  sorted = spans.sorted_by(span => span.first)
  var merged = List<Span>()
  for at, span in sorted {
    invariant every frame: Int { is_among(frame, merged) == is_among(frame, sorted[..at]) }
    invariant every done in merged {
      every later in sorted[at..] { done.first <= later.first }
    }

    if merged.last() is some(previous) and span.first <= previous.last + 1 {
      merged[merged.size - 1] = Span { first: previous.first, last: max(previous.last, span.last) }
    } else {
      merged.push(span)
    }
  }

  Frames { spans: merged }
}

pub fn Frames.is_empty(self) -> Bool {
  claim result == every frame: Int { not @has(frame) }

  prove if @spans.size > 0 { @has(@spans[0].first) }
  @spans.is_empty()
}

pub fn Frames.count(self) -> Int {
  claim result >= 0 and (result == 0) == @is_empty()

  @spans.sum(span => span.last - span.first + 1)
}

pub fn Frames.without(self, other: Frames) -> Frames {
  claim every frame: Int { result.has(frame) == (@has(frame) and not other.has(frame)) }

  Frames.of(@spans.flat_map(span => span.without(other)))
}

fn Span.without(self, holes: Frames) -> List<Span> {
  claim every frame: Int {
    is_among(frame, result) == (@has(frame) and not holes.has(frame))
  }

  var pieces = List<Span>(), first = @first
  for at in holes.spans.partition_point(hole => hole.last < @first)..holes.spans.size {
    invariant @first <= first <= @last

    // The pieces have all that's left of the span before `first`.
    invariant every frame: Int {
      is_among(frame, pieces) == (@first <= frame < first and not holes.has(frame))
    }

    hole = holes.spans[at]
    if hole.first > @last { break }
    if first < hole.first { pieces.push(Span { first, last: hole.first - 1 }) }
    if hole.last >= @last { return pieces }
    first = hole.last + 1
  }

  pieces.push(Span { first, last: @last })
  pieces
}

pub fn Frames.covers(self, other: Frames) -> Bool {
  claim result == every frame: Int {
    if other.has(frame) { @has(frame) }
  }

  other.without(self).is_empty()
}

// This is quickest if `self` has the fewer spans.
pub fn Frames.overlaps(self, other: Frames) -> Bool {
  claim result == any frame: Int { @has(frame) and other.has(frame) }

  not @without(other).covers(self)
}

// Writes "1001..1048, 1060". A dash would be hard to read beside a negative frame.
pub Frames is Shown {
  fn text(self) -> Text {
    @spans
      .map(span => if span.first == span.last {
        "{span.first}"
      } else {
        "{span.first}..{span.last}"
      })
      .join(", ")
  }
}

// There's only one way to write a set of frames.
pub proof fn same_frames_are_equal(left: Frames, right: Frames) {
  require every frame: Int { left.has(frame) == right.has(frame) }
  claim left == right

  prove every span in left.spans { right.spans.has(span) } by { span_is_shared(left, right, span) }
  prove every span in right.spans { left.spans.has(span) } by { span_is_shared(right, left, span) }

  // They have the same spans, and both keep them in order.
  same_members_sorted(left.spans, right.spans, (a, b) => a.first < b.first)
}

proof fn span_is_shared(left: Frames, right: Frames, span: Span) {
  require every frame: Int { left.has(frame) == right.has(frame) }
  require left.spans.has(span)
  claim right.spans.has(span)

  ends_at_gaps(left, span)
  prove every other in right.spans {
    if other.has(span.first) { other == span }
  }
}

proof fn ends_at_gaps(frames: Frames, span: Span) {
  require frames.spans.has(span)
  claim not frames.has(span.first - 1) and not frames.has(span.last + 1)
  claim every frame in span.first..=span.last { frames.has(frame) }
}

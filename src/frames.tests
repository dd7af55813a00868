fn span(first: Frame, last: Frame) -> Span { Span { first, last } }

test "spans that touch or overlap are joined, in order" {
  frames = Frames.of([span(20, 20), span(5, 9), span(1, 4), span(6, 7), span(-3, -2)])
  expect "{frames}" == "-3..-2, 1..9, 20"
  expect frames.count() == 12
}

test "a hole splits a span, even one that has every frame" {
  all = Frames.of([span(-2_147_483_648, 2_147_483_647)])
  expect all.count() == 1 << 32
  expect "{all.without(Frames.of([span(0, 9)]))}" == "-2147483648..-1, 10..2147483647"
  expect all.without(all).is_empty()
}

// There are few frames, so that spans often meet.
type NearZero = Int where -6 <= it <= 12
type Ends = List<(NearZero, NearZero)>

fn frames_between(ends: Ends) -> Frames {
  Frames.of(ends.map(((a, b)) => span(min(a, b), max(a, b))))
}

fn numbers_between(ends: Ends) -> Set<Int> {
  var numbers = Set<Int>()
  for (a, b) in ends {
    for frame in min(a, b)..=max(a, b) { numbers.add(frame) }
  }

  numbers
}

test "sets of frames agree with plain sets of numbers" (left: Ends, right: Ends) {
  a = frames_between(left)
  b = frames_between(right)
  difference = numbers_between(left).difference(numbers_between(right))

  var listed = List<Int>()
  for piece in a.without(b).spans {
    for frame in piece.first..=piece.last { listed.push(frame) }
  }

  expect listed == difference.keys().sorted()
  expect a.count() == numbers_between(left).size
  expect b.covers(a) == difference.is_empty()
  expect a.overlaps(b) == numbers_between(left).has_any(numbers_between(right))
}

test "sets with many gaps are compared quickly" {
  even = Frames.of(List.filled_by(100_000, i => span(Frame(i * 2), Frame(i * 2))))
  expect even.covers(even)
}

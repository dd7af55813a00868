import ./frames { Span }
import ./samples { need, version }

fn status_with(versions: [Version]) -> Status { status_of([need(10, 19), need(30, 39)], versions) }

test status_with {
  []                                   => :not_delivered
  [version(1, :approved, 10, 39)]      => :ready
  [version(1, :approved, 11, 39)]      => :too_short
  [version(1, :approved, 10, 38)]      => :too_short
  [version(1, :pending, 10, 39)]       => :awaiting_approval
  [version(1, :rejected, 10, 39)]      => :rejected
  [version(1, :approved, 10, 39, "B")] => :outdated
  [version(1, :approved, 10, 19), version(2, :approved, 20, 39)] => :too_short
  [version(1, :approved, 10, 19), version(2, :pending, 10, 39)] => :awaiting_approval
  [version(1, :approved, 10, 19), version(2, :rejected, 10, 39)] => :too_short
  [version(1, :approved, 10, 39), version(2, :rejected, 10, 39)] => :ready
  [version(1, :approved, 10, 39, "B"), version(2, :pending, 10, 19)] => :too_short
}

test "a gap in a delivery matters only where the cut needs it" {
  frames = Frames.of([Span { first: 10, last: 19 }, Span { first: 21, last: 39 }])
  gappy = Version { ..version(1, :approved, 0, 0), frames }
  expect status_with([gappy]) is :ready
  expect status_of([need(10, 39)], [gappy]) is :too_short
}

test "a shot that's cut from two plates isn't ready, even with a version of each" {
  versions = [version(1, :approved, 0, 99), version(2, :approved, 0, 99, "B")]
  expect status_of([need(10, 19), need(10, 19, "B")], versions) is :mixed_plates
}

test "a shot that's left the cut is unneeded, and has no usable version" {
  expect status_of([], [version(1, :approved, 0, 99)]) is :unneeded
  expect usable_versions([], [version(1, :approved, 0, 99)]).is_empty()
}

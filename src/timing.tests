// What a clip at 100..=109, which starts on source frame 1001, plays during `first..=last`.
fn played(frames: Frame, per: Length, first: Frame, last: Frame) -> (Int, Int)? {
  timing = Timing { at: 100, length: 10, source_start: 1001, speed: Speed { frames, per } }
  span = try timing.source_span(Span { first, last })
  (span.first, span.last)
}

test played {
  1, 1, 0, 500    => (1001, 1010)
  1, 1, 103, 105  => (1004, 1006)
  1, 1, 0, 100    => (1001, 1001)
  1, 1, 109, 500  => (1010, 1010)
  1, 1, 0, 99     => none
  1, 1, 110, 500  => none
  2, 1, 0, 500    => (1001, 1020)
  3, 2, 0, 500    => (1001, 1015)
  3, 2, 101, 103  => (1002, 1006)
  1, 2, 0, 500    => (1001, 1005)
  0, 1, 0, 500    => (1001, 1001)
  -1, 1, 0, 500   => (992, 1001)
  -1, 2, 0, 500   => (997, 1001)
  -2, 1, 102, 104 => (992, 997)
}

// Whether that same clip shows only frames in `first..=last`.
fn stays_within(frames: Frame, per: Length, first: Frame, last: Frame) -> Bool {
  timing = Timing { at: 100, length: 10, source_start: 1001, speed: Speed { frames, per } }
  timing.shows_only(Span { first, last })
}

test stays_within {
  1, 1, 1001, 1010 => true
  1, 1, 1002, 1010 => false
  1, 1, 1001, 1009 => false
  3, 2, 1001, 1014 => true
  3, 2, 1001, 1013 => false
  0, 1, 1001, 1001 => true
  0, 1, 1002, 1099 => false
  -2, 1, 983, 1001 => true
  -2, 1, 984, 1001 => false
  -2, 1, 983, 1000 => false
}

test "a clip that leaves the frame numbers is refused" {
  expect json.decode<Timing>(`{"at":2147483647,"length":1,"source_start":2147483647}`) succeeds
  text = each(
    `{"at":2147483647,"length":2,"source_start":0}`,
    `{"at":0,"length":2,"source_start":2147483647}`,
    `{"at":0,"length":3,"source_start":0,"speed":{"frames":-2147483648,"per":1}}`,
    `{"at":0,"length":0,"source_start":0}`,
    `{"at":0,"length":1,"source_start":0,"speed":{"frames":1,"per":0}}`,
  )
  expect json.decode<Timing>(text) fails json.Error { .. }
}

test "no clip that's accepted can overflow" (timing: Timing, window: Span) {
  is_in_view = window.first < timing.at + timing.length and timing.at <= window.last
  expect (timing.source_span(window) is not none) == is_in_view
}

test "playing on takes more source frames at a higher speed, rounded up" {
  expect Speed { frames: 2, per: 1 }.source_frames_for(8) == 16
  expect Speed { frames: -4, per: 3 }.source_frames_for(8) == 11
  expect Speed { frames: 0, per: 1 }.source_frames_for(8) == 0
}

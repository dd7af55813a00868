// Which frames of its source a clip plays. It's all in whole numbers, so nothing drifts.
import json { Json }
import ./frames { Frame, Span }

pub type Count = Int where 0 <= it <= 2_147_483_647
pub type Length = Int where 1 <= it <= 2_147_483_647

// The source moves on by `frames` in each `per` frames of the sequence, so 3 per 2 is 150%. Below
// zero it plays in reverse, and at zero it's frozen.
pub data Speed { frames: Frame, per: Length }
pub Speed is Json

pub const normal_speed = Speed { frames: 1, per: 1 }

// A clip starts at frame `at` of its sequence, where it shows frame `source_start` of its source.
pub data Timing { at: Frame, length: Length, source_start: Frame, speed: Speed = normal_speed }
  where is_frame(at + length - 1), "ends past the last frame number",
    is_frame(source_start + speed.last_used(length - 1)), "plays past the last frame number"

pub Timing is Json

fn is_frame(number: Int) -> Bool { Frame.of(number) is not none }

pub spec fn Timing.is_playing(self, frame: Int) -> Bool { @at <= frame < @at + @length }

// The source frame that's on screen at this frame of the sequence.
pub spec fn Timing.shown_at(self, frame: Int) -> Int {
  @source_start + (frame - @at) * @speed.frames / @speed.per
}

// A frame of the sequence uses the source frame that it shows, and any that are skipped before the
// next. So 20 frames at double speed use all of 40, and no shot loses a frame by being last.
pub spec fn Timing.is_used_at(self, frame: Int, source_frame: Int) -> Bool {
  source_frame == @shown_at(frame)
    or @shown_at(frame) < source_frame < @shown_at(frame + 1)
    or @shown_at(frame) > source_frame > @shown_at(frame + 1)
}

pub spec fn Timing.is_used_during(self, first: Int, last: Int, source_frame: Int) -> Bool {
  any frame in first..=last { @is_playing(frame) and @is_used_at(frame, source_frame) }
}

// Returns the source frames that this part of the sequence uses, or none if the clip is outside it.
pub fn Timing.source_span(self, window: Span) -> Span? {
  claim every frame in window.first..=window.last {
    if @is_playing(frame) { result is some(span) and span.has(@shown_at(frame)) }
  }

  // The span has every source frame that's used during the window, and no other.
  claim every source_frame: Int {
    (result is some(span) and span.has(source_frame))
      == @is_used_during(window.first, window.last, source_frame)
  }

  first_offset = max(window.first - @at, 0)
  last_offset = min(window.last - @at, @length - 1)
  if first_offset > last_offset { return none }

  start = @source_start + @speed.shown_after(first_offset)
  end = @source_start + @speed.last_used(last_offset)

  // A clip never turns around or leaves a gap, so it uses just what lies between its two ends.
  prove every source_frame: Int {
    @is_used_during(@at + first_offset, @at + last_offset, source_frame)
      == (min(start, end) <= source_frame <= max(start, end))
  } by {
    uses_one_run(self, @at + first_offset, @at + last_offset, source_frame)
  }

  Span { first: min(start, end), last: max(start, end) }
}

// Whether the span has every frame that the clip shows. It needn't have those that are skipped.
pub fn Timing.shows_only(self, span: Span) -> Bool {
  claim result == every frame: Int {
    if @is_playing(frame) { span.has(@shown_at(frame)) }
  }

  // A clip never turns around, so its two ends settle it.
  end = @source_start + @speed.shown_after(@length - 1)
  prove @shown_at(@at) == @source_start and @shown_at(@at + @length - 1) == end

  span.first <= min(@source_start, end) and max(@source_start, end) <= span.last
}

// These two count from the start of the clip, and from the start of its source.
fn Speed.shown_after(self, offset: Count) -> Int { offset * @frames / @per }

fn Speed.last_used(self, offset: Count) -> Int {
  shown = @shown_after(offset)
  next = @shown_after(offset + 1)
  if next > shown { next - 1 } else if next < shown { next + 1 } else { shown }
}

// A count of the sequence's frames, as frames of the source, rounded up.
pub spec fn Speed.scaled(self, count: Int) -> Int {
  (count * max(@frames, -@frames) + @per - 1) / @per
}

// Returns how many source frames it takes to play on for this many frames of the sequence.
pub fn Speed.source_frames_for(self, count: Count) -> Int {
  claim (result - 1) * @per < count * @frames.abs() <= result * @per
  claim result == @scaled(count)

  (count * @frames.abs()).ceil_div(@per)
}

proof fn uses_one_run(clip: Timing, first: Int, last: Int, source_frame: Int) {
  require clip.at <= first <= last < clip.at + clip.length
  claim clip.is_used_during(first, last, source_frame)
    == (source_frame == clip.shown_at(first)
      or clip.shown_at(first) < source_frame < clip.shown_at(last + 1)
      or clip.shown_at(first) > source_frame > clip.shown_at(last + 1)
      or source_frame == clip.shown_at(last))
  claim clip.shown_at(first) <= clip.shown_at(last) <= clip.shown_at(last + 1)
    or clip.shown_at(first) >= clip.shown_at(last) >= clip.shown_at(last + 1)
  decreases last - first

  if first < last { uses_one_run(clip, first, last - 1, source_frame) }
}

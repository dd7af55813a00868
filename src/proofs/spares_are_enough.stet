// Proves that the spares are enough for what editors want them for, without saying how they're
// counted. Nothing here runs.
import ../cut { Clip, Cut, Name, Nested, Shot, Source }
import ../playback { SourceFrame, clips_in, film_needs, is_used }
import ../timing { Count, Timing }

// A path is a clip of a reel, then a clip of the sequence that it nests, and so on down.
pub spec fn source_of(reel: Name, path: [Clip]) -> Source {
  if path.last() is some(clip) { clip.source } else { :sequence(Nested { id: reel }) }
}

// The source frame that a frame of the reel would show, if no clip on the path began or ended.
pub spec fn shown_through(path: [Clip], frame: Int) -> Int {
  clip = path.last() else return frame
  clip.timing.shown_at(shown_through(path[..path.size - 1], frame))
}

pub spec fn is_playing(film: Cut, reel: Name, path: [Clip], frame: Int) -> Bool {
  clip = path.last() else return playback.is_frame_number(frame)
  above = path[..path.size - 1]
  is_playing(film, reel, above, frame)
    and clips_in(film, source_of(reel, above)).has(clip)
    and clip.timing.is_playing(shown_through(above, frame))
}

// If an editor lets a shot play on for up to `spares` frames of the film, in either direction,
// every frame that comes into view was counted as needed, however the shot is nested or retimed,
// unless the plate has run out.
pub proof fn lengthening_shows_only_needed_frames(
  film: Cut,
  spares: Count,
  reel: Name,
  path: [Clip],
  shot: Shot,
  frame: Int,
  extra: Int,
) {
  require film.reels.has(reel), is_playing(film, reel, path, frame)
  require source_of(reel, path) == :shot(shot), -spares <= extra <= spares
  claim film_needs(film, spares, shot, shown_through(path, frame + extra))
    == shot.plate_has(shown_through(path, frame + extra))

  stays_in_reach(path, spares, frame, extra)
  end_is_used(film, spares, reel, path, frame)
}

spec fn reach_through(path: [Clip], spares: Int) -> Int {
  clip = path.last() else return spares
  clip.timing.speed.scaled(reach_through(path[..path.size - 1], spares))
}

spec fn end_of(reel: Name, path: [Clip], spares: Int, frame: Int) -> SourceFrame {
  SourceFrame {
    source: source_of(reel, path),
    frame: shown_through(path, frame),
    reach: reach_through(path, spares),
  }
}

proof fn end_is_used(film: Cut, spares: Int, reel: Name, path: [Clip], frame: Int) {
  require is_playing(film, reel, path, frame), source_of(reel, path) is not :footage
  claim is_used(film, reel, spares, end_of(reel, path, spares, frame))

  if path.is_empty() {
    playback.reel_is_used(film, reel, spares, end_of(reel, path, spares, frame))
  } else {
    spec above = path[..path.size - 1]
    end_is_used(film, spares, reel, above, frame)
    playback.inner_is_used(
      film,
      reel,
      spares,
      end_of(reel, above, spares, frame),
      end_of(reel, path, spares, frame),
    )
  }
}

proof fn stays_in_reach(path: [Clip], spares: Int, frame: Int, extra: Int) {
  require -spares <= extra <= spares
  claim -reach_through(path, spares)
    <= shown_through(path, frame + extra) - shown_through(path, frame)
    <= reach_through(path, spares)

  if path.last() is some(clip) {
    spec above = path[..path.size - 1]
    stays_in_reach(above, spares, frame, extra)
    clip_stays_in_reach(
      clip.timing,
      shown_through(above, frame),
      shown_through(above, frame + extra),
      reach_through(above, spares),
    )
  }
}

proof fn clip_stays_in_reach(clip: Timing, one: Int, other: Int, reach: Int) {
  require -reach <= other - one <= reach
  claim -clip.speed.scaled(reach)
    <= clip.shown_at(other) - clip.shown_at(one)
    <= clip.speed.scaled(reach)
}

// Short ways for tests to build a film.
import ./cut { Clip, Cut, Name, Nested, Shot, Source }
import ./frames { Frame }
import ./timing { Length, Speed, Timing }

pub fn shot(id: Str, plate: Str = "A") -> Source {
  :shot(Shot { id: Name(id), plate: Name(plate) })
}

pub fn nested(id: Str) -> Source { :sequence(Nested { id: Name(id) }) }

pub fn clip(
  source: Source,
  at: Frame,
  length: Length,
  source_start: Frame,
  frames: Frame = 1,
  per: Length = 1,
) -> Clip {
  Clip { source, timing: Timing { at, length, source_start, speed: Speed { frames, per } } }
}

// The reels are the sequences whose names start with "reel".
pub fn film(sequences: [(Text, List<Clip>)]) -> Cut {
  by_id = Map.of_pairs(sequences)
  Cut.new("r1", by_id.keys().filter(id => id.starts_with("reel")), by_id)
}

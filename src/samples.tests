// Short ways for tests to build a film, and the vendor's work on it.
import ./cut { Clip, Cut, Name, Nested, Shot, Source, VersionNumber }
import ./frames { Frame, Frames, Span }
import ./needs { Need }
import ./timing { Length, Speed, Timing }
import ./work { Approval, Delivery, Job, JobState, ShotWork, Standing, Version }

// ## The edit

pub fn shot(id: Str, plate: Str = "A", version: VersionNumber? = none) -> Source {
  :shot(Shot { id: Name(id), plate: Name(plate), version })
}

pub fn shot_within(id: Str, first: Frame, last: Frame) -> Source {
  :shot(Shot { id: Name(id), plate: "A", plate_frames: Span { first, last } })
}

pub fn nested(id: Str) -> Source { :sequence(Nested { id: Name(id) }) }

pub fn clip(
  source: Source,
  at: Frame,
  length: Length,
  source_start: Frame,
  frames: Frame = 1,
  per: Length = 1,
) -> Clip {
  Clip { source, timing: Timing { at, length, source_start, speed: Speed { frames, per } } }
}

// The reels are the sequences whose names start with "reel".
pub fn film(sequences: [(Name, List<Clip>)]) -> Cut {
  var reels = List<Name>(), by_id = Map<Text, List<Clip>>()
  for (id, clips) in sequences {
    by_id[id] = clips
    if id.starts_with("reel") { reels.push(id) }
  }

  Cut.new("r1", reels, by_id)
}

pub fn need(first: Frame, last: Frame, plate: Name = "A") -> Need {
  Need { shot: Shot { id: "S", plate }, reel: "reel1", span: Span { first, last } }
}

// ## The vendor's work

pub fn delivery(
  shot: Name,
  version: VersionNumber,
  first: Frame,
  last: Frame,
  plate: Name = "A",
) -> Delivery {
  Delivery { shot, version, plate, frames: [Span { first, last }] }
}

pub fn approval(id: Int, shot: Name = "S", version: VersionNumber = 1) -> Approval {
  Approval { id, shot, version, decision: :approved }
}

pub fn rejection(id: Int, shot: Name = "S", version: VersionNumber = 1) -> Approval {
  Approval { id, shot, version, decision: :rejected }
}

pub fn version(
  number: VersionNumber,
  standing: Standing,
  first: Frame,
  last: Frame,
  plate: Name = "A",
) -> Version {
  Version { number, plate, frames: Frames.of([Span { first, last }]), standing }
}

pub fn job(
  id: Name,
  state: JobState,
  first: Frame,
  last: Frame,
  plate: Name = "A",
  shot: Name = "S",
) -> Job {
  Job { id, shot, plate, frames: [Span { first, last }], state }
}

pub fn work_on_s(versions: [Version], jobs: [Job]) -> Map<Name, ShotWork> {
  Map.of_pairs([(Name("S"), ShotWork { versions: copy versions, jobs: copy jobs })])
}

// ## Generated films

pub type Small = Int where 0 <= it <= 12
type Pace = Int where -3 <= it <= 3
type OneToThree = Int where 1 <= it <= 3
pub type Letter = a | b | c

pub data Sketch {
  letter: Letter,
  nests: Bool,
  at: Small,
  extra: Small,
  start: Small,
  frames: Pace,
  per: OneToThree,
}

pub type Sketches = List<Sketch> where it.size <= 5

// A sketch that nests holds the sequence `below`, or plain footage if there's none.
pub fn clips_of(sketches: [Sketch], below: Str?) -> List<Clip> {
  sketches.map(sketch => {
    source = if not sketch.nests {
      shot(sketch.letter.name)
    } else if below is some(id) {
      nested(id)
    } else {
      :footage
    }

    clip(source, sketch.at, sketch.extra + 1, sketch.start, sketch.frames, sketch.per)
  })
}

// One revision of a film's edit.
import graph
import json { Json }
import ./frames { Span }
import ./timing { Timing }

// JSON is read with U+FFFD for any half of a surrogate pair, so two names that have it could look
// alike and not be.
pub type Name = Text
  where not it.is_empty(), "can't be empty",
    not it.contains("\u{fffd}"), "the name is damaged (it has half a surrogate pair or U+FFFD)"

pub type VersionNumber = Int where it >= 0

// An effects shot. Its frames are numbered as in its plate, which is the camera take that the
// effects are added to. `version` is the delivery that the editors have cut in, if there is one.
// `plate_frames` is all that the plate has, if this clip says.
pub data Shot { id: Name, plate: Name, version: VersionNumber? = none, plate_frames: Span? = none }
pub data Nested { id: Name }

// `footage` is anything that needs no effects.
pub type Source = shot(Shot) | sequence(Nested) | footage

// Clips may overlap, as they do on separate tracks or in a dissolve.
pub data Clip { source: Source, timing: Timing }
  where fits_its_plate(source, timing), "shows a frame outside its plate_frames"

pub Source is Json { tag = :member("type") }
pub Clip is Json

pub spec fn Shot.plate_has(self, frame: Int) -> Bool {
  if @plate_frames is some(span) { span.has(frame) } else { true }
}

fn fits_its_plate(source: Source, timing: Timing) -> Bool {
  claim result == every frame: Int {
    if source is :shot(shot) and timing.is_playing(frame) { shot.plate_has(timing.shown_at(frame)) }
  }

  :shot(Shot { plate_frames: some(span), .. }) = source else return true
  timing.shows_only(span)
}

// A Cut is always the whole film, so what isn't in it really is unneeded.
pub type Cut {
  pub readonly revision: Text,
  pub readonly reels: List<Name>,
  pub readonly sequences: Map<Text, List<Clip>>,  // the reels, and what's nested in them
}
  claim @reels.size > 0
  claim every reel in @reels { @sequences.has(reel) }
  claim every _, clips in @sequences {
    every clip in clips {
      if clip.source is :sequence(nested) { @sequences.has(nested.id) }
    }
  }

pub type Invalid = no_reels | unread(Text) | nested_in_itself(Text)

pub Invalid is Shown {
  fn text(self) -> LogLine {
    match self {
      :no_reels => "it has no reels"
      :unread(id) => "sequence {id} wasn't read"
      :nested_in_itself(id) => "sequence {id} is nested inside itself"
    }
  }
}

pub fn Cut.new(
  take revision: Text,
  take reels: List<Name>,
  take sequences: Map<Text, List<Clip>>,
) -> Cut {
  claim if succeeds {
    result.revision == revision and result.reels == reels and identical(result.sequences, sequences)
  }

  // An empty list is far likelier to be a fault than a film, and would have all the work paused.
  if reels.is_empty() { fail Invalid.no_reels }
  if reels.first_where(reel => not sequences.has(reel)) is some(reel) { fail Invalid.unread(reel) }

  var nestings = List<(Text, Text)>()
  for outer, clips in sequences {
    for inner in nested_ids(clips) {
      if not sequences.has(inner) { fail Invalid.unread(inner) }
      nestings.push((outer, inner))
    }
  }

  if graph.dependency_order(sequences.keys(), nestings) is :cycle(ids) {
    fail Invalid.nested_in_itself(ids[0])
  }

  Cut { revision, reels, sequences }
}

pub fn nested_ids(clips: [Clip]) -> List<Text> {
  claim every clip in clips {
    if clip.source is :sequence(nested) { result.has(nested.id) }
  }

  var ids = List<Text>()
  for clip in clips {
    if clip.source is :sequence(nested) { ids.push(nested.id) }
  }

  ids
}

// A shot's frames in each of its plates. Each plate has its own numbering, so they're kept apart.
import ./cut { Name }
import ./frames { Frames }
import ./needs { Need }
import ./status { frames_wanted, is_wanted }

pub data PlateFrames { plate: Name, frames: Frames }

// The entries are in order of plate.
pub type FramesByPlate { pub readonly entries: List<PlateFrames> }
  claim every entry in @entries { not entry.frames.is_empty() }

pub spec fn FramesByPlate.has(self, plate: Name, frame: Int) -> Bool {
  any entry in @entries { entry.plate == plate and entry.frames.has(frame) }
}

pub spec fn FramesByPlate.has_plate(self, plate: Name) -> Bool {
  any frame: Int { @has(plate, frame) }
}

// Whether it has every frame of these needs, and no other.
pub spec fn FramesByPlate.has_just(self, shot_needs: [Need]) -> Bool {
  every plate: Name, frame: Int { is_wanted(frame, plate, shot_needs) == @has(plate, frame) }
}

pub fn FramesByPlate.empty() -> FramesByPlate { FramesByPlate { entries: [] } }

pub fn FramesByPlate.of(shot_needs: [Need]) -> FramesByPlate {
  claim result.has_just(shot_needs)

  plates = Set.of(shot_needs.map(need => need.shot.plate)).keys().sorted()
  prove every plate in plates {
    any need in shot_needs { is_wanted(need.span.first, plate, shot_needs) }
  }

  entries = plates.map(plate => PlateFrames { plate, frames: frames_wanted(plate, shot_needs) })
  FramesByPlate { entries }
}

pub fn FramesByPlate.is_empty(self) -> Bool {
  claim result == every plate: Name { not @has_plate(plate) }

  prove @entries.is_empty() or @has_plate(@entries[0].plate)
  @entries.is_empty()
}

fn FramesByPlate.plates(self) -> Set<Name> {
  claim every plate: Name { result.has(plate) == @has_plate(plate) }

  Set.of(@entries.map(entry => entry.plate))
}

pub fn FramesByPlate.has_same_plates(self, other: FramesByPlate) -> Bool {
  claim result == every plate: Name { @has_plate(plate) == other.has_plate(plate) }

  @plates() == other.plates()
}

pub fn FramesByPlate.without(self, other: FramesByPlate) -> FramesByPlate {
  claim every plate: Name, frame: Int {
    result.has(plate, frame) == (@has(plate, frame) and not other.has(plate, frame))
  }

  entries = @entries
    .map(entry => PlateFrames {
      plate: entry.plate,
      frames: entry.frames.without(other.frames_of(entry.plate)),
    })
    .filter(entry => not entry.frames.is_empty())
  FramesByPlate { entries }
}

fn FramesByPlate.frames_of(self, plate: Name) -> Frames {
  claim every frame: Int { result.has(frame) == @has(plate, frame) }

  Frames.of(@entries.filter(entry => entry.plate == plate).flat_map(entry => entry.frames.spans))
}

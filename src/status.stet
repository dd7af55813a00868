// Decides whether a shot is ready, and if not, why. The needs here are all of one shot's.
import ./cut { Name }
import ./frames { Frames }
import ./needs { Need }
import ./work { Version }

pub table Status    | label: Str {
  mixed_plates      | "mixed plates"
  not_delivered     | "not delivered"
  outdated          | "outdated"
  rejected          | "rejected"
  too_short         | "too short"
  awaiting_approval | "awaiting approval"
  ready             | "ready"
  unneeded          | "unneeded"
}

// Whether this version, by itself, has every frame that's needed, and is from the right plate.
pub spec fn has_everything(version: Version, needs: [Need]) -> Bool {
  every need in needs {
    need.shot.plate == version.plate
      and every frame in need.span.first..=need.span.last { version.frames.has(frame) }
  }
}

pub spec fn is_usable(version: Version, needs: [Need]) -> Bool {
  needs.size > 0 and version.standing is :approved and has_everything(version, needs)
}

pub spec fn is_wanted(frame: Int, plate: Name, needs: [Need]) -> Bool {
  any need in needs { need.shot.plate == plate and need.span.has(frame) }
}

pub fn frames_wanted(plate: Name, needs: [Need]) -> Frames {
  claim every frame: Int { result.has(frame) == is_wanted(frame, plate, needs) }

  Frames.of(needs.filter(need => need.shot.plate == plate).map(need => need.span))
}

pub spec fn is_only_plate(plate: Name, needs: [Need]) -> Bool {
  needs.size > 0 and every need in needs { need.shot.plate == plate }
}

// Returns none if the shot isn't in the cut, or is cut from several plates.
pub fn only_plate(needs: [Need]) -> Name? {
  claim every plate: Name { (result == plate) == is_only_plate(plate, needs) }

  plate = (try needs.first()).shot.plate
  if needs.all(need => need.shot.plate == plate) { plate } else { none }
}

pub fn usable_versions(needs: [Need], versions: [Version]) -> List<Version> {
  claim every version in result { versions.has(version) and is_usable(version, needs) }
  claim every version in versions {
    if is_usable(version, needs) { result.has(version) }
  }

  plate = only_plate(needs) else return []
  wanted = frames_wanted(plate, needs)
  versions.filter(
    version => version.plate == plate
      and version.standing is :approved
      and version.frames.covers(wanted)
  )
}

// What each status means, as in README.md. No two of them fit the same shot.
pub spec fn Status.fits(self, needs: [Need], versions: [Version]) -> Bool {
  opaque

  if needs.is_empty() { return self is :unneeded }
  plate = needs[0].shot.plate
  if not is_only_plate(plate, needs) { return self is :mixed_plates }

  is_ready = any version in versions { is_usable(version, needs) }
  has_plate = any version in versions { version.plate == plate }
  has_candidate = any version in versions {
    version.plate == plate and version.standing is not :rejected
  }

  match self {
    :unneeded | :mixed_plates => false
    :ready => is_ready
    :awaiting_approval => not is_ready and any version in versions {
      version.standing is :pending and has_everything(version, needs)
    }
    :too_short => has_candidate and every version in versions {
      version.standing is :rejected or not has_everything(version, needs)
    }
    :rejected => has_plate and not has_candidate
    :outdated => versions.size > 0 and not has_plate
    :not_delivered => versions.is_empty()
  }
}

pub fn status_of(needs: [Need], versions: [Version]) -> Status {
  claim result.fits(needs, versions)
  claim every other: Status { other == result or not other.fits(needs, versions) }
  claim (result is :ready) == any version in versions { is_usable(version, needs) }
  claim (result is :unneeded) == needs.is_empty()

  if needs.is_empty() { return :unneeded }
  if not usable_versions(needs, versions).is_empty() { return :ready }

  plate = only_plate(needs) else return :mixed_plates
  if versions.is_empty() { return :not_delivered }
  if versions.all(version => version.plate != plate) { return :outdated }

  candidates = versions.filter(version => is_candidate(version, plate))
  if candidates.is_empty() { return :rejected }

  wanted = frames_wanted(plate, needs)
  if candidates.any(version => version.frames.covers(wanted)) {
    :awaiting_approval
  } else {
    :too_short
  }
}

// Whether a version could end up in the film, once it's approved and long enough.
pub fn is_candidate(version: Version, plate: Name) -> Bool {
  version.plate == plate and version.standing is not :rejected
}

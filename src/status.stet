// Decides whether a shot is ready, and if not, why. The needs here are all of one shot's.
import ./cut { Name }
import ./frames { Frames }
import ./needs { Need }
import ./work { Version }

pub table Status    | label: Str {
  mixed_plates      | "mixed plates"
  not_delivered     | "not delivered"
  outdated          | "outdated"
  rejected          | "rejected"
  too_short         | "too short"
  awaiting_approval | "awaiting approval"
  ready             | "ready"
  unneeded          | "unneeded"
}

// Whether this version, by itself, has every frame that's needed, and is from the right plate.
pub spec fn has_everything(version: Version, needs: [Need]) -> Bool {
  every need in needs {
    need.shot.plate == version.plate
      and every frame in need.span.first..=need.span.last { version.frames.has(frame) }
  }
}

pub spec fn is_usable(version: Version, needs: [Need]) -> Bool {
  needs.size > 0 and version.standing is :approved and has_everything(version, needs)
}

pub spec fn is_wanted(frame: Int, plate: Name, needs: [Need]) -> Bool {
  any need in needs { need.shot.plate == plate and need.span.has(frame) }
}

pub fn frames_wanted(plate: Name, needs: [Need]) -> Frames {
  claim every frame: Int { result.has(frame) == is_wanted(frame, plate, needs) }

  Frames.of(needs.filter(need => need.shot.plate == plate).map(need => need.span))
}

// Returns none if the shot isn't in the cut, or is cut from several plates.
pub fn only_plate(needs: [Need]) -> Name? {
  plate = (try needs.first()).shot.plate
  if needs.all(need => need.shot.plate == plate) { plate } else { none }
}

pub fn usable_versions(needs: [Need], versions: [Version]) -> List<Version> {
  claim every version in result { versions.has(version) and is_usable(version, needs) }
  claim every version in versions {
    if is_usable(version, needs) { result.has(version) }
  }

  plate = only_plate(needs) else return []
  wanted = frames_wanted(plate, needs)
  versions.filter(
    version => version.plate == plate
      and version.standing is :approved
      and version.frames.covers(wanted)
  )
}

pub fn status_of(needs: [Need], versions: [Version]) -> Status {
  claim (result is :ready) == any version in versions { is_usable(version, needs) }
  claim (result is :unneeded) == needs.is_empty()

  if needs.is_empty() { return :unneeded }
  if not usable_versions(needs, versions).is_empty() { return :ready }

  plate = only_plate(needs) else return :mixed_plates
  if versions.is_empty() { return :not_delivered }
  if versions.all(version => version.plate != plate) { return :outdated }

  candidates = versions.filter(version => is_candidate(version, plate))
  if candidates.is_empty() { return :rejected }

  wanted = frames_wanted(plate, needs)
  if candidates.any(version => version.frames.covers(wanted)) {
    :awaiting_approval
  } else {
    :too_short
  }
}

// Whether a version could end up in the film, once it's approved and long enough.
pub fn is_candidate(version: Version, plate: Name) -> Bool {
  version.plate == plate and version.standing is not :rejected
}

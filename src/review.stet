// Compares a whole cut with all of the vendor's work.
import ./cut { Cut, Name, Nested, Shot, VersionNumber }
import ./frames { Frame, Frames, is_among }
import ./needs { Need, shows }
import ./orders { Plan }
import ./status { Status }
import ./timing { Count }
import ./work { Job, ShotWork, Version }

pub data ShotReview {
  shot: Name,
  status: Status,
  reels: List<Text>,
  needed: List<(Name, Frames)>,  // for each plate
  usable: List<Version>,         // newest first
  plan: Plan?,                   // none if the shot is unneeded or has mixed plates
  pause: List<Job>,
  resume: List<Job>,
  superseded: List<VersionNumber>,  // in the cut, where the newest usable version should be
}

// Whether some reel shows this frame of the shot, through at most `depth` sequences.
spec fn is_on_screen(film: Cut, shot: Shot, frame: Int, at: Frame, depth: Int) -> Bool {
  any reel in film.reels {
    shows(film, :sequence(Nested { id: reel }), at, shot, frame, depth)
  }
}

// Whether it's safe to follow this review, given that the film uses this frame of this shot.
spec fn is_safe(review: ShotReview, shot: Shot, frame: Int) -> Bool {
  review.status is not :unneeded
    and every version in review.usable {
      version.standing is :approved and version.plate == shot.plate and version.frames.has(frame)
    }
    and every job in review.pause { job.plate != shot.plate or not is_among(frame, job.frames) }
}

// Reviews every shot that's in the cut or that the vendor knows of, in order of name.
pub fn of_film(film: Cut, work_by_shot: Map<Name, ShotWork>, spares: Count) -> List<ShotReview> {
  // No frame that's on screen, and none of its spares, is missing from a version that's called
  // usable, or belongs to work that's called unneeded.
  claim if succeeds {
    every review in result {
      every shot: Shot, frame: Int, at: Frame, depth: Int, spare: Int {
        if shot.id == review.shot
            and is_on_screen(film, shot, frame, at, depth)
            and -spares <= spare <= spares {
          is_safe(review, shot, frame + spare)
        }
      }
    }
  }

  claim if succeeds {
    every review in result { (review.status is :ready) == (review.usable.size > 0) }
  }

  of_shots(needs.find(film, spares), work_by_shot)
}

spec fn is_safe_for(review: ShotReview, all_needs: [Need]) -> Bool {
  every need in all_needs {
    if need.shot.id == review.shot {
      every frame in need.span.first..=need.span.last { is_safe(review, need.shot, frame) }
    }
  }
}

fn of_shots(all_needs: [Need], work_by_shot: Map<Name, ShotWork>) -> List<ShotReview> {
  claim every review in result { is_safe_for(review, all_needs) }
  claim every review in result { (review.status is :ready) == (review.usable.size > 0) }

  needs_by_shot = all_needs.group_by(need => need.shot.id)
  var shots = needs_by_shot.keys() + work_by_shot.keys().filter(shot => not needs_by_shot.has(shot))
  shots.sort()
  shots.map(
    shot => of_shot(shot, needs_by_shot.get(shot) else [], work_by_shot.get(shot) else ShotWork {})
  )
}

fn of_shot(shot: Name, shot_needs: [Need], shot_work: ShotWork) -> ShotReview {
  claim result.shot == shot and is_safe_for(result, shot_needs)
  claim (result.status is :ready) == (result.usable.size > 0)

  var plan: Plan? = none, resume = List<Job>()
  if status.only_plate(shot_needs) is some(plate) {
    made = orders.plan(
      plate,
      status.frames_wanted(plate, shot_needs),
      shot_work.versions,
      shot_work.jobs,
    )
    resume = orders.jobs_to_resume(plate, made.missing, shot_work.jobs)
    plan = made
  }

  usable =
    status.usable_versions(shot_needs, shot_work.versions).sorted_by(version => -version.number)
  superseded = if usable.first() is some(newest) {
    superseded_by(newest, shot_needs, shot_work.versions)
  } else {
    []
  }

  plates = Set.of(shot_needs.map(need => need.shot.plate)).keys().sorted()
  ShotReview {
    shot,
    status: status.status_of(shot_needs, shot_work.versions),
    reels: Set.of(shot_needs.map(need => need.reel)).keys(),
    needed: plates.map(plate => (plate, status.frames_wanted(plate, shot_needs))),
    usable,
    plan,
    pause: orders.jobs_to_pause(shot_needs, shot_work.jobs),
    resume,
    superseded,
  }
}

// Returns the versions in the cut that are older than this one, or that can never be used. A newer
// one that may yet be used is left alone, since editors cut in work in progress on purpose.
fn superseded_by(newest: Version, shot_needs: [Need], versions: [Version]) -> List<VersionNumber> {
  cut_in = Set.of(shot_needs.filter_map(need => need.shot.version)).keys().sorted()
  cut_in.filter(
    number => number < newest.number
      or versions.any(
        version => version.number == number and not status.is_candidate(version, newest.plate)
      )
  )
}

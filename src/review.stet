// Compares a whole cut with all of the vendor's work.
part proofs/review

import ./cut { Cut, Name, Nested, Shot, VersionNumber }
import ./frames { Frame, Frames, is_among }
import ./needs { Need, shows }
import ./orders { Plan, has_sound_base, is_exact, is_needless, is_stalled, is_thrifty }
import ./plates { FramesByPlate }
import ./playback { film_needs }
import ./status { Status, is_only_plate, is_usable, is_wanted }
import ./timing { Count }
import ./work { Job, ShotWork, Version, jobs_of, versions_of }

pub data ShotReview {
  shot: Name,
  status: Status,
  reels: List<Text>,
  needed: FramesByPlate,
  usable: List<Version>,  // newest first
  plan: Plan?,            // none if the shot is unneeded or has mixed plates
  pause: List<Job>,
  resume: List<Job>,
  superseded: List<VersionNumber>,  // in the cut, where the newest usable version should be
}

// ## What a review has to say

// Whether these needs have just the frames, of each plate, that the film needs of this shot.
pub spec fn are_needs_of(shot_needs: [Need], film: Cut, spares: Int, id: Name) -> Bool {
  opaque

  every plate: Name, frame: Int {
    is_wanted(frame, plate, shot_needs) == any shot: Shot {
      shot.id == id and shot.plate == plate and film_needs(film, spares, shot, frame)
    }
  }
}

pub spec fn ShotReview.is_right(
  self,
  shot_needs: [Need],
  versions: [Version],
  jobs: [Job],
) -> Bool {
  opaque

  @status.fits(shot_needs, versions)
    and @needed.has_just(shot_needs)
    and @lists_usable(shot_needs, versions)
    and @lists_needless(shot_needs, jobs)
    and @has_right_plan(shot_needs, versions, jobs)
    and @lists_stalled(jobs)
    and @lists_superseded(shot_needs, versions)
}

spec fn ShotReview.lists_usable(self, shot_needs: [Need], versions: [Version]) -> Bool {
  every version in @usable { versions.has(version) and is_usable(version, shot_needs) }
    and every version in versions {
      if is_usable(version, shot_needs) { @usable.has(version) }
    }
}

spec fn ShotReview.lists_needless(self, shot_needs: [Need], jobs: [Job]) -> Bool {
  every job in @pause {
    jobs.has(job) and job.state is :active and is_needless(job, shot_needs)
  }
    and every job in jobs {
      if job.state is :active and is_needless(job, shot_needs) { @pause.has(job) }
    }
}

spec fn ShotReview.has_right_plan(
  self,
  shot_needs: [Need],
  versions: [Version],
  jobs: [Job],
) -> Bool {
  plan = @plan else return every plate: Name { not is_only_plate(plate, shot_needs) }
  is_only_plate(plan.plate, shot_needs) and any wanted: Frames {
    every frame: Int {
      wanted.has(frame) == is_wanted(frame, plan.plate, shot_needs)
    }
      and is_exact(plan, plan.plate, wanted, jobs)
      and has_sound_base(plan, wanted, versions)
      and is_thrifty(plan, wanted, versions, jobs)
      and orders.is_chosen(plan, wanted, versions, jobs)
  }
}

spec fn ShotReview.lists_stalled(self, jobs: [Job]) -> Bool {
  plan = @plan else return @resume.is_empty()
  every job in @resume {
    jobs.has(job) and is_stalled(job, plan.plate, plan.missing, jobs)
  }
    and every job in jobs {
      if is_stalled(job, plan.plate, plan.missing, jobs) { @resume.has(job) }
    }
}

spec fn ShotReview.lists_superseded(self, shot_needs: [Need], versions: [Version]) -> Bool {
  every number: VersionNumber {
    @superseded.has(number) == is_superseded(number, shot_needs, versions)
  }
}

// Whether it's cut in, and is older than a usable version or is unfit while another is usable.
spec fn is_superseded(number: VersionNumber, shot_needs: [Need], versions: [Version]) -> Bool {
  (any need in shot_needs { need.shot.version == number }) and any better in versions {
    is_usable(better, shot_needs)
      and (better.number > number
        or any version in versions { version.number == number and is_unfit(version, shot_needs) })
  }
}

// Whether it's neither usable nor work in progress.
spec fn is_unfit(version: Version, shot_needs: [Need]) -> Bool {
  not is_usable(version, shot_needs)
    and not (version.standing is :pending and is_only_plate(version.plate, shot_needs))
}

// Whether some reel shows this frame of the shot, through at most `depth` sequences.
spec fn is_on_screen(film: Cut, shot: Shot, frame: Int, at: Frame, depth: Int) -> Bool {
  any reel in film.reels {
    shows(film, :sequence(Nested { id: reel }), at, shot, frame, depth)
  }
}

// Whether it's safe to follow this review, given that the film uses this frame of this shot.
spec fn is_safe(review: ShotReview, shot: Shot, frame: Int) -> Bool {
  review.status is not :unneeded
    and every version in review.usable {
      version.standing is :approved and version.plate == shot.plate and version.frames.has(frame)
    }
    and every job in review.pause { job.plate != shot.plate or not is_among(frame, job.frames) }
}

// Whether the review says "ready", and says nothing of a final that's cut in here and won't do.
spec fn hides_bad_final(review: ShotReview, shot: Shot, versions: [Version]) -> Bool {
  review.status is :ready and any version in versions {
    shot.version == version.number
      and version.standing is :approved
      and not review.usable.has(version)
      and not review.superseded.has(version.number)
  }
}

// ## Reviewing

// Reviews every shot that's in the cut or that the vendor knows of, in order of name.
pub fn of_film(film: Cut, work_by_shot: Map<Name, ShotWork>, spares: Count) -> List<ShotReview> {
  // Each shot that either side knows is reviewed once, and no other is.
  claim if succeeds {
    every id: Name {
      (any review in result { review.shot == id })
        == (work_by_shot.has(id)
          or any shot: Shot, frame: Int { shot.id == id and film_needs(film, spares, shot, frame) })
    }
  }

  claim if succeeds { result.all_distinct(review => review.shot) }

  // Each is judged on just the frames that the film needs of it, and on its own versions and jobs.
  claim if succeeds {
    every review in result {
      any shot_needs: List<Need> {
        are_needs_of(shot_needs, film, spares, review.shot)
          and review.is_right(
            shot_needs,
            versions_of(work_by_shot, review.shot),
            jobs_of(work_by_shot, review.shot),
          )
      }
    }
  }

  // Each lists just the reels that use its shot.
  claim if succeeds {
    every review in result {
      every reel: Name {
        review.reels.has(reel) == playback.reel_uses(film, reel, spares, review.shot)
      }
    }
  }

  claim if fails {
    any reel in film.reels { playback.reel_overflows(film, reel, spares) }
  }

  // No frame that's on screen, and no spare that its plate has, is missing from a version that's
  // called usable, or belongs to work that's called unneeded.
  claim if succeeds {
    every review in result {
      every shot: Shot, frame: Int, at: Frame, depth: Int, spare: Int {
        if shot.id == review.shot
            and is_on_screen(film, shot, frame, at, depth)
            and -spares <= spare <= spares
            and (spare == 0 or shot.plate_has(frame + spare)) {
          is_safe(review, shot, frame + spare)
        }
      }
    }
  }

  // Each approved version of a ready shot that's on screen is usable, or is listed to update.
  claim if succeeds {
    every review in result {
      every shot: Shot, frame: Int, at: Frame, depth: Int {
        if shot.id == review.shot and is_on_screen(film, shot, frame, at, depth) {
          not hides_bad_final(review, shot, versions_of(work_by_shot, review.shot))
        }
      }
    }
  }

  claim if succeeds {
    every review in result { (review.status is :ready) == (review.usable.size > 0) }
  }

  all_needs = needs.find(film, spares)
  reviews = of_shots(all_needs, work_by_shot)
  prove every need in all_needs { needs.has_frame(all_needs, need.shot, need.span.first) }
  prove every review in reviews {
    are_needs_of(needs_of(all_needs, review.shot), film, spares, review.shot)
  } by {
    needs_are_split(all_needs, film, spares, review.shot)
  }

  prove every review in reviews {
    every need in all_needs {
      if need.shot.id == review.shot {
        not hides_bad_final(review, need.shot, versions_of(work_by_shot, review.shot))
      }
    }
  } by {
    no_final_is_hidden(
      review,
      needs_of(all_needs, review.shot),
      versions_of(work_by_shot, review.shot),
      jobs_of(work_by_shot, review.shot),
    )
  }

  reviews
}

fn of_shots(all_needs: [Need], work_by_shot: Map<Name, ShotWork>) -> List<ShotReview> {
  claim every id: Name {
    (any review in result { review.shot == id })
      == (work_by_shot.has(id) or any need in all_needs { need.shot.id == id })
  }

  claim result.all_distinct(review => review.shot)
  claim every review in result {
    review.is_right(
      needs_of(all_needs, review.shot),
      versions_of(work_by_shot, review.shot),
      jobs_of(work_by_shot, review.shot),
    )
  }

  claim every review in result {
    every reel: Name {
      review.reels.has(reel) == needs.is_in_reel(all_needs, reel, review.shot)
    }
  }

  claim every review in result { is_safe_for(review, all_needs) }
  claim every review in result { (review.status is :ready) == (review.usable.size > 0) }

  needs_by_shot = all_needs.group_by(need => need.shot.id)
  var shots = needs_by_shot.keys() + work_by_shot.keys().filter(shot => not needs_by_shot.has(shot))
  shots.sort()
  prove shots.all_distinct(shot => shot)  // The two lists of keys have no name in common.
  prove every id: Name { (needs_by_shot.get(id) else []) == needs_of(all_needs, id) }
  prove every id: Name {
    shots.has(id) == (work_by_shot.has(id) or needs_by_shot.has(id))
  }

  shots.map(
    shot => of_shot(shot, needs_by_shot.get(shot) else [], work_by_shot.get(shot) else ShotWork {})
  )
}

// The review of a shot that `of_film` leaves out, since neither side knows it.
pub fn of_unknown_shot(shot: Name) -> ShotReview {
  ShotReview {
    shot,
    status: :unneeded,
    reels: [],
    needed: FramesByPlate.empty(),
    usable: [],
    plan: none,
    pause: [],
    resume: [],
    superseded: [],
  }
}

fn of_shot(shot: Name, shot_needs: [Need], shot_work: ShotWork) -> ShotReview {
  claim result.shot == shot and is_safe_for(result, shot_needs)
  claim result.is_right(shot_needs, shot_work.versions, shot_work.jobs)
  claim every reel: Text {
    result.reels.has(reel) == any need in shot_needs { need.reel == reel }
  }

  claim (result.status is :ready) == (result.usable.size > 0)

  var plan: Plan? = none, resume = List<Job>()
  if status.only_plate(shot_needs) is some(plate) {
    wanted = status.frames_wanted(plate, shot_needs)
    made = orders.plan(plate, wanted, shot_work.versions, shot_work.jobs)
    resume = orders.jobs_to_resume(plate, made.missing, shot_work.jobs)
    plan = made
  }

  usable =
    status.usable_versions(shot_needs, shot_work.versions).sorted_by(version => -version.number)
  superseded = superseded_by(usable, shot_needs, shot_work.versions)

  ShotReview {
    shot,
    status: status.status_of(shot_needs, shot_work.versions),
    reels: Set.of(shot_needs.map(need => need.reel)).keys(),
    needed: FramesByPlate.of(shot_needs),
    usable,
    plan,
    pause: orders.jobs_to_pause(shot_needs, shot_work.jobs),
    resume,
    superseded,
  }
}

// Returns the versions in the cut that the newest usable one should replace. One that's newer and
// awaiting approval is left alone, since editors cut in work in progress on purpose.
fn superseded_by(
  usable: [Version],
  shot_needs: [Need],
  versions: [Version],
) -> List<VersionNumber> {
  proved require every version: Version {
    usable.has(version) == (versions.has(version) and is_usable(version, shot_needs))
  }

  claim every number: VersionNumber {
    result.has(number) == is_superseded(number, shot_needs, versions)
  }

  newest = usable.max_by(version => version.number) else return []
  cut_in = Set.of(shot_needs.filter_map(need => need.shot.version)).keys().sorted()
  cut_in.filter(
    number => number < newest.number
      or versions.any(
        version => version.number == number
          and (not status.is_candidate(version, newest.plate)
            or (version.standing is :approved and not usable.has(version)))
      )
  )
}

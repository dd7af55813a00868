// Decides what to ask of the vendor. The needs, versions and jobs here are all of one shot's.
import ./cut { Name }
import ./frames { Frames, is_among }
import ./needs { Need }
import ./status { frames_wanted, is_candidate, is_wanted }
import ./work { Job, Version }

// How to get one version that has every frame. Frames from different versions are never put
// together, so this builds on one of them, or on none if no candidate has a needed frame.
pub data Plan {
  plate: Name,
  base: Version?,
  missing: Frames,  // needed, and not in the base
  order: Frames,    // missing, and not in any open job
}

// A paused job counts, since it can be resumed.
pub spec fn is_on_order(frame: Int, plate: Name, jobs: [Job]) -> Bool {
  any job in jobs {
    job.plate == plate and job.state is not :closed and is_among(frame, job.frames)
  }
}

pub spec fn is_exact(plan: Plan, plate: Name, wanted: Frames, jobs: [Job]) -> Bool {
  plan.plate == plate and every frame: Int {
    plan.missing.has(frame)
        == (wanted.has(frame) and not (plan.base is some(base) and base.frames.has(frame)))
      and plan.order.has(frame) == (plan.missing.has(frame) and not is_on_order(frame, plate, jobs))
  }
}

// Whether some frame that's wanted could go into the film from this version.
spec fn is_worth_extending(version: Version, plate: Name, wanted: Frames) -> Bool {
  version.plate == plate
    and version.standing is not :rejected
    and any frame: Int { wanted.has(frame) and version.frames.has(frame) }
}

// Whether it extends a version that's worth it, and starts afresh only if there's none.
pub spec fn has_sound_base(plan: Plan, wanted: Frames, versions: [Version]) -> Bool {
  if plan.base is some(base) {
    versions.has(base) and is_worth_extending(base, plan.plate, wanted)
  } else {
    every version in versions { not is_worth_extending(version, plan.plate, wanted) }
  }
}

// Whether it orders nothing when some version will do, as it is or once the open jobs are done.
pub spec fn is_thrifty(plan: Plan, wanted: Frames, versions: [Version], jobs: [Job]) -> Bool {
  plan.order.spans.is_empty() or every version in versions {
    if version.plate == plan.plate and version.standing is not :rejected {
      any frame: Int {
        wanted.has(frame)
          and not version.frames.has(frame)
          and not is_on_order(frame, plan.plate, jobs)
      }
    }
  }
}

// Several plans may be exact and thrifty. This says that the choice depends on nothing else.
pub spec fn is_chosen(chosen: Plan, wanted: Frames, versions: [Version], jobs: [Job]) -> Bool {
  plan(chosen.plate, wanted, versions, jobs) returns _
    and chosen == plan(chosen.plate, wanted, versions, jobs)
}

// Builds on the version that leaves least to order, and then least to wait for. After that, it
// prefers one that's approved, and then the newest. It's given just the frames that are wanted, so
// it can't depend on where the film uses them.
pub fn plan(plate: Name, wanted: Frames, versions: [Version], jobs: [Job]) -> Plan {
  claim is_exact(result, plate, wanted, jobs)
  claim has_sound_base(result, wanted, versions)
  claim is_thrifty(result, wanted, versions, jobs)

  on_order = frames_of(jobs.filter(job => job.plate == plate and job.state is not :closed))
  candidates =
    versions.filter(version => is_candidate(version, plate) and version.frames.overlaps(wanted))
  base = copy candidates.min_by(version => cost_to_extend(version, wanted, on_order))

  // A version that will do leaves nothing to order, so the cheapest one does too.
  prove every version in candidates {
    if will_do(version, wanted, on_order) { base is some(best) and will_do(best, wanted, on_order) }
  }

  missing = if base is some(version) { wanted.without(version.frames) } else { wanted }
  order = missing.without(on_order)
  prove every frame: Int { on_order.has(frame) == is_on_order(frame, plate, jobs) }

  // If one will do without having a wanted frame, they're all on order already.
  prove every version in versions {
    if is_candidate(version, plate) and will_do(version, wanted, on_order) { order.is_empty() }
  }

  Plan { plate, base, missing, order }
}

spec fn will_do(version: Version, wanted: Frames, on_order: Frames) -> Bool {
  opaque

  every frame: Int {
    if wanted.has(frame) { version.frames.has(frame) or on_order.has(frame) }
  }
}

fn cost_to_extend(version: Version, wanted: Frames, on_order: Frames) -> (Int, Int, Bool, Int) {
  claim result.0 >= 0 and (result.0 == 0) == will_do(version, wanted, on_order)

  lacking = wanted.without(version.frames)
  (
    lacking.without(on_order).count(),
    lacking.count(),
    version.standing is :pending,
    -version.number,
  )
}

fn frames_of(jobs: [Job]) -> Frames {
  claim every frame: Int {
    result.has(frame) == any job in jobs { is_among(frame, job.frames) }
  }

  Frames.of(jobs.flat_map(job => job.frames))
}

// Whether the job is paused, and has a missing frame which nobody is working on.
pub spec fn is_stalled(job: Job, plate: Name, missing: Frames, jobs: [Job]) -> Bool {
  job.plate == plate and job.state is :paused and any frame: Int {
    is_among(frame, job.frames) and missing.has(frame) and every other in jobs {
      if other.plate == plate and other.state is :active { not is_among(frame, other.frames) }
    }
  }
}

pub fn jobs_to_resume(plate: Name, missing: Frames, jobs: [Job]) -> List<Job> {
  claim every job in result { jobs.has(job) and is_stalled(job, plate, missing, jobs) }
  claim every job in jobs {
    if is_stalled(job, plate, missing, jobs) { result.has(job) }
  }

  active = frames_of(jobs.filter(job => job.plate == plate and job.state is :active))
  stalled = missing.without(active)
  jobs.filter(
    job => job.plate == plate and job.state is :paused and Frames.of(job.frames).overlaps(stalled)
  )
}

pub spec fn is_needless(job: Job, needs: [Need]) -> Bool {
  every frame: Int {
    if is_among(frame, job.frames) { not is_wanted(frame, job.plate, needs) }
  }
}

// Work on a shot that's already ready goes on, since it may be a fix that the director asked for.
pub fn jobs_to_pause(needs: [Need], jobs: [Job]) -> List<Job> {
  claim every job in result {
    jobs.has(job) and job.state is :active and is_needless(job, needs)
  }

  claim every job in jobs {
    if job.state is :active and is_needless(job, needs) { result.has(job) }
  }

  jobs.filter(
    job => job.state is :active
      and not Frames.of(job.frames).overlaps(frames_wanted(job.plate, needs))
  )
}

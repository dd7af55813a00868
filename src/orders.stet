// Decides what to ask of the vendor. The needs, versions and jobs here are all of one shot's.
import ./cut { Name }
import ./frames { Frames, is_among }
import ./needs { Need }
import ./status { frames_wanted, is_candidate, is_wanted }
import ./work { Job, Version }

// How to get one version that has every frame. Frames from different versions are never put
// together, so this builds on one of them, or on none if there's no candidate.
pub data Plan {
  plate: Name,
  base: Version?,
  missing: Frames,  // needed, and not in the base
  order: Frames,    // missing, and not in any open job
}

// A paused job counts, since it can be resumed.
pub spec fn is_on_order(frame: Int, plate: Name, jobs: [Job]) -> Bool {
  any job in jobs {
    job.plate == plate and job.state is not :closed and is_among(frame, job.frames)
  }
}

pub spec fn is_exact(plan: Plan, plate: Name, needs: [Need], jobs: [Job]) -> Bool {
  every frame: Int {
    plan.missing.has(frame)
        == (is_wanted(frame, plate, needs)
          and not (plan.base is some(base) and base.frames.has(frame)))
      and plan.order.has(frame) == (plan.missing.has(frame) and not is_on_order(frame, plate, jobs))
  }
}

// Builds on the version that leaves least to order, and then least to wait for. After that, it
// prefers one that's approved, and then the newest.
pub fn plan(plate: Name, needs: [Need], versions: [Version], jobs: [Job]) -> Plan {
  claim result.plate == plate and is_exact(result, plate, needs, jobs)
  claim if result.base is some(base) {
    versions.has(base) and base.plate == plate and base.standing is not :rejected
  }

  wanted = frames_wanted(plate, needs)
  on_order = frames_of(jobs.filter(job => job.plate == plate and job.state is not :closed))
  candidates = versions.filter(version => is_candidate(version, plate))
  base = copy candidates.min_by(version => {
    lacking = wanted.without(version.frames)
    (
      lacking.without(on_order).count(),
      lacking.count(),
      version.standing is :pending,
      -version.number,
    )
  })

  missing = if base is some(version) { wanted.without(version.frames) } else { wanted }
  Plan { plate, base, missing, order: missing.without(on_order) }
}

fn frames_of(jobs: [Job]) -> Frames {
  claim every frame: Int {
    result.has(frame) == any job in jobs { is_among(frame, job.frames) }
  }

  Frames.of(jobs.flat_map(job => job.frames))
}

// Returns the paused jobs that have a missing frame which nobody is working on.
pub fn jobs_to_resume(plate: Name, missing: Frames, jobs: [Job]) -> List<Job> {
  active = frames_of(jobs.filter(job => job.plate == plate and job.state is :active))
  stalled = missing.without(active)
  jobs.filter(
    job => job.plate == plate and job.state is :paused and Frames.of(job.frames).overlaps(stalled)
  )
}

pub spec fn is_needless(job: Job, needs: [Need]) -> Bool {
  every frame: Int {
    if is_among(frame, job.frames) { not is_wanted(frame, job.plate, needs) }
  }
}

// Work on a shot that's already ready goes on, since it may be a fix that the director asked for.
pub fn jobs_to_pause(needs: [Need], jobs: [Job]) -> List<Job> {
  claim every job in result {
    jobs.has(job) and job.state is :active and is_needless(job, needs)
  }

  claim every job in jobs {
    if job.state is :active and is_needless(job, needs) { result.has(job) }
  }

  jobs.filter(
    job => job.state is :active
      and not Frames.of(job.frames).overlaps(frames_wanted(job.plate, needs))
  )
}

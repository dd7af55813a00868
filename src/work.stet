// Joins the vendor's three lists, into what it has made and is making for each shot.
import json { Json }
import ./cut { Name, VersionNumber }
import ./frames { Frames, Span, is_among }

// ## What the vendor lists

pub data Delivery { shot: Name, version: VersionNumber, plate: Name, frames: List<Span> }

// An entry in the list of approvals, which may be a rejection. A version can have several, and a
// later one has a higher id.
pub data Approval { id: Int, shot: Name, version: VersionNumber, decision: Decision }
pub type Decision = approved | rejected

// An order that the vendor has taken. One with no frames would always look unneeded.
pub data Job { id: Name, shot: Name, plate: Name, frames: List<Span>, state: JobState }
  where not frames.is_empty(), "has no frames"

// A closed job has been delivered or canceled.
pub type JobState = active | paused | closed

pub Delivery is Json
pub Approval is Json
pub Job is Json

// ## The lists, joined

pub type Standing = approved | pending | rejected
pub data Version { number: VersionNumber, plate: Name, frames: Frames, standing: Standing }
pub data ShotWork { versions: List<Version> = [], jobs: List<Job> = [] }

// Something is listed twice, in two ways, so the list changed as it was read or is wrong.
pub type Conflict = delivery(shot: Text, version: Int) | job(Text)

pub Conflict is Shown {
  fn text(self) -> LogLine {
    match self {
      :delivery(shot, version) =>
        "version {version} of {shot} is listed twice, with different details"
      :job(id) => "job {id} is listed twice, with different details"
    }
  }
}

pub spec fn Approval.is_of(self, delivery: Delivery) -> Bool {
  @shot == delivery.shot and @version == delivery.version
}

// Whether the delivery has an approval that's later than all of its rejections.
pub spec fn is_approved(delivery: Delivery, approvals: [Approval]) -> Bool {
  any approval in approvals {
    approval.is_of(delivery) and approval.decision is :approved and every other in approvals {
      if other.is_of(delivery) and other.decision is :rejected { other.id < approval.id }
    }
  }
}

pub spec fn Version.is_from(self, delivery: Delivery, approvals: [Approval]) -> Bool {
  opaque

  @number == delivery.version
    and @plate == delivery.plate
    and every frame: Int { @frames.has(frame) == is_among(frame, delivery.frames) }
    and (@standing is :approved) == is_approved(delivery, approvals)
    and (@standing is :pending) == every approval in approvals { not approval.is_of(delivery) }
}

// Whether each shot's versions are just the ones that were delivered for it.
pub spec fn has_deliveries(
  shots: Map<Name, ShotWork>,
  deliveries: [Delivery],
  approvals: [Approval],
) -> Bool {
  has_only(shots, deliveries, approvals)
    and every delivery in deliveries { has_delivery(shots, delivery, approvals) }
}

spec fn has_delivery(
  shots: Map<Name, ShotWork>,
  delivery: Delivery,
  approvals: [Approval],
) -> Bool {
  any version in versions_of(shots, delivery.shot) { version.is_from(delivery, approvals) }
}

spec fn has_only(
  shots: Map<Name, ShotWork>,
  deliveries: [Delivery],
  approvals: [Approval],
) -> Bool {
  every shot: Name {
    every version in versions_of(shots, shot) {
      any delivery in deliveries {
        delivery.shot == shot and version.is_from(delivery, approvals)
      }
    }
  }
}

// Whether each shot's jobs are just the ones that are listed for it.
pub spec fn has_jobs(shots: Map<Name, ShotWork>, jobs: [Job]) -> Bool {
  every shot: Name, job: Job {
    jobs_of(shots, shot).has(job) == (jobs.has(job) and job.shot == shot)
  }
}

pub spec fn versions_of(shots: Map<Name, ShotWork>, shot: Name) -> [Version] {
  if shots.get(shot) is some(work) { work.versions } else { [] }
}

pub spec fn jobs_of(shots: Map<Name, ShotWork>, shot: Name) -> [Job] {
  if shots.get(shot) is some(work) { work.jobs } else { [] }
}

spec fn Delivery.is_contradicted(self, deliveries: [Delivery]) -> Bool {
  any other in deliveries {
    other.shot == @shot and other.version == @version and other != self
  }
}

spec fn Job.is_contradicted(self, jobs: [Job]) -> Bool {
  any other in jobs { other.id == @id and other != self }
}

// Pages can overlap when a list grows as it's read, so an exact repeat counts once.
pub fn by_shot(deliveries: [Delivery], approvals: [Approval], jobs: [Job]) -> Map<Name, ShotWork> {
  claim fails
    == (any delivery in deliveries { delivery.is_contradicted(deliveries) }
      or any job in jobs { job.is_contradicted(jobs) })
  claim if succeeds { has_deliveries(result, deliveries, approvals) }
  claim if succeeds { has_jobs(result, jobs) }
  claim if succeeds {
    every _, work in result { work.versions.size + work.jobs.size > 0 }
  }

  var shots = versions_by_shot(deliveries, approvals)
  add_jobs(edit shots, jobs)
  shots
}

fn versions_by_shot(deliveries: [Delivery], approvals: [Approval]) -> Map<Name, ShotWork> {
  claim fails == any delivery in deliveries { delivery.is_contradicted(deliveries) }
  claim if succeeds { has_deliveries(result, deliveries, approvals) }
  claim if succeeds {
    every _, work in result { work.versions.size > 0 and work.jobs.is_empty() }
  }

  var shots = Map<Name, ShotWork>()
  by_version = approvals.group_by(approval => (approval.shot, approval.version))
  groups = deliveries.group_by(each => (each.shot, each.version))
  for (shot, number), listings in groups {
    invariant every done in deliveries {
      if not _rest.has((done.shot, done.version)) {
        not done.is_contradicted(deliveries) and has_delivery(shots, done, approvals)
      }
    }

    invariant has_only(shots, deliveries, approvals)

    prove every each: Delivery {
      listings.has(each) == (deliveries.has(each) and each.shot == shot and each.version == number)
    }

    delivery = listings[0]
    prove listings.has(delivery)
    if listings.any(other => other != delivery) { fail Conflict.delivery(shot, number) }

    its_approvals = by_version.get((shot, number)) else []
    prove every approval: Approval {
      its_approvals.has(approval) == (approvals.has(approval) and approval.is_of(delivery))
    }

    version = Version {
      number,
      plate: delivery.plate,
      frames: Frames.of(delivery.frames),
      standing: standing_after(its_approvals),
    }

    prove version.is_from(delivery, approvals)
    spec added = version
    spec earlier = shots
    shots.get_or_insert(shot, ShotWork {}).versions.push(version)
    prove versions_of(shots, shot) == versions_of(earlier, shot) + [added]
    prove every other: Name {
      other == shot or versions_of(shots, other) == versions_of(earlier, other)
    }
  }

  shots
}

fn add_jobs(edit shots: Map<Name, ShotWork>, jobs: [Job]) {
  claim fails == any job in jobs { job.is_contradicted(jobs) }
  claim if succeeds {
    every shot: Name, job: Job {
      jobs_of(shots, shot).has(job)
        == (jobs_of(old shots, shot).has(job) or (jobs.has(job) and job.shot == shot))
    }
  }

  claim every shot: Name { versions_of(shots, shot) == versions_of(old shots, shot) }
  claim every shot, work in shots { (old shots).has(shot) or work.jobs.size > 0 }

  groups = jobs.group_by(job => job.id)
  for id, listings in groups {
    invariant every done in jobs { _rest.has(done.id) or not done.is_contradicted(jobs) }
    invariant every shot: Name, job: Job {
      jobs_of(shots, shot).has(job)
        == (jobs_of(old shots, shot).has(job)
          or (jobs.has(job) and job.shot == shot and not _rest.has(job.id)))
    }

    prove every each: Job { listings.has(each) == (jobs.has(each) and each.id == id) }
    job = listings[0]
    prove listings.has(job)
    if listings.any(other => other != job) { fail Conflict.job(id) }

    spec earlier = shots
    shots.get_or_insert(job.shot, ShotWork {}).jobs.push(job)
    prove jobs_of(shots, job.shot) == jobs_of(earlier, job.shot) + [job]
    prove every other: Name {
      other == job.shot or jobs_of(shots, other) == jobs_of(earlier, other)
    }
  }
}

// The latest decision on a version stands, whatever order they're listed in. A rejection wins a
// tie.
fn standing_after(approvals: [Approval]) -> Standing {
  claim (result is :pending) == approvals.is_empty()
  claim (result is :approved) == any approval in approvals {
    approval.decision is :approved and every other in approvals {
      if other.decision is :rejected { other.id < approval.id }
    }
  }

  latest = approvals.max_by(approval => approval.id) else return :pending
  if approvals.any(approval => approval.id == latest.id and approval.decision is :rejected) {
    :rejected
  } else {
    :approved
  }
}

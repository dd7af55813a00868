// Joins the vendor's three lists, into what it has made and is making for each shot.
import json { Json }
import ./cut { Name, VersionNumber }
import ./frames { Frames, Span }

// ## What the vendor lists

pub data Delivery { shot: Name, version: VersionNumber, plate: Name, frames: List<Span> }

// A version can be reviewed more than once, and a later approval has a higher id.
pub data Approval { id: Int, shot: Name, version: VersionNumber, decision: Decision }
pub type Decision = approved | rejected

// An order that the vendor has taken. One with no frames would always look unneeded.
pub data Job { id: Name, shot: Name, plate: Name, frames: List<Span>, state: JobState }
  where not frames.is_empty(), "has no frames"

// A closed job has been delivered or canceled.
pub type JobState = active | paused | closed

pub Delivery is Json
pub Approval is Json
pub Job is Json

// ## The lists, joined

pub type Standing = approved | pending | rejected
pub data Version { number: VersionNumber, plate: Name, frames: Frames, standing: Standing }
pub data ShotWork { versions: List<Version> = [], jobs: List<Job> = [] }

// Something is listed twice, in two ways, so the list changed as it was read or is wrong.
pub type Conflict = delivery(shot: Text, version: Int) | job(Text)

pub Conflict is Shown {
  fn text(self) -> LogLine {
    match self {
      :delivery(shot, version) =>
        "version {version} of {shot} is listed twice, with different details"
      :job(id) => "job {id} is listed twice, with different details"
    }
  }
}

// Pages can overlap when a list grows as it's read, so an exact repeat counts once.
pub fn by_shot(deliveries: [Delivery], approvals: [Approval], jobs: [Job]) -> Map<Name, ShotWork> {
  var shots = Map<Name, ShotWork>()
  reviews = approvals.group_by(approval => (approval.shot, approval.version))
  for (shot, number), listings in deliveries.group_by(each => (each.shot, each.version)) {
    delivery = listings[0]
    if listings.any(other => other != delivery) { fail Conflict.delivery(shot, number) }

    standing = standing_after(reviews.get((shot, number)) else [])
    version = Version {
      number,
      plate: delivery.plate,
      frames: Frames.of(delivery.frames),
      standing,
    }

    shots.get_or_insert(shot, ShotWork {}).versions.push(version)
  }

  for id, listings in jobs.group_by(job => job.id) {
    job = listings[0]
    if listings.any(other => other != job) { fail Conflict.job(id) }
    shots.get_or_insert(job.shot, ShotWork {}).jobs.push(job)
  }

  shots
}

// The latest review of a version stands, whatever order they're listed in. A rejection wins a tie.
fn standing_after(reviews: [Approval]) -> Standing {
  claim (result is :pending) == reviews.is_empty()
  claim (result is :approved) == any review in reviews {
    review.decision is :approved and every other in reviews {
      if other.decision is :rejected { other.id < review.id }
    }
  }

  latest = reviews.max_by(review => review.id) else return :pending
  if reviews.any(review => review.id == latest.id and review.decision is :rejected) {
    :rejected
  } else {
    :approved
  }
}

// Writes the reviews for other programs to read. Every field is always there, so a script needn't
// test for it.
import json { Json }
import ./cut { Name }
import ./frames { Span }
import ./report { Report }
import ./review { ShotReview }

data Document is Json {
  film: Text,
  revision: Text,
  reels: List<Name>,
  spares: Int,
  shots: List<Entry>,
}

data Entry {
  shot: Text,
  status: Text,
  reels: List<Text>,
  needed: List<PlateFrames>,
  usable_versions: List<Int>,
  superseded_versions: List<Int>,
  base_version: Int?,
  missing: List<Span>,
  order: List<Span>,
  resume_jobs: List<Text>,
  pause_jobs: List<Text>,
}

Entry is Json { writes_null = true }

data PlateFrames is Json { plate: Text, frames: List<Span> }

pub fn encode(found: Report) -> Text {
  Report { film, revision, reels, spares, shots, since: _ } = found
  json.encode(Document { film, revision, reels, spares, shots: shots.map(entry) }) + "\n"
}

fn entry(shot: ShotReview) -> Entry {
  Entry {
    shot: shot.shot,
    status: shot.status.name,
    reels: shot.reels,
    needed: shot.needed.map(((plate, frames)) => PlateFrames { plate, frames: frames.spans }),
    usable_versions: shot.usable.map(version => Int(version.number)),
    superseded_versions: shot.superseded.map(number => Int(number)),
    base_version: shot.plan?.base?.number,
    missing: shot.plan?.missing.spans else [],
    order: shot.plan?.order.spans else [],
    resume_jobs: shot.resume.map(job => Text(job.id)),
    pause_jobs: shot.pause.map(job => Text(job.id)),
  }
}

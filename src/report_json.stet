// Writes the reviews for other programs to read. Every field is always there, so a script needn't
// test for it, except that `reel` comes only with --reel, and `since` and `changes` with --since.
import json { Json }
import ./changes { Change }
import ./cut { Name }
import ./frames { Span }
import ./plates { FramesByPlate }
import ./report { Report }
import ./review { ShotReview }

data Document is Json {
  film: Text,
  revision: Text,
  reels: List<Name>,
  reel: Name?,
  spares: Int,
  shots: List<Entry>,
  since: Text?,
  changes: List<ChangeEntry>?,
}

data Entry {
  shot: Text,
  status: Text,
  reels: List<Text>,
  needed: List<PlateEntry>,
  usable_versions: List<Int>,
  superseded_versions: List<Int>,
  base_version: Int?,
  missing: List<Span>,
  order: List<Span>,
  resume_jobs: List<Text>,
  pause_jobs: List<Text>,
}

Entry is Json { writes_null = true }

data ChangeEntry {
  shot: Text,
  change: Text,
  was_reels: List<Text>,
  reels: List<Text>,
  gained: List<PlateEntry>,
  lost: List<PlateEntry>,
  was_status: Text,
  status: Text,
  plays_with: Int?,
  new_order: List<Span>,
  new_pause_jobs: List<Text>,
  new_resume_jobs: List<Text>,
}

ChangeEntry is Json { writes_null = true }

data PlateEntry is Json { plate: Text, frames: List<Span> }

pub fn encode(found: Report) -> Text {
  Report { film, revision, reels, reel, spares, shots, since } = found
  document = Document {
    film,
    revision,
    reels,
    reel,
    spares,
    shots: shots.map(entry),
    since: since?.revision,
    changes: since?.changes.map(change_entry),
  }

  json.encode(document) + "\n"
}

fn entry(shot: ShotReview) -> Entry {
  Entry {
    shot: shot.shot,
    status: shot.status.name,
    reels: shot.reels,
    needed: plate_entries(shot.needed),
    usable_versions: shot.usable.map(version => Int(version.number)),
    superseded_versions: shot.superseded.map(number => Int(number)),
    base_version: shot.plan?.base?.number,
    missing: shot.plan?.missing.spans else [],
    order: shot.plan?.order.spans else [],
    resume_jobs: shot.resume.map(job => Text(job.id)),
    pause_jobs: shot.pause.map(job => Text(job.id)),
  }
}

fn change_entry(change: Change) -> ChangeEntry {
  ChangeEntry {
    shot: change.shot,
    change: change.kind.name,
    was_reels: change.was_reels,
    reels: change.reels,
    gained: plate_entries(change.gained),
    lost: plate_entries(change.lost),
    was_status: change.was_status.name,
    status: change.status.name,
    plays_with: change.plays_with,
    new_order: change.new_order.spans,
    new_pause_jobs: change.new_pause.map(job => Text(job.id)),
    new_resume_jobs: change.new_resume.map(job => Text(job.id)),
  }
}

fn plate_entries(by_plate: FramesByPlate) -> List<PlateEntry> {
  by_plate.entries.map(each => PlateEntry { plate: each.plate, frames: each.frames.spans })
}

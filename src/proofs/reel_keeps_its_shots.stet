// Proves that a report on one reel has that reel's shots, and no others. Nothing here runs.
import ../changes { Change }
import ../cut { Cut, Name, Shot }
import ../frames { is_among }
import ../needs { Need }
import ../one_reel { narrow }
import ../playback { reel_needs, reel_uses }
import ../report { Report }
import ../review { ShotReview }
import ../timing { Count }
import ../work { Job, ShotWork, Version, jobs_of, versions_of }

spec fn has_just_its_shots(rows: [ShotReview], film: Cut, reel: Name, spares: Int) -> Bool {
  rows.all_distinct(row => row.shot) and every id: Name {
    (any row in rows { row.shot == id }) == reel_uses(film, reel, spares, id)
  }
}

// Whether the row lists every frame that any reel needs of its shot, and pauses work on none.
spec fn serves_every_reel(row: ShotReview, film: Cut, spares: Int) -> Bool {
  opaque

  every reel: Name, shot: Shot, frame: Int {
    if shot.id == row.shot
        and film.reels.has(reel)
        and reel_needs(film, reel, spares, shot, frame) {
      row.needed.has(shot.plate, frame)
        and every job in row.pause { job.plate != shot.plate or not is_among(frame, job.frames) }
    }
  }
}

// Each row is the whole film's, so it serves every reel, and not just the one that was asked for.
pub proof fn keeps_its_shots(
  whole: Report,
  reel: Name,
  film: Cut,
  work_by_shot: Map<Name, ShotWork>,
  spares: Count,
) {
  require review.of_film(film, work_by_shot, spares) returns reviews and whole.shots == reviews
  claim if narrow(whole, reel) returns narrowed {
    has_just_its_shots(narrowed.shots, film, reel, spares)
  }

  claim if narrow(whole, reel) returns narrowed {
    every row in narrowed.shots {
      whole.shots.has(row) and serves_every_reel(row, film, spares)
    }
  }

  prove every row: ShotReview, shot_needs: List<Need> {
    if review.are_needs_of(shot_needs, film, spares, row.shot)
        and row.is_right(
          shot_needs,
          versions_of(work_by_shot, row.shot),
          jobs_of(work_by_shot, row.shot),
        ) {
      serves_every_reel(row, film, spares)
    }
  }
}

pub proof fn keeps_its_changes(
  whole: Report,
  reel: Name,
  found: List<Change>,
  before: Cut,
  after: Cut,
  work_by_shot: Map<Name, ShotWork>,
  spares: Count,
) {
  require whole.since?.changes == found
  require review.of_film(before, work_by_shot, spares) returns earlier
    and review.of_film(after, work_by_shot, spares) returns later
    and review.of_film(after, work_by_shot, 0) returns bare
    and changes.are_changes(found, earlier, later, bare)
  claim if narrow(whole, reel) returns narrowed {
    narrowed.since is some(kept) and every change: Change {
      kept.changes.has(change)
        == (found.has(change)
          and (reel_uses(before, reel, spares, change.shot)
            or reel_uses(after, reel, spares, change.shot)))
    }
  }
}

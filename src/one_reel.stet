// Narrows the whole film's report to one reel. A shot is never judged by that reel alone, which
// could call it ready while another reel lacks frames, or pause work that another reel needs.
import ./cut { Name }
import ./report { Comparison, Report }

pub data NoSuchReel { reel: Text, revision: Text }

pub NoSuchReel is Shown {
  fn text(self) -> LogLine { "revision {@revision} has no reel called {@reel}" }
}

pub fn narrow(whole: Report, reel_id: Text) -> Report {
  claim succeeds == any listed in whole.reels { listed == reel_id }
  claim if succeeds {
    result == Report { ..whole, reel: result.reel, shots: result.shots, since: result.since }
      and result.reel is some(named)
      and named == reel_id
      and result.since?.revision == whole.since?.revision
  }

  reel = whole.reels.first_where(listed => listed == reel_id)
    else fail NoSuchReel { reel: reel_id, revision: whole.revision }

  shots = whole.shots.filter(shot => shot.reels.has(reel))
  since = whole.since.map(all => Comparison {
    revision: all.revision,
    changes: all.changes.filter(change => change.was_reels.has(reel) or change.reels.has(reel)),
  })

  Report { ..whole, reel, shots, since }
}

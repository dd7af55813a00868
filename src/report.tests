import ./cut { Clip }
import ./samples { clip, film, job, shot, version, work_on_s }
import ./work { ShotWork }

fn report_on(clips: List<Clip>, work_by_shot: Map<Name, ShotWork> = Map()) -> Report {
  shots = review.of_film(film([("reel1", clips)]), work_by_shot, 1)
  Report { film: "tide", revision: "r1", reels: ["reel1"], spares: 1, shots }
}

test "a film with no effects says so" {
  expect report_on([clip(:footage, 0, 10, 1)]).to_text()
    == "tide, revision r1: 1 reel, 1 spare frame at each end\nNo effects shots\n"
}

test "a revision's name can't forge a line" {
  forged = Report { ..report_on([]), revision: "r1\nTo order" }
  expect forged.to_text().starts_with("tide, revision r1\u{fffd}To order: ")
}

test "the name of --since's revision can't forge a line" {
  now = report_on([clip(shot("S"), 0, 10, 11)])
  changed = changes.between(each([], now.shots), now.shots, [])
  forged = Report { ..now, since: Comparison { revision: "r0\nTo order", changes: changed } }
  expect forged.to_text().contains("hanges since r0\u{fffd}To order\n")
}

test "a reel's name can't forge a line" {
  forged = Report { ..report_on([]), reel: "reel1\nTo order" }
  expect forged.to_text().starts_with("tide, revision r1: reel1\u{fffd}To order only, ")
}

test "a shot with mixed plates shows each plate, and why each job can be paused" {
  clips = [clip(shot("S", "B"), 0, 10, 11), clip(shot("S", "A"), 10, 10, 21)]
  jobs = [job("j1", :active, 10, 19, "A"), job("j2", :active, 10, 19, "C")]
  expect report_on(clips, work_on_s([], jobs)).to_text() == """
    tide, revision r1: 1 reel, 1 spare frame at each end
    1 mixed plates

    Shots
      Shot  Status        Usable  Reels  Needed
      S     mixed plates  -       reel1  20..31 of A; 10..21 of B

    Can be paused
      Job  Shot  Plate  Frames  Why
      j1   S     A      10..19  the frames aren't in the cut
      j2   S     C      10..19  the plate isn't in the cut

    """
}

test "every version that should be replaced is named" {
  clips = [clip(shot("S", version: 1), 0, 10, 11), clip(shot("S", version: 2), 10, 10, 21)]
  found = report_on(clips, work_on_s([version(3, :approved, 0, 99)], []))
  expect found.to_text().ends_with("  S     v1, v2  v3\n")
}

import ./samples { Small, job, need, version }
import ./work { JobState, Standing }

// The version to build on and the frames to order, when the cut needs 10..39.
fn ordered(versions: [Version], jobs: [Job]) -> (Int?, Text) {
  made = plan("A", frames_wanted("A", [need(10, 39)]), versions, jobs)
  (made.base?.number, "{made.order}")
}

test ordered {
  [], []                                  => (none, "10..39")
  [version(1, :approved, 12, 35)], []     => (1, "10..11, 36..39")
  [version(1, :pending, 0, 99)], []       => (1, "")
  [version(1, :rejected, 0, 99)], []      => (none, "10..39")
  [version(1, :approved, 0, 99, "B")], [] => (none, "10..39")
  [version(1, :approved, 0, 9)], []       => (none, "10..39")
  [version(1, :pending, 0, 10), version(2, :approved, 40, 99)], [] => (1, "11..39")
  [version(1, :approved, 10, 29), version(2, :approved, 30, 39)], [] => (1, "30..39")
  [version(1, :approved, 10, 29), version(2, :pending, 10, 29)], [] => (1, "30..39")
  [version(1, :approved, 10, 29), version(2, :approved, 10, 29)], [] => (2, "30..39")
  [version(1, :approved, 10, 29)], [job("j", :active, 30, 34)] => (1, "35..39")
  [version(1, :approved, 10, 29)], [job("j", :paused, 30, 34)] => (1, "35..39")
  [version(1, :approved, 10, 29)], [job("j", :closed, 30, 34)] => (1, "30..39")
  [version(1, :approved, 10, 29)], [job("j", :active, 30, 34, "B")] => (1, "30..39")
}

test "an extension that's under way isn't dropped for a longer version" {
  versions = [version(1, :approved, 10, 29), version(2, :approved, 12, 39)]
  expect ordered(versions, [job("j", :active, 30, 39)]) == (1, "")
}

test "if two versions leave the same to order, the one with less to wait for is extended" {
  versions = [version(1, :pending, 10, 34), version(2, :approved, 10, 29)]
  expect ordered(versions, [job("j", :active, 30, 37)]) == (1, "38..39")
}

test "once an order is placed, there's nothing more to order" (
  made: List<(Standing, Small, Small)>,
  taken: List<(JobState, Small, Small)>,
) {
  var versions = List<Version>()
  for i, (standing, start, extra) in made {
    versions.push(version(i, standing, start, start + extra))
  }

  var jobs = taken.map(((state, start, extra)) => job("j", state, start, start + extra))

  wanted = frames_wanted("A", [need(2, 8), need(12, 20)])
  for span in plan("A", wanted, versions, jobs).order.spans {
    jobs.push(job("new", :active, span.first, span.last))
  }

  expect plan("A", wanted, versions, jobs).order.is_empty()
}

test "a job is paused only if none of its frames is needed" {
  jobs = [
    job("last spare", :active, 39, 50),
    job("past the end", :active, 40, 50),
    job("in the gap", :active, 20, 29),
    job("old plate", :active, 10, 39, "B"),
    job("paused", :paused, 40, 50),
    job("closed", :closed, 40, 50),
  ]
  expect jobs_to_pause([need(10, 19), need(30, 39)], jobs).map(each => each.id)
    == ["past the end", "in the gap", "old plate"]
  expect jobs_to_pause([], jobs).size == 4
}

test "a paused job is resumed if it has a missing frame that no active job has" {
  jobs = [
    job("active", :active, 10, 19),
    job("doubled", :paused, 10, 19),
    job("wanted", :paused, 39, 50),
    job("past the end", :paused, 40, 50),
    job("old plate", :paused, 10, 39, "B"),
    job("closed", :closed, 10, 39),
  ]
  missing = frames_wanted("A", [need(10, 39)])
  expect jobs_to_resume("A", missing, jobs).map(each => each.id) == ["wanted"]
}

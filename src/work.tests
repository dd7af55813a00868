fn delivery(shot: Name, version: VersionNumber, last: frames.Frame = 1100) -> Delivery {
  Delivery { shot, version, plate: "A", frames: [Span { first: 1001, last }] }
}

fn review(id: Int, decision: Decision, shot: Name = "S", version: VersionNumber = 1) -> Approval {
  Approval { id, shot, version, decision }
}

fn job(state: JobState) -> Job {
  Job { id: "j1", shot: "T", plate: "A", frames: [Span { first: 1, last: 9 }], state }
}

test standing_after {
  []                     => :pending
  [review(1, :approved)] => :approved
  [review(1, :approved), review(2, :rejected)] => :rejected
  [review(2, :rejected), review(1, :approved)] => :rejected
  [review(9, :approved), review(2, :rejected)] => :approved
  [review(1, :approved), review(1, :rejected)] => :rejected
}

test "an approval counts for just its own shot and version" {
  deliveries = [delivery("S", 1), delivery("T", 2), delivery("S", 2)]
  shots = by_shot(deliveries, [review(1, :approved, "S", 2), review(2, :approved, "U", 1)], [])
  expect shots.keys() == ["S", "T"]
  expect shots["S"].versions.map(version => version.standing) == [:pending, :approved]
  expect shots["T"].versions.map(version => version.standing) == [:pending]
}

test "what's listed twice counts once" {
  shots = by_shot([delivery("S", 1), delivery("S", 1)], [], [job(:active), job(:active)])
  expect shots["S"].versions.size == 1 and shots["T"].jobs == [job(:active)]
}

test "what's listed in two ways is refused" {
  expect by_shot([delivery("S", 1), delivery("S", 1, 1200)], [], []) fails :delivery("S", 1)
  expect by_shot([], [], [job(:active), job(:closed)]) fails :job("j1")
}

test "a job has to name its frames" {
  text = `{"id":"j1","shot":"S","plate":"A","frames":[],"state":"active"}`
  expect json.decode<Job>(text) fails json.Error { .. }
}

import ./samples { approval, delivery, job, rejection }

test standing_after {
  []                          => :pending
  [approval(1)]               => :approved
  [approval(1), rejection(2)] => :rejected
  [rejection(2), approval(1)] => :rejected
  [approval(9), rejection(2)] => :approved
  [approval(1), rejection(1)] => :rejected
}

test "an approval counts for just its own shot and version" {
  deliveries = [
    delivery("S", 1, 1001, 1100),
    delivery("T", 2, 1001, 1100),
    delivery("S", 2, 1001, 1100),
  ]
  shots = by_shot(deliveries, [approval(1, "S", 2), approval(2, "U", 1)], [])
  expect shots.keys() == ["S", "T"]
  expect shots["S"].versions.map(version => version.standing) == [:pending, :approved]
  expect shots["T"].versions.map(version => version.standing) == [:pending]
}

test "what's listed twice counts once" {
  v1 = delivery("S", 1, 1001, 1100)
  j1 = job("j1", :active, 1, 9, shot: "T")
  shots = by_shot([v1, v1], [], [j1, j1])
  expect shots["S"].versions.size == 1 and shots["T"].jobs == [j1]
}

test "what's listed in two ways is refused" {
  deliveries = [delivery("S", 1, 1001, 1100), delivery("S", 1, 1001, 1200)]
  expect by_shot(deliveries, [], []) fails :delivery("S", 1)
  expect by_shot([], [], [job("j1", :active, 1, 9), job("j1", :closed, 1, 9)]) fails :job("j1")
}

test "a job has to name its frames" {
  text = `{"id":"j1","shot":"S","plate":"A","frames":[],"state":"active"}`
  expect json.decode<Job>(text) fails json.Error { .. }
}

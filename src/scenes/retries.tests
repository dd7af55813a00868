// How calls are tried when a server is flaky, slow or busy.
import time
import server/scenarios { Behavior, FakeResponse, Peers, run_command, set_peer_behavior }
import ../cut { Name }
import ../main { with_servers }
import ../samples { clip, job, nested, shot }
import ./films { start_film, usual_clip }
import ./output { complaint, findings }
import ./servers { busy, busy_for, full_report, last_part, sample_servers, times_asked }

with scenarios
with Peers = sample_servers()

// reel1 nests n0, n1 and so on, which each have their own shot.
fn start_nesting(count: Size) {
  start_film(List.filled_by(count, n => clip(nested("n{n}"), 0, 24, 0)))
  for n in 0..count { Peers.sequences["n{n}"] = [clip(shot("s{n}"), 0, 24, 1009)] }
}

type Seconds = Int where 0 <= it <= 70
type Setback = limited(Seconds) | unavailable(Seconds) | dropped
type Setbacks = List<Setback> where it.size <= 10

// ## Tries

test "a call that fails once or twice is tried again" {
  with_servers(() => {
    Peers.first_answers["latest"] = [FakeResponse { status: 503 }, FakeResponse { status: 429 }]
    Peers.first_answers["jobs"] = [FakeResponse { status: 500 }]
    run = run_command("tide")
    expect run.exit_code == 0 and run.stdout == full_report
    expect times_asked("latest") == 3 and times_asked("jobs") == 2
  })
}

test "a call is tried four times, unless the server refuses it" {
  with_servers(() => {
    (status, tries) = each((429, 4), (500, 4), (502, 4), (503, 4), (504, 4), (401, 1), (404, 1))
    call = each("reel1", "jobs")
    Peers.first_answers[call] = List.filled(9, FakeResponse { status })
    expect complaint().contains("{status}") and times_asked(call) == tries
  })
}

test "a server has 30 seconds to answer" {
  with_servers(() => {
    (delay, exit_code, stdout) = each((29s, 0, full_report), (31s, 1, ""))
    set_peer_behavior(each("edit", "vendor"), Behavior { delay })
    run = run_command("tide")
    expect run.exit_code == exit_code and run.stdout == stdout
  })
}

test "600 sequences that each fail once are all tried again" {
  with_servers(() => {
    start_nesting(600)
    for n in 0..600 { Peers.first_answers["n{n}"] = [FakeResponse { status: 503 }] }
    run = run_command("tide")
    expect run.stderr == "" and run.exit_code == 0 and run.stdout.lines()[1] == "600 not delivered"
    for n in 0..600 { expect times_asked("n{n}") == 2 }
  })
}

// A status of 0 drops the connection.
test "every call to either server gets its fourth try, however long all the others have failed" {
  with_servers(() => {
    start_nesting(120)
    Peers.jobs =
      List.filled_by(120, n => job(Name("j{n}"), :active, 1001, 1020, shot: Name("s{n}")))
    whole = run_command("tide").stdout
    every_call = Peers.asked.map(call => Text(last_part(call)))
    Peers.asked = []

    failure = FakeResponse { status: each(0, 429, 500, 502, 503, 504) }
    for call in every_call { Peers.first_answers[call] = List.filled(3, failure) }
    run = run_command("tide")
    expect run.exit_code == 0 and run.stdout == whole
    for call in every_call { expect times_asked(call) == 4 }
  })
}

// ## Waits

test "a 429 that asks for a wait doesn't use up a try" {
  with_servers(() => {
    start_film([usual_clip])
    call = each("reel1", "jobs")
    Peers.first_answers[call] = List.filled(5, busy_for(1))
    started = Clock.monotonic()
    expect findings().has("To order: a | A | new version | 40 | 1001..1040")
    expect Clock.monotonic() - started >= 5s and times_asked(call) == 6
  })
}

test "a 429 that asks for no wait uses up a try, and one that asks for ten minutes ends the run" {
  with_servers(() => {
    call = each("reel1", "jobs")
    (refusal, tries) = each((FakeResponse { status: 429 }, 4), (busy_for(0), 4), (busy_for(600), 1))
    Peers.first_answers[call] = List.filled(5, refusal)
    started = Clock.monotonic()
    expect complaint().contains("429") and times_asked(call) == tries
    expect Clock.monotonic() - started < 1s * tries
  })
}

test "a 429 doesn't use up a try if its Retry-After is a date that's ahead" {
  with_servers(() => {
    start_film([usual_clip])

    // Each answer is asked for at the date in the one before, so its own is two seconds ahead.
    Peers.first_answers["reel1"] =
      List.filled_by(5, n => busy(time.format_http(Clock.now() + 2s * (n + 1))))
    expect findings().has("To order: a | A | new version | 40 | 1001..1040")
    expect times_asked("reel1") == 6
  })
}

test "a 429 uses up a try if its Retry-After is a date that's past, or can't be read" {
  with_servers(() => {
    start_film([usual_clip])
    Peers.first_answers["reel1"] =
      List.filled(5, busy(each(time.format_http(Clock.now() - 1m), "soon")))
    expect complaint().contains("429") and times_asked("reel1") == 4
  })
}

test "six reels are read from a server that allows one call a second" {
  with_servers(() => {
    start_film([])
    Peers.reels["r7"] = List.filled_by(6, n => "reel{n}")
    for n in 0..6 {
      Peers.sequences["reel{n}"] = [clip(shot("s{n}"), 0, 24, 1009)]
    }

    Peers.next_turn = Clock.monotonic()
    run = run_command("tide")
    expect run.exit_code == 0 and run.stdout.lines()[1] == "6 not delivered"
  })
}

test "150 sequences are read at one call a second, though one call could wait for minutes" {
  with_servers(() => {
    start_nesting(150)
    Peers.next_turn = Clock.monotonic()
    run = run_command("tide")
    expect run.exit_code == 0 and run.stdout.lines()[1] == "150 not delivered"
  })
}

test "a call gives up only after four real failures, or about two minutes of waiting" (
  setbacks: Setbacks,
  is_vendor: Bool,
) {
  var answers = List<FakeResponse>(), failures = 0, waited = 0, gives_up = false
  for setback in setbacks {
    (answer, wait) = match setback {
      :limited(seconds) => (busy_for(seconds), Int(seconds))
      :unavailable(seconds) => (FakeResponse { ..busy_for(seconds), status: 503 }, Int(seconds))
      :dropped => (FakeResponse { status: 0 }, 0)
    }

    answers.push(answer)
    if answer.status != 429 or wait == 0 { failures += 1 }
    gives_up = failures == 4 or waited + wait > 128
    if gives_up { break }
    waited += wait
  }

  with_servers(() => {
    call = if is_vendor { "jobs" } else { "reel1" }
    Peers.first_answers[call] = answers
    started = Clock.monotonic()
    run = run_command("tide")
    expect (run.exit_code, run.stdout) == if gives_up { (1, "") } else { (0, full_report) }
    expect times_asked(call) == if gives_up { answers.size } else { answers.size + 1 }
    expect 1s * waited <= Clock.monotonic() - started <= 1s * waited + 5s
  })
}

test "a server that always asks for a wait is given up on after about two minutes" {
  with_servers(() => {
    Peers.first_answers["reel1"] = List.filled(200, busy_for(1))
    expect complaint().contains("429") and times_asked("reel1") == 129
  })
}

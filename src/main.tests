// These tests run the real main against fakes of both servers. src/scenes/ has the fakes, and more
// tests of this kind, in a file for each topic.
import json
import server/scenarios {
  Behavior, CommandResult, Peers, peer_address, run_command, set_peer, set_peer_behavior,
}
import ./cut { Clip }
import ./samples { job }
import ./scenes/servers { full_report, sample_servers }

with scenarios
with Peers = sample_servers()

pub fn with_servers(story: fn()) {
  variables: [Str] = [
    "EDIT_URL={peer_address("edit")}",
    "EDIT_TOKEN=edit-placeholder",
    "VENDOR_URL={peer_address("vendor")}",
    "VENDOR_TOKEN=vendor-placeholder",
  ]
  scenarios.run(main, autostart: false, settings: variables, story)
}

// ## The report

test "the report has the usable versions, frames to order and work to pause" {
  with_servers(() => {
    expect run_command(each("tide", "tide --revision r7")) == CommandResult { stdout: full_report }
  })
}

test "--json has the same findings as the text" {
  with_servers(() => {
    run = run_command("tide --json")
    expect run.stdout.starts_with(
      `{"film":"tide","revision":"r7","reels":["reel1","reel2"],"spares":8,"shots":[`
    )
    document = json.parse(run.stdout)
    shots = document.at("shots")
    expect shots.item(0).json()
      == `{"shot":"dock","status":"ready","reels":["reel1"],`
        + `"needed":[{"plate":"A","frames":[{"first":1001,"last":1040}]}],`
        + `"usable_versions":[2,1],"superseded_versions":[1],"base_version":2,`
        + `"missing":[],"order":[],"resume_jobs":[],"pause_jobs":["j5"]}`
    expect shots.item(3).at("resume_jobs").json() == `["j4"]`
    expect shots.item(4).json()
      == `{"shot":"wave","status":"too_short","reels":["reel1"],`
        + `"needed":[{"plate":"A","frames":[{"first":1001,"last":1072}]}],`
        + `"usable_versions":[],"superseded_versions":[],"base_version":1,`
        + `"missing":[{"first":1001,"last":1008},{"first":1061,"last":1072}],`
        + `"order":[{"first":1001,"last":1008},{"first":1066,"last":1072}],`
        + `"resume_jobs":[],"pause_jobs":[]}`
    expect shots.item(5).json()
      == `{"shot":"whale","status":"unneeded","reels":[],"needed":[],`
        + `"usable_versions":[],"superseded_versions":[],"base_version":null,`
        + `"missing":[],"order":[],"resume_jobs":[],"pause_jobs":["j2"]}`
  })
}

test "one more spare makes a ready shot too short, and keeps its extension going" {
  with_servers(() => {
    run = run_command("tide --spares 9")
    expect run.stdout.contains("dock   too short") and not run.stdout.contains("j5")
    expect run.stdout.contains("dock  A      extension of v2  1      1000\n")
  })
}

test "a name from a server can't forge a line of the report" {
  with_servers(() => {
    Peers.jobs.push(job("j6\nTo order\u{1b}[2J", :active, 1, 9, shot: "kelp"))
    expect run_command("tide").stdout.contains("  j6\u{fffd}To order\u{fffd}[2J  kelp")
  })
}

test "a job that's delivered during the run is never ordered again" {
  with_servers(() => {
    Peers.calls_until_delivery = each(0..8)
    run = run_command("tide")
    expect run.exit_code == 0
    expect run.stdout.contains("15     1001..1008, 1066..1072\n")
  })
}

test "moving shots to another reel creates no order" {
  with_servers(() => {
    moved = (Peers.sequences["reel1"] + Peers.sequences["reel2"]).map(each => Clip {
      ..each,
      timing: timing.Timing { ..each.timing, at: 9000 - each.timing.at },
    })

    Peers.sequences["reel1"] = []
    Peers.sequences["reel2"] = moved
    expect run_command("tide").stdout == full_report.replace("reel1", "reel2")
  })
}

// ## The command line

test "a wrong option or setting exits with 2" {
  with_servers(() => {
    run = run_command(
      each("", "''", "tide --spares -1", "EDIT_URL=nowhere tide", "VENDOR_TOKEN= tide")
    )
    expect run.exit_code == 2 and run.stdout == ""
  })
}

test "an option that takes a value is refused if it's given twice" {
  with_servers(() => {
    options = each(
      "--reel reel1 --reel reel2",
      "--reel reel1 --reel=reel1",
      "--spares 16 --spares 0",
      "--spares=8 --json --spares=8",
      "--revision r1 --revision r2",
      "--since r1 --since r1",
    )
    run = run_command("tide {options}")
    expect run.exit_code == 2 and run.stdout == "" and Peers.asked.is_empty()
    name = options.replace("=", " ").cut(' ').0
    expect run.stderr.contains("{name} was given twice")
  })
}

test "--json may be repeated, since it has no value to lose" {
  with_servers(() => {
    expect run_command("tide --json --json") == run_command("tide --json")
  })
}

// ## No partial report

test "if any reel or nested sequence can't be read, nothing is called ready or unneeded" {
  with_servers(() => {
    id = each("reel1", "reel2", "storm")
    path = "/films/tide/revisions/r7/sequences/{id}"
    set_peer_behavior(
      "edit",
      each(
        Behavior { path, response: :status(404) },
        Behavior { path, response: :status(503) },
        Behavior { path, body: "<html>" },
        Behavior { path, delay: 10m },
      ),
    )
    run = run_command("tide")
    expect run.exit_code == 1 and run.stdout == ""
    expect run.stderr.contains("cutcheck: can't read sequence {id}: ")
  })
}

test "if the spares can't be numbered, there's no report" {
  with_servers(() => {
    run = run_command("tide --spares 2147483647")
    expect run.exit_code == 1 and run.stdout == ""
    expect run.stderr == "cutcheck: the spares for a clip in reel1 go past the last frame number\n"
  })
}

test "if one of the vendor's lists can't be read, there's no report" {
  with_servers(() => {
    list = each("jobs", "deliveries", "approvals")
    set_peer_behavior("vendor", Behavior { path: "/films/tide/{list}", response: :status(401) })
    run = run_command("tide")
    expect run.exit_code == 1 and run.stdout == ""
    expect run.stderr.contains("cutcheck: can't read the vendor's {list}: ")
    expect not run.stderr.contains("placeholder")
  })
}

test "whatever fails, the report is whole or there's none" {
  with_servers(() => {
    set_peer(each("edit", "vendor"), :flaky(30))
    run = simulate(only: [], () => run_command("tide"))
    expect (run.exit_code, run.stdout) == (0, full_report) or (run.exit_code, run.stdout) == (1, "")
  })
}

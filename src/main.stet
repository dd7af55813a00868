// cutcheck FILM
//
// Compares a film's edit with its effects vendor's work. EDIT_URL and VENDOR_URL say where the two
// servers are, and EDIT_TOKEN and VENDOR_TOKEN are their tokens.
import cli
import error
import io
import tasks
import web
import ./changes
import ./cut { Cut, Name }
import ./editorial
import ./one_reel
import ./report { Comparison, Report }
import ./report_json
import ./review { ShotReview }
import ./timing { Count }
import ./vendor
import ./work { ShotWork }

// It isn't a Name, which would refuse U+FFFD. What the user types wasn't read from JSON, so it's
// looked for just as it is.
type Argument = Text where not it.is_empty(), "can't be empty"

type RevisionId = Argument where it != "latest", "has to be a revision's own id"

// Finds the effects shots that are too short, outdated or no longer needed in a film's edit.
// Set EDIT_URL, EDIT_TOKEN, VENDOR_URL and VENDOR_TOKEN first.
data Options {
  film: Argument,
  revision: Argument = "latest",  // the revision of the edit to check
  since: RevisionId?,             // also show what changed since this revision, and what it costs
  reel: Argument?,                // report only on the shots that this reel uses
  spares: Count = 8,              // the spare frames needed at each end of a shot
  json: Bool,                     // print the report as JSON
}

Options is cli.Cli {
  film as "FILM",
  revision as "--revision ID",
  since as "--since ID",
  reel as "--reel ID",
  spares as "--spares N"
}

// All that a report is made from. There's a baseline only with --since.
data Inputs { cut: Cut, work: Map<Name, ShotWork>, baseline: Baseline? }

// The revision to compare with, reviewed against the same work.
type Baseline { revision: Text, shots: List<ShotReview> }
  claim changes.are_distinct(@shots)

// ## What a report has to say

spec fn was_fetched(film: Str, revision: Str) -> Bool {
  any editorial.fetch_cut(_, name, id) returned _ { name == film and id == revision }
}

spec fn are_from_servers(cut: Cut, work: Map<Name, ShotWork>, film: Str, revision: Str) -> Bool {
  (any editorial.fetch_cut(_, name, id) returned fetched {
    name == film and id == revision and identical(cut, fetched)
  })
    and any vendor.fetch_work(_, name) returned fetched {
      name == film and identical(work, fetched)
    }
}

// Whether it's the whole review of a revision that was fetched, against the work that was.
spec fn is_whole_review(shots: [ShotReview], film: Str, revision: Str, spares: Int) -> Bool {
  any review.of_film(cut, work, used) returned reviewed {
    shots == reviewed and used == spares and are_from_servers(cut, work, film, revision)
  }
}

// Whether it's the whole film's report, on the revision and with the spares that were asked for.
spec fn is_whole_report(found: Report, options: Options) -> Bool {
  found.reel is none
    and is_whole_review(found.shots, options.film, options.revision, options.spares)
    and has_right_heading(found)
    and has_right_changes(found, options)
}

// Whether it gives the revision, reels and spares that its shots were reviewed with.
spec fn has_right_heading(found: Report) -> Bool {
  any review.of_film(cut, _, spares) returned shots {
    found.shots == shots
      and found.revision == cut.revision
      and found.reels == cut.reels
      and found.spares == spares
  }
}

// Whether it has changes just when they were asked for, and they're those between the two
// revisions, with the same spares.
spec fn has_right_changes(found: Report, options: Options) -> Bool {
  found.since?.revision == options.since
    and if found.since is some(comparison) {
      any changes.between(earlier, later, bare) returned changed {
        comparison.changes == changed
          and is_whole_review(earlier, options.film, comparison.revision, options.spares)
          and later == found.shots
          and is_whole_review(bare, options.film, options.revision, 0)
      }
    }
}

// ## Running the command

fn main() -> u8 {
  // Nothing is reported until the whole cut and all of the vendor's lists have been read.
  claim before io.write_stdout(_) {
    editorial.fetch_cut returned _ and vendor.fetch_work returned _
  }

  // With --since, that goes for both revisions.
  claim before io.write_stdout(_) {
    any cli.read<Options>(_) returned options {
      was_fetched(options.film, options.revision)
        and if options.since is some(since) { was_fetched(options.film, since) }
    }
  }

  claim never uses Stdout except [io.write_stdout, cli.read, cli.report]

  options = cli.read<Options>("cutcheck", reject_repeats: true) catch e { return cli.report(e) }
  (edit_api, vendor_api) = connect() catch e { return io.report(2, "cutcheck: {e}") }
  found = make_report(edit_api, vendor_api, options) catch e {
    return io.report(1, "cutcheck: {e}")
  }

  output = if options.json { report_json.encode(found) } else { found.to_text() }
  io.write_stdout(output) catch e { return io.report(1, "cutcheck: the report was lost: {e}") }

  0
}

fn connect() -> (web.Client, web.Client) {
  edit_api = web.from_env(url: "EDIT_URL", bearer: "EDIT_TOKEN")
  vendor_api = web.from_env(url: "VENDOR_URL", bearer: "VENDOR_TOKEN")
  (edit_api, vendor_api)
}

// There's no partial report. A reel that wasn't read could need a shot that looks unneeded, or more
// frames of one that looks ready.
fn make_report(edit_api: web.Client, vendor_api: web.Client, options: Options) -> Report {
  // It's the whole film's report, narrowed if a reel was asked for.
  claim if succeeds and options.reel is none { is_whole_report(result, options) }
  claim if succeeds and options.reel is some(reel) {
    any one_reel.narrow(whole, id) returned narrowed {
      is_whole_report(whole, options) and id == reel and result == narrowed
    }
  }

  // Even in a run that fails, only what was asked for is reviewed.
  claim before review.of_film(cut, work, spares) {
    is_checked = are_from_servers(cut, work, options.film, options.revision)
    is_baseline = options.since is some(since) and are_from_servers(cut, work, options.film, since)
    if spares == options.spares {
      is_checked or is_baseline
    } else {
      is_checked and spares == 0 and options.since is not none
    }
  }

  claim vendor.fetch_work.calls.size <= 1

  inputs = gather_inputs(edit_api, vendor_api, options)
  whole = report_on_whole_film(inputs, options)
  if options.reel is some(reel) { one_reel.narrow(whole, reel) } else { whole }
}

fn gather_inputs(edit_api: web.Client, vendor_api: web.Client, options: Options) -> Inputs {
  since = options.since else {
    (cut, work) = fetch_cut_and_work(edit_api, vendor_api, options.film, options.revision)
    return Inputs { cut, work, baseline: none }
  }

  // The baseline is fetched and reviewed first, so that whatever would fail a run on that revision
  // is reported with its name, even if the one being checked has the same fault.
  (shots, work) = {
    (earlier, fetched) = fetch_cut_and_work(edit_api, vendor_api, options.film, since)
    (review.of_film(earlier, fetched, options.spares), fetched)
  } catch e {
    fail error.other("can't compare with revision {since}: {e}")
  }

  cut = editorial.fetch_cut(edit_api, options.film, options.revision)
  Inputs { cut, work, baseline: Baseline { revision: since, shots } }
}

fn fetch_cut_and_work(
  edit_api: web.Client,
  vendor_api: web.Client,
  film: Str,
  revision: Str,
) -> (Cut, Map<Name, ShotWork>) {
  tasks.all(
    () => editorial.fetch_cut(edit_api, film, revision),
    () => vendor.fetch_work(vendor_api, film),
  )
}

fn report_on_whole_film(take inputs: Inputs, options: Options) -> Report {
  Inputs { cut, work, baseline } = take inputs
  now = Report {
    film: options.film,
    revision: cut.revision,
    reels: cut.reels,
    spares: options.spares,
    shots: review.of_film(cut, work, options.spares),
  }

  was = baseline else return now
  changed = changes.between(was.shots, now.shots, review.of_film(cut, work, 0))
  Report { ..now, since: Comparison { revision: was.revision, changes: changed } }
}

// cutcheck FILM
//
// Compares a film's edit with its effects vendor's work. EDIT_URL and VENDOR_URL say where the two
// servers are, and EDIT_TOKEN and VENDOR_TOKEN are their tokens.
import cli
import error
import io
import tasks
import web
import ./changes
import ./cut { Cut, Name, NonEmptyText }
import ./editorial
import ./one_reel
import ./report { Comparison, Report }
import ./report_json
import ./review { ShotReview }
import ./timing { Count }
import ./vendor
import ./work { ShotWork }

type RevisionId = NonEmptyText where it != "latest", "has to be a revision's own id"

// Finds the effects shots that are too short, outdated or no longer needed in a film's edit.
// Set EDIT_URL, EDIT_TOKEN, VENDOR_URL and VENDOR_TOKEN first.
data Options {
  film: NonEmptyText,
  revision: NonEmptyText = "latest",  // the revision of the edit to check
  since: RevisionId?,  // also show what changed since this revision, and what it costs
  reel: NonEmptyText?,  // report only on the shots that this reel uses
  spares: Count = 8,  // the spare frames needed at each end of a shot
  json: Bool,  // print the report as JSON
}

Options is cli.Cli {
  film as "FILM",
  revision as "--revision ID",
  since as "--since ID",
  reel as "--reel ID",
  spares as "--spares N"
}

fn connect() -> (web.Client, web.Client) {
  edit_api = web.from_env(url: "EDIT_URL", bearer: "EDIT_TOKEN")
  vendor_api = web.from_env(url: "VENDOR_URL", bearer: "VENDOR_TOKEN")
  (edit_api, vendor_api)
}

spec fn was_fetched(film: Str, revision: Str) -> Bool {
  any editorial.fetch_cut(_, name, wanted) returned _ { name == film and wanted == revision }
}

// Whether it's the whole review of a revision that was fetched, against the work that was.
spec fn is_review(shots: [ShotReview], film: Str, revision: Str, spares: Int) -> Bool {
  any review.of_film(cut, work, used) returned reviewed {
    shots == reviewed
      and used == spares
      and any editorial.fetch_cut(_, name, wanted) returned fetched {
        name == film and wanted == revision and identical(cut, fetched)
      }
      and any vendor.fetch_work(_, name) returned fetched {
        name == film and identical(work, fetched)
      }
  }
}

fn requested_report(edit_api: web.Client, vendor_api: web.Client, options: Options) -> Report {
  // It's the whole film's report, narrowed if a reel was asked for, and otherwise left alone.
  claim if succeeds {
    any make_report(_, _, asked) returned whole {
      asked == options
        and if options.reel is some(reel) {
          any one_reel.narrow(from, to) returned narrowed {
            from == whole and to == reel and result == narrowed
          }
        } else {
          result == whole and result.reel is none
        }
    }
  }

  whole = make_report(edit_api, vendor_api, options)
  if options.reel is some(reel) { one_reel.narrow(whole, reel) } else { whole }
}

fn make_report(edit_api: web.Client, vendor_api: web.Client, options: Options) -> Report {
  claim vendor.fetch_work.calls.size <= 1
  claim if succeeds {
    is_review(result.shots, options.film, options.revision, options.spares)
  }

  claim if succeeds {
    any review.of_film(film, _, spares) returned shots {
      result.shots == shots
        and result.revision == film.revision
        and result.reels == film.reels
        and result.spares == spares
    }
  }

  claim if succeeds { result.since?.revision == options.since }

  // The changes are those between the two revisions that were asked for, with the same spares.
  claim if succeeds and result.since is some(comparison) {
    any changes.between(earlier, later, bare) returned changed {
      comparison.changes == changed
        and is_review(earlier, options.film, comparison.revision, options.spares)
        and later == result.shots
        and is_review(bare, options.film, options.revision, 0)
    }
  }

  since = options.since else return check_film(edit_api, vendor_api, options).0

  // This is a whole run on that revision. It comes first, so that whatever would fail such a run is
  // reported with its name, even if the other revision has the same fault.
  (was, work) = check_film(edit_api, vendor_api, Options { ..options, revision: since }) catch e {
    fail error.other("can't compare with revision {since}: {e}")
  }

  film = editorial.fetch_cut(edit_api, options.film, options.revision)
  now = report_on(film, work, options)
  changed = changes.between(was.shots, now.shots, review.of_film(film, work, 0))
  Report { ..now, since: Comparison { revision: since, changes: changed } }
}

// There's no partial report. A reel that wasn't read could need a shot that looks unneeded, or more
// frames of one that looks ready. It returns the vendor's work too, to judge another cut by.
fn check_film(
  edit_api: web.Client,
  vendor_api: web.Client,
  options: Options,
) -> (Report, Map<Name, ShotWork>) {
  // The report is the whole review of the cut and the work that were fetched, with the user's
  // spares.
  claim before review.of_film(film, work, spares) {
    spares == options.spares
      and any editorial.fetch_cut(_, name, wanted) returned fetched {
        name == options.film and wanted == options.revision and identical(film, fetched)
      }
      and any vendor.fetch_work(_, name) returned fetched {
        name == options.film and identical(work, fetched)
      }
  }

  claim if succeeds {
    any review.of_film(film, _, spares) returned shots {
      result.0.shots == shots
        and result.0.revision == film.revision
        and result.0.reels == film.reels
        and result.0.spares == spares
    }
  }

  (film, work) = tasks.all(
    () => editorial.fetch_cut(edit_api, options.film, options.revision),
    () => vendor.fetch_work(vendor_api, options.film),
  )
  (report_on(film, work, options), work)
}

fn report_on(film: Cut, work: Map<Name, ShotWork>, options: Options) -> Report {
  shots = review.of_film(film, work, options.spares)
  Report {
    film: options.film,
    revision: film.revision,
    reels: film.reels,
    spares: options.spares,
    shots,
  }
}

fn main() -> u8 {
  // Nothing is reported until the whole cut and all of the vendor's lists have been read.
  claim before io.write_stdout(_) {
    editorial.fetch_cut returned _ and vendor.fetch_work returned _
  }

  // With --since, that goes for both revisions.
  claim before io.write_stdout(_) {
    any cli.read<Options>(_) returned options {
      was_fetched(options.film, options.revision)
        and if options.since is some(since) { was_fetched(options.film, since) }
    }
  }

  claim never uses Stdout except [io.write_stdout, cli.read, cli.report]

  options = cli.read<Options>("cutcheck", reject_repeats: true) catch e { return cli.report(e) }
  (edit_api, vendor_api) = connect() catch e { return io.report(2, "cutcheck: {e}") }
  found = requested_report(edit_api, vendor_api, options) catch e {
    return io.report(1, "cutcheck: {e}")
  }

  output = if options.json { report_json.encode(found) } else { found.to_text() }
  io.write_stdout(output) catch e { return io.report(1, "cutcheck: the report was lost: {e}") }

  0
}

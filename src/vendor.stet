// The effects vendor's server, which sends its lists a page at a time.
import error
import json { Json }
import web
import ./calls
import ./cut { Name }
import ./work { Approval, Delivery, Job, ShotWork }

// A server may send a few pages that are empty or that overlap. This many in a row means that it's
// stuck, even if its cursors keep changing.
const max_idle_pages = 1000

// It isn't a Name, so damage doesn't fail the run. Half a surrogate pair is sent back as U+FFFD.
type Cursor = Text where not it.is_empty(), "can't be empty"

// `next` is null on the last page. If it's left out, the list may have been cut short.
data Page<T> { items: List<T>, next: Cursor?? }
Page<T: Json> is Json

pub fn fetch_work(api: web.Client, film: Str) -> Map<Name, ShotWork> {
  // Each shot has just the versions and jobs that are in the three lists.
  claim if succeeds {
    any fetch_list<Job>(_, _, _) returned jobs { work.has_jobs(result, jobs) }
  }

  claim if succeeds {
    any fetch_list<Delivery>(_, _, _) returned deliveries {
      any fetch_list<Approval>(_, _, _) returned approvals {
        work.has_deliveries(result, deliveries, approvals)
      }
    }
  }

  // A shot with neither isn't listed, or it would be reported as unneeded.
  claim if succeeds {
    every _, shot in result { shot.versions.size + shot.jobs.size > 0 }
  }

  claim before fetch_list<Delivery>(_, _, _) { fetch_list<Job> returned _ }

  calls.check_path_name(film, "film")

  // The order matters. A job that's delivered during the run is seen as open, as a delivery or as
  // both. In any other order it could be seen as neither, and its frames would be ordered again.
  jobs = fetch_list<Job>(api, film, "jobs")
  deliveries = fetch_list<Delivery>(api, film, "deliveries")
  approvals = fetch_list<Approval>(api, film, "approvals")
  work.by_shot(deliveries, approvals, jobs) catch e {
    fail error.other("can't use the vendor's lists: {e}")
  }
}

// Whether these are just the items of the pages that have been read.
spec fn are_listed<T: Json + Owned + Equal>(items: [T]) -> Bool {
  every item: T {
    items.has(item) == any web.Client.get_json<Page<T>>(_, _) returned page { page.items.has(item) }
  }
}

// Whether the reading also went on until a page said that it was the last.
spec fn is_whole_list<T: Json + Owned + Equal>(items: [T]) -> Bool {
  are_listed(items)
    and any web.Client.get_json<Page<T>>(_, _) returned page { page.next is some(none) }
}

fn fetch_list<T: Json + Owned + Key + Copy>(api: web.Client, film: Str, list: Str) -> List<T> {
  claim if succeeds { is_whole_list(result) }

  fetch_pages<T>(api, film, list) catch e {
    fail error.other("can't read the vendor's {list}: {e}")
  }
}

fn fetch_pages<T: Json + Owned + Key + Copy>(api: web.Client, film: Str, list: Str) -> List<T> {
  claim if succeeds { is_whole_list(result) }

  var items = Set<T>(), followed = Set<Cursor>(), idle_pages = 0
  var page = calls.get_json<Page<T>>(api, "/films/{film}/{list}")
  loop {
    invariant every item: T {
      (items.has(item) or page.items.has(item))
        == any web.Client.get_json<Page<T>>(_, _) returned each { each.items.has(item) }
    }

    Page { items: more, next } = take page
    known = items.size
    items.extend(more)
    link = next else fail error.other("a page doesn't say whether it's the last")
    cursor = link else return items.into_list()
    if not followed.add(cursor) { fail error.other("the pages go round in a circle") }
    idle_pages = if items.size > known { 0 } else { idle_pages + 1 }
    if idle_pages == max_idle_pages {
      fail error.other("{max_idle_pages} pages in a row had nothing new")
    }

    page = calls.get_json<Page<T>>(api, "/films/{film}/{list}?cursor={cursor}")
  }
}

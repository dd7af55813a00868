// The effects vendor's server, which sends its lists a page at a time.
import error
import json { Json }
import web
import ./cut { Name }
import ./work { Approval, Delivery, Job, ShotWork }

// `next` is null on the last page. If it's left out, the list may have been cut short.
data Page<T> { items: List<T>, next: Name?? }
Page<T: Json> is Json

pub fn fetch_work(api: web.Client, film: Str) -> Map<Name, ShotWork> {
  // The order matters. A job that's delivered during the run is seen as open, as a delivery or as
  // both. In any other order it could be seen as neither, and its frames would be ordered again.
  jobs = fetch_list<Job>(api, film, "jobs")
  deliveries = fetch_list<Delivery>(api, film, "deliveries")
  approvals = fetch_list<Approval>(api, film, "approvals")
  work.by_shot(deliveries, approvals, jobs) catch e {
    fail error.other("can't use the vendor's lists: {e}")
  }
}

fn fetch_list<T: Json + Owned>(api: web.Client, film: Str, list: Str) -> List<T> {
  fetch_pages<T>(api, film, list) catch e {
    fail error.other("can't read the vendor's {list}: {e}")
  }
}

fn fetch_pages<T: Json + Owned>(api: web.Client, film: Str, list: Str) -> List<T> {
  var items = List<T>(), followed = Set<Name>()
  var page = api.get_json<Page<T>>("/films/{film}/{list}")
  loop {
    Page { items: more, next } = take page
    items.append(more)
    link = next else fail error.other("a page doesn't say whether it's the last")
    cursor = link else return items
    if not followed.add(cursor) { fail error.other("the pages go round in a circle") }
    page = api.get_json<Page<T>>("/films/{film}/{list}?cursor={cursor}")
  }
}

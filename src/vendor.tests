fn page(items: Str, next: Str = "null") -> web.SendResult {
  web.reply(200, `{"items":[` + items + `],"next":` + next + "}")
}

const delivery = `{"shot":"S","version":1,"plate":"A","frames":[{"first":1001,"last":1040}]}`
const approval = `{"id":1,"shot":"S","version":1,"decision":"approved"}`
const rejection = `{"id":2,"shot":"S","version":1,"decision":"rejected"}`

fn fetch_from(edit http: web.FakeHttp) -> Map<Name, ShotWork> {
  api = web.Client { site: web.site("https://vendor.example") }
  with Http = edit http { fetch_work(api, "tide") }
}

// The message that the user gets when the server gives these replies.
fn refusal(replies: List<web.SendResult>) -> Text {
  var http = web.FakeHttp { replies }
  _ = fetch_from(edit http) catch e { return e.operator_message() }
  "no failure"
}

test "every page is read, even after an empty one, and the jobs come first" {
  var http = web.FakeHttp {
    replies: [
      page(""),
      page("", `"a&b=c"`),
      page(delivery),
      page(approval, `"2"`),
      page(rejection),
    ],
  }

  expect fetch_from(edit http)["S"].versions.map(version => version.standing) == [:rejected]
  expect http.sent.map(request => request.url.trim_prefix("https://vendor.example/films/tide/"))
    == ["jobs", "deliveries", "deliveries?cursor=a%26b%3Dc", "approvals", "approvals?cursor=2"]
}

test "a cursor isn't a name, so it may have U+FFFD" {
  expect refusal([page("", `"\ufffd"`), page(""), page(""), page("")]) == "no failure"
}

test "half a surrogate pair in a cursor goes into the query as U+FFFD" {
  var http = web.FakeHttp { replies: [page(""), page("", `"c\udce9"`), page(delivery), page("")] }
  expect fetch_from(edit http)["S"].versions.size == 1
  expect http.sent[2].url.ends_with("/deliveries?cursor=c%EF%BF%BD")
}

test "pages that never end are refused" {
  expect refusal([page("", `"a"`), page("", `"b"`), page("", `"a"`)])
    == "can't read the vendor's jobs: the pages go round in a circle"
}

test "a server that starts again at each page, with a new cursor every time, is refused" {
  pages = List.filled_by(3000, number => page(delivery, "\"c{number}\""))
  expect refusal([page("")] + pages)
    == "can't read the vendor's deliveries: 1000 pages in a row had nothing new"
}

type Rota = List<List<u8>> where 1 <= it.size <= 5

// The server goes through these pages again and again, and never says that one is the last.
test "whatever an endless list repeats, the reading stops soon after its last new item" (
  rota: Rota,
) {
  var http = web.FakeHttp {
    replies: List.filled_by(1100, number => {
      items = rota[number % rota.size].map(item => "{item}").join(",")
      page(items, "\"c{number}\"")
    }),
  }

  api = web.Client { site: web.site("https://vendor.example") }
  with Http = edit http { expect fetch_pages<Int>(api, "tide", "jobs") fails _ }
  expect http.sent.size <= rota.size + 1000
}

test "a list may have any number of pages with nothing new, if there are under 1,000 in a row" {
  var http = web.FakeHttp {
    replies: List.filled_by(3000, number => page("{number / 1000}", "\"c{number}\"")) + [page("")],
  }

  api = web.Client { site: web.site("https://vendor.example") }
  with Http = edit http { expect fetch_pages<Int>(api, "tide", "jobs") == [0, 1, 2] }
}

test "a list that may be incomplete is refused, since the rest could have a rejection" {
  broken = each(
    web.reply(404),
    web.reply(200, `{"items":[]}`),
    web.reply(200, `{"next":null}`),
    page("", `""`),
    page(rejection.replace("rejected", "withdrawn")),
  )
  expect refusal([page(""), page(delivery), page(approval, `"2"`), broken])
    .starts_with("can't read the vendor's approvals: ")
}

test "lists that contradict themselves are refused" {
  expect refusal([
    page(""),
    page(delivery, `"2"`),
    page(delivery.replace("1040", "1050")),
    page(""),
  ]) == "can't use the vendor's lists: version 1 of S is listed twice, with different details"

  job = `{"id":"j1","shot":"S","plate":"A","frames":[{"first":1,"last":9}],"state":"active"}`
  expect refusal([page(job, `"2"`), page(job.replace(`"S"`, `"T"`)), page(""), page("")])
    == "can't use the vendor's lists: job j1 is listed twice, with different details"
}

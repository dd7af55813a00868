import web { Http }
import ./canned { fetch_from, refusal }

with Http = web.FakeHttp {}

fn page(items: Str, next: Str = "null") -> web.SendResult {
  web.reply(200, `{"items":[` + items + `],"next":` + next + "}")
}

const delivery = `{"shot":"S","version":1,"plate":"A","frames":[{"first":1001,"last":1040}]}`
const approval = `{"id":1,"shot":"S","version":1,"decision":"approved"}`
const rejection = `{"id":2,"shot":"S","version":1,"decision":"rejected"}`

fn all_work(api: web.Client) -> Map<Name, ShotWork> { fetch_work(api, "tide") }
fn paged_numbers(api: web.Client) -> List<Int> { fetch_pages<Int>(api, "tide", "jobs") }

test "every page is read, even after an empty one, and the jobs come first" {
  replies: List<web.SendResult> = [
    page(""),
    page("", `"a&b=c"`),
    page(delivery),
    page(approval, `"2"`),
    page(rejection),
  ]

  expect fetch_from(replies, all_work)["S"].versions.map(version => version.standing) == [:rejected]
  expect Http.sent.map(request => request.url.trim_prefix("https://server.example/films/tide/"))
    == ["jobs", "deliveries", "deliveries?cursor=a%26b%3Dc", "approvals", "approvals?cursor=2"]
}

test "a cursor isn't a name, so it may have U+FFFD" {
  expect refusal([page("", `"\ufffd"`), page(""), page(""), page("")], all_work) == "no failure"
}

test "half a surrogate pair in a cursor goes into the query as U+FFFD" {
  replies: List<web.SendResult> = [page(""), page("", `"c\udce9"`), page(delivery), page("")]
  expect fetch_from(replies, all_work)["S"].versions.size == 1
  expect Http.sent[2].url.ends_with("/deliveries?cursor=c%EF%BF%BD")
}

test "pages that never end are refused" {
  expect refusal([page("", `"a"`), page("", `"b"`), page("", `"a"`)], all_work)
    == "can't read the vendor's jobs: the pages go round in a circle"
}

test "a server that starts again at each page, with a new cursor every time, is refused" {
  pages = List.filled_by(3000, number => page(delivery, "\"c{number}\""))
  expect refusal([page("")] + pages, all_work)
    == "can't read the vendor's deliveries: 1000 pages in a row had nothing new"
}

type Rota = List<List<u8>> where 1 <= it.size <= 5

// The server goes through these pages again and again, and never says that one is the last.
test "whatever an endless list repeats, the reading stops soon after its last new item" (
  rota: Rota,
) {
  replies = List.filled_by(1100, number => {
    items = rota[number % rota.size].map(item => "{item}").join(",")
    page(items, "\"c{number}\"")
  })

  expect fetch_from(replies, paged_numbers) fails _
  expect Http.sent.size <= rota.size + 1000
}

test "a list may have any number of pages with nothing new, if there are under 1,000 in a row" {
  replies = List.filled_by(3000, number => page("{number / 1000}", "\"c{number}\"")) + [page("")]
  expect fetch_from(replies, paged_numbers) == [0, 1, 2]
}

test "a list that may be incomplete is refused, since the rest could have a rejection" {
  broken = each(
    web.reply(404),
    web.reply(200, `{"items":[]}`),
    web.reply(200, `{"next":null}`),
    page("", `""`),
    page(rejection.replace("rejected", "withdrawn")),
  )
  expect refusal([page(""), page(delivery), page(approval, `"2"`), broken], all_work)
    .starts_with("can't read the vendor's approvals: ")
}

test "lists that contradict themselves are refused" {
  expect refusal(
    [page(""), page(delivery, `"2"`), page(delivery.replace("1040", "1050")), page("")],
    all_work,
  ) == "can't use the vendor's lists: version 1 of S is listed twice, with different details"

  job = `{"id":"j1","shot":"S","plate":"A","frames":[{"first":1,"last":9}],"state":"active"}`
  expect refusal([page(job, `"2"`), page(job.replace(`"S"`, `"T"`)), page(""), page("")], all_work)
    == "can't use the vendor's lists: job j1 is listed twice, with different details"
}

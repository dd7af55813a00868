// Helpers for testing the calls to one server, which gives canned replies in order. A file that
// uses them needs this `with` line too.
import error
import web { Http }

with Http = web.FakeHttp {}

// Afterward, `Http.sent` has the requests that `fetch` made.
pub fn fetch_from<T: Owned>(
  replies: List<web.SendResult>,
  fetch: fn(web.Client) -> T fails error.Error,
) -> T {
  Http.replies = replies
  Http.sent = []
  fetch(web.Client { site: web.site("https://server.example") })
}

// The message that the user gets when the server gives these replies.
pub fn refusal<T: Owned>(
  replies: List<web.SendResult>,
  fetch: fn(web.Client) -> T fails error.Error,
) -> Text {
  _ = fetch_from(replies, fetch) catch e { return e.operator_message() }
  "no failure"
}

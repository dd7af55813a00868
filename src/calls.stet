// What the calls to both servers have in common: which names can be sent, and how a call is tried.
import error
import json { Json }
import tasks
import web { Http }

// The client won't put a name such as `..` in a path, since it would point somewhere else. Its own
// message for that is meant for a programmer.
pub fn check_path_name(name: Str, kind: Literal) {
  // `object_path` refuses the same dots and NULs as the client, however they're escaped. It also
  // refuses a key with an empty part, such as a//b, which is a good name, so it's asked part by
  // part.
  if name.split('/').any(part => part != "" and web.object_path("/", part) is none) {
    fail error.other("the name {name} can't be used for a {kind}")
  }
}

const time_per_try = 30s

// Every call only reads, so any of them can be tried again. A budget would let some calls use up
// the tries of others.
const retry = web.Retry {
  max_attempts: 4,
  statuses: [429, 500, 502, 503, 504],
  first_delay: 500ms,
  budget: false,
}

// The most that one call waits in all, when Retry-After asks it to. The client has this limit too,
// for the waits that it sees, since it allows `time_per_try` and 2 s more for each try.
const max_total_wait = 128s

// Makes a call, with the tries and limits above. A 429 that asks for a wait doesn't use up a try.
pub fn get_json<T: Json + Owned>(api: web.Client, path: Url) -> T {
  patient = web.Client { ..api, timeout: time_per_try, retry }
  with Http = Waiting {} { patient.get_json<T>(path) }
}

// Stands below the client for one call, so that the client never sees a 429 that's waited out.
type Waiting { total: Duration = 0s }

Waiting is Http {
  fn send(edit self, url: Url, via: web.Route, request: web.Request) -> Http.send {
    loop {
      sent = Http.send(url, via, request)
      :ok(:response(response)) = sent else return sent
      wait = Duration.from_seconds(response.retry_after_s())
      if response.ok() or wait == 0s { return sent }

      // The client does the waiting after any other status, but that counts toward the limit too.
      @total += wait
      if @total > max_total_wait { return :ok(:response(not_to_retry(response))) }
      if response.status != 429 or tasks.sleep(wait) is not :woke { return sent }
    }
  }

  forward send_listed,
    send_public,
    count_try,
    new_call,
    read,
    write,
    finish,
    close,
    socket_headers,
    accept_socket,
    run_socket,
    receive,
    send_message,
    unsent_bytes,
    wait_until_sent,
    close_socket,
    wait_to_retry
}

// The client would try again after this status, unless the response has this header. The other
// headers aren't needed, since the call is about to fail.
fn not_to_retry(response: web.Response) -> web.Response {
  web.Response { ..response, headers: web.Headers.of([("x-should-retry", "false")]) }
}

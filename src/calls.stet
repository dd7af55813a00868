// What the calls to both servers have in common.
import error
import json { Json }
import tasks
import web { Http }

// The client won't put a name such as `..` in a path, since it would point somewhere else. Its own
// message for that is meant for a programmer.
pub fn check_path_name(name: Str, kind: Literal) {
  if name.split('/').any(part => part != "" and web.object_path("/", part) is none) {
    fail error.other("the name {name} can't be used for a {kind}")
  }
}

// The client has this limit too, for the waits that it sees.
const max_total_wait = 128s

// Like the client's own `get_json`, but a 429 that asks for a wait doesn't use up a try.
pub fn get_json<T: Json + Owned>(api: web.Client, path: Url) -> T {
  with Http = Waiting {} { api.get_json<T>(path) }
}

// Stands below the client for one call, so that the client never sees a 429 that's waited out.
type Waiting { total: Duration = 0s }

Waiting is Http {
  fn send(edit self, url: Url, via: web.Route, request: web.Request) -> Http.send {
    loop {
      sent = Http.send(url, via, request)
      :ok(:response(response)) = sent else return sent
      wait = Duration.from_seconds(response.retry_after_s())
      if response.ok() or wait == 0s { return sent }

      // The client does the waiting after any other status, but that counts toward the limit too.
      @total += wait
      if @total > max_total_wait { return :ok(:response(not_to_retry(response))) }
      if response.status != 429 or tasks.sleep(wait) is not :woke { return sent }
    }
  }

  forward send_listed,
    send_public,
    count_try,
    new_call,
    read,
    write,
    finish,
    close,
    socket_headers,
    accept_socket,
    run_socket,
    receive,
    send_message,
    unsent_bytes,
    wait_until_sent,
    close_socket,
    wait_to_retry
}

fn not_to_retry(response: web.Response) -> web.Response {
  web.Response { ..response, headers: web.Headers.of([("x-should-retry", "false")]) }
}

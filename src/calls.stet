// What the calls to both servers have in common.
import error
import web

// The client won't put a name such as `..` in a path, since it would point somewhere else. Its own
// message for that is meant for a programmer.
pub fn check_path_name(name: Str, kind: Literal) {
  if name.split('/').any(part => part != "" and web.object_path("/", part) is none) {
    fail error.other("the name {name} can't be used for a {kind}")
  }
}

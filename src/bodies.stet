// Keeps a withdrawal from ignoring its body. Whoever sends an amount means to keep the rest, and a
// withdrawal can't be undone.
import error
import json { Json }
import server/http

// A handler that takes one of these runs only if the request has no body, or has `{}`.
pub data NoFields {}

data EmptyObject is Json {}

pub NoFields is http.Input {
  source = :body

  fn read(request: http.Request, _name: Str) -> NoFields {
    body = request.any_sent().body()
    if not body.is_empty() {
      _ = json.decode_strict<EmptyObject>(body) catch _ {
        fail error.bad_request("a withdrawal gives up the whole open part, and takes no fields")
      }
    }

    NoFields {}
  }
}

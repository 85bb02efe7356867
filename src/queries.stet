// Keeps a write from ignoring its query string.
import error
import url
import server/http

// A handler that takes one of these runs only if the request has no query parameter.
pub data NoQuery {}

pub NoQuery is http.Input {
  source = :query

  fn read(request: http.Request, _name: Str) -> NoQuery {
    (_, query) = request.target().cut('?')
    if not url.parse_query(query else "").is_empty() {
      fail error.bad_request("a write takes no query parameters")
    }

    NoQuery {}
  }
}

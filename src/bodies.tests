// A write that ignores part of its body does something other than what its caller meant.
import server/scenarios { fill_in_path, served_routes, stored_rows }
import ./scenes { new_cast, sign_up, with_server }
import ./writes { bodies_for, open_each_stage }

fn with_unread_field(body: Str) -> Text {
  if body == `{}` { `{"unread":5}` } else { `{"unread":5,` + body[1..] }
}

// This finds the routes by itself. It leaves out the three for signing in and out, whose bodies are
// the library's to read, and which change no order, dispute or role.
test "every write refuses a field that it doesn't read, and changes nothing" with scenarios {
  with_server(() => {
    cast = new_cast()
    ids = open_each_stage(cast) + [sign_up("cy").id, "not_received"]
    bodies = bodies_for(cast).map(body => with_unread_field(body))

    before = stored_rows()
    for (method, pattern) in served_routes() {
      if method == "GET" or pattern is "/join" | "/login" | "/logout" { continue }
      var was_read = false
      for path in fill_in_path(pattern, ids) {
        for caller in [cast.customer, cast.merchant, cast.admin] {
          for body in bodies {
            status = caller.call(method, path, body).status()
            expect status is 400 | 403 | 404
            if status == 400 { was_read = true }
          }
        }
      }

      expect was_read
    }

    expect stored_rows() == before
  })
}

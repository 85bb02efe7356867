// A write that ignores part of its body does something other than what its caller meant.
import server/scenarios { fill_in_path, served_routes, stored_rows }
import ./scenes { id_of, new_cast, sign_up, with_server }

// Between them, these suit every route that moves money, once the first field is taken out.
const bodies: List<Text> = [
  `{"unread":5}`,
  `{"unread":5,"amount":1}`,
  `{"unread":5,"reference":"more","amount":1}`,
  `{"unread":5,"complaint":"not_received","amount":1,"statement":"Help"}`,
  `{"unread":5,"statement":"See the evidence"}`,
  `{"unread":5,"won":100,"lost":0,"reason":"Yes"}`,
]

// This finds the routes by itself. It leaves out the three for signing in and out, whose bodies are
// the library's to read, and which change no order, dispute or role.
test "every write refuses a field that it doesn't read, and changes nothing" with scenarios {
  with_server(() => {
    cast = new_cast()
    cases = [cast.dispute(100), cast.dispute(100), cast.referred_dispute(100)]
    expect cast.contest(cases[1], []).status() == 200
    ids = cases.map(case => id_of(case)) + [copy cast.order, sign_up("cy").id, "not_received"]

    before = stored_rows()
    for (method, pattern) in served_routes() {
      if method == "GET" or pattern is "/join" | "/login" | "/logout" { continue }
      var was_read = false
      for path in fill_in_path(pattern, ids) {
        for caller in [cast.customer, cast.merchant, cast.admin] {
          for body in bodies {
            status = caller.call(method, path, body).status()
            expect status is 400 | 403 | 404
            if status == 400 { was_read = true }
          }
        }
      }

      expect was_read
    }

    expect stored_rows() == before
  })
}

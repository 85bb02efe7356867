// What a caller's writes make the server keep. It keeps each keyed write's reply for a day.
import server/scenarios { served_routes, stored_rows }
import ./evidence { Evidence }
import ./samples { sound }
import ./scenes { Cast, new_cast, path_of, with_server }
import ./writes { bodies_for }

type Turn = merchants | customers | arbitrators

// Opens a dispute in which everything that has been said is long, and returns its path.
fn long_case(cast: Cast, turn: Turn) -> Text {
  wordy = Evidence { ..sound(:correspondence), description: "x".repeat(1_000) }
  filing = scenes.filing(100).replace("Help", "x".repeat(5_000))
  case = path_of(cast.customer.post("/orders/{cast.order}/disputes", filing))
  if turn != :merchants {
    expect cast.contest(case, List.filled(5, wordy)).status() == 200
  }

  if turn == :arbitrators {
    expect cast.rebut(case, List.filled(5, wordy)).status() == 200
  }

  case
}

fn stored_bytes() -> Int { stored_rows().sum(row => row.key.size + row.value.size) }

// A case has only a few stages, but a write that leaves it in the same one can be sent again and
// again. This finds the routes by itself, and fails for one that none of the bodies suits.
test "a write that leaves a case at its stage stores little, however long the case is"
    with scenarios {
  with_server(() => {
    cast = new_cast()
    callers = [cast.customer, cast.merchant, cast.appoint_arbitrator("cy").client]
    var keys_used = 0
    for (method, pattern) in served_routes() {
      if method == "GET" { continue }
      action = pattern.strip_prefix("/disputes/:id") else continue
      var was_accepted = false
      for turn in Turn.all {
        var case = long_case(cast, turn)
        stage = cast.admin.get(case).text_at("stage")
        for caller in callers {
          for body in bodies_for(cast) {
            before = stored_bytes()
            keys_used += 1
            keyed = caller.with_header("idempotency-key", "key-{keys_used}")
            if keyed.call(method, "{case}{action}", body).status() >= 400 { continue }

            was_accepted = true
            if cast.admin.get(case).text_at("stage") == stage {
              expect stored_bytes() - before <= 2_000
            } else {
              case = long_case(cast, turn)
            }
          }
        }
      }

      expect was_accepted
    }
  })
}

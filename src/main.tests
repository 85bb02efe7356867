// Tests of the whole server. These find each route by themselves. If one can't make a request work,
// send that route one in `set_up_customer`.
import json
import server/access_test { Customer }
import server/request_search
import server/scenarios
import ./policy { Combination, Policy }
import ./samples { misaddressed, sound }
import ./scenes { log_in, new_cast, send_ruling, with_server }

// What's kept apart here is a customer and their merchant, from everyone but the processor's staff.
fn set_up_customer(name: Str) -> Customer {
  cast = new_cast(name)
  spare = log_in(name).client
  pair = Combination { name: "pair", kinds: [:invoice, :usage_log] }
  policy = json.encode(Policy { merchant: [pair], customer: [pair] })
  expect cast.admin.put("/policies/billed_twice", policy).status() == 200

  // This leaves a dispute at each stage.
  (untouched, contested, referred) = (cast.dispute(100), cast.dispute(100), cast.dispute(100))
  expect cast.concede(untouched, 10).status() == 200
  expect cast.contest(contested, [sound(:signed_receipt)]).status() == 200
  expect cast.contest(referred, [sound(:shipment)]).status() == 200
  expect cast.rebut(referred, [misaddressed(:carrier_statement)]).status() == 200
  arbitrator = cast.appoint_arbitrator("{name}-arbitrator").client
  expect send_ruling(arbitrator, cast.referred_dispute(100), 60, 40).status() == 200

  Customer {
    people: [cast.customer, cast.merchant],
    staff: [cast.admin, arbitrator],
    staff_only: [
      "POST /orders",
      "POST /orders/:id/refunds",
      "PUT /policies/:complaint",
      "/members/*",
      "/docket",
      "/disputes/:id/ruling",
    ],
    leavers: [(spare, spare.new_request("POST", "/logout", ""))],
  }
}

test "each route keeps customers apart" with scenarios {
  set_time_limit(5m)
  access_test.run(with_server, set_up_customer)
}

// This sends thousands of generated requests, and fails if one breaks a rule in state.stet, causes
// a panic or gets a 500.
test "no sequence of requests breaks a rule" (seed: request_search.Seed) with scenarios {
  request_search.run(with_server, seed, set_up_customer)
}

// What the tests that try every write have in common: bodies.tests, cost.tests and queries.tests.
import json
import ./order { Addresses, Purchase }
import ./policy { Policy }
import ./samples
import ./scenes { Cast, argument, filing, id_of }

// Between them, these suit every write to an order, a dispute or a policy. Add one for a new route.
pub fn bodies_for(cast: Cast) -> List<Text> {
  [
    `{}`,
    `{"amount":1}`,
    `{"reference":"more","amount":1}`,
    `{"won":100,"lost":0,"reason":"Yes"}`,
    filing(1),
    argument([]),
    json.encode(Purchase { ..cast.purchase, reference: "more" }),
    json.encode(Addresses { billing_address: samples.office() }),
    json.encode(Policy.undefined()),
  ]
}

// Opens a dispute of 100 at each open stage. Returns their ids and their order's, to fill in a
// route's path.
pub fn open_each_stage(cast: Cast) -> List<Text> {
  cases = [cast.dispute(100), cast.dispute(100), cast.referred_dispute(100)]
  expect cast.contest(cases[1], []).status() == 200
  cases.map(case => id_of(case)) + [copy cast.order]
}

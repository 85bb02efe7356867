import ../address { Address }
import ../samples

fn correct(edit state: State, billing_address: Address = samples.office()) {
  addresses = Addresses { billing_address }
  expect state.orders.update("order", order => order.correct(addresses, opened_at()))
}

test "only an impartial administrator corrects an order" {
  rule = "only an impartial administrator corrects an order"
  expect broken_rule(with_order(), "boss", :admin, state => correct(edit state)) == ""
  expect broken_rule(with_order(), "cy", :arbitrator, state => correct(edit state)) == rule
  expect broken_rule(with_order(), each("ann", "shop"), :admin, state => correct(edit state))
    == rule
}

test "an order lists just the addresses that it has had" {
  rule = "an order lists just the addresses that it has had"
  moved = Purchase { ..samples.purchase(), shipping_address: samples.home() }
  expect broken_rule(with_order(), "boss", :admin, state => put_order(edit state, moved)) == rule
  expect broken_rule(with_order(), "boss", :admin, state => correct(edit state), opened_at() + 1ms)
    == rule

  // These list an address that was never saved.
  expect broken_rule(each(State {}, with_order()), "boss", :admin, state => {
    put_order(edit state, moved)
    correct(edit state)
  }) == rule

  // These drop an earlier correction, with and without making another.
  var corrected = with_order()
  correct(edit corrected)
  current = corrected.orders.get("order")?.purchase else panic("the test saved one")
  corrects_again = each(false, true)
  expect broken_rule(corrected, "boss", :admin, state => {
    put_order(edit state, current)
    if corrects_again { correct(edit state, samples.home()) }
  }) == rule
}

// Each of these differs from the sample order's addresses, even if only by a letter's case.
fn other_addresses() -> List<Addresses> {
  (home, office) = (samples.home(), samples.office())
  [
    Addresses {
      billing_address: Address { ..home, city: "SPRINGFIELD" },
      shipping_address: office,
    },
    Addresses {
      billing_address: home,
      shipping_address: Address { ..office, street: "9 Oak Ave" },
    },
    Addresses { billing_address: home },
  ]
}

test "an outdated address never decides a case" {
  (merchants, customers) = each((Offer.sound, Offer.absent), (Offer.absent, Offer.sound))
  (id, addresses) = (each("order", "original"), each(other_addresses()))
  var state = with_duplicate()
  force(edit state, case => case.add_contest(merchants.submission(:signed_receipt)))
  expect state.orders.update(id, order => order.correct(addresses, opened_at()))

  expect broken_rule(state, "ann", :member, draft => {
    force(edit draft, case => case.add_rebuttal(customers.submission(:carrier_statement)))
  }) == "an outdated address never decides a case"
}

test "a case's next step saves its corrected addresses" {
  rule = "a case's next step saves its corrected addresses"
  (id, addresses) = (each("order", "original"), each(other_addresses()))
  var state = with_duplicate()
  expect state.orders.update(id, order => order.correct(addresses, opened_at()))
  expect broken_rule(state, "shop", :member, concede) == rule

  // This saves addresses that are right for `state`, but that the other's orders never had.
  caught_up = state.up_to_date(samples.duplicate())
  for (before, broken) in [(state, ""), (with_duplicate(), rule)] {
    expect broken_rule(before, "shop", :member, draft => {
      draft.disputes.put("dispute", caught_up)
      concede(edit draft)
    }) == broken
  }
}

// These tests break each rule in `State.rules` on purpose. The routes never do, so nothing else
// would notice if a rule were weakened or removed.
import ./samples

// Returns the name of the rule that this edit breaks, or "" if it's allowed.
fn broken_rule(before: State, user_id: Str, role: Role, make_edit: fn(edit State)) -> Text {
  var after = copy before, tx = saved_state.fake_tx(user_id, samples.placed_at(), role.rank)
  make_edit(edit after)
  saved_state.run_rules(before, after, edit tx)
  if tx.broken_rule is some(rule) { "{rule.text()}" } else { "" }
}

fn put_order(edit state: State, take purchase: Purchase = samples.purchase()) {
  state.orders.put("order", Order(purchase))
}

fn with_order() -> State {
  var state = State {}
  put_order(edit state)
  state
}

test "only an impartial administrator records an order" {
  rule = "only an impartial administrator records money"
  expect broken_rule(State {}, "boss", :admin, state => put_order(edit state)) == ""
  expect broken_rule(State {}, "bo", :member, state => put_order(edit state)) == rule
  expect broken_rule(State {}, each("ann", "shop"), :admin, state => put_order(edit state)) == rule
}

test "an order's facts never change" {
  rule = "an order's facts never change"
  moved = Purchase { ..samples.purchase(), shipping_address: samples.home() }
  expect broken_rule(with_order(), "boss", :admin, state => put_order(edit state, moved)) == rule
  expect broken_rule(with_order(), "boss", :admin, state => state.orders.remove("order")) == rule
}

fn put_refund(edit state: State) {
  refund = Refund { reference: "refund", amount: 100, at: samples.placed_at() }
  expect state.orders.update("order", order => order.add_refund(refund))
}

test "only an impartial administrator records a refund" {
  rule = "only an impartial administrator records money"
  expect broken_rule(with_order(), "boss", :admin, put_refund) == ""
  expect broken_rule(with_order(), "bo", :member, put_refund) == rule
  expect broken_rule(with_order(), "shop", :admin, put_refund) == rule
}

test "a refund is never taken back" {
  var refunded = with_order()
  put_refund(edit refunded)
  expect broken_rule(refunded, "boss", :admin, state => put_order(edit state))
    == "a refund is never taken back"
}

fn put_dispute(edit state: State, take dispute: Dispute = samples.dispute()) {
  expect state.orders.update("order", order => order.add_disputed(dispute.parts.disputed))
  state.disputes.put("dispute", dispute)
}

fn with_dispute() -> State {
  var state = with_order()
  put_dispute(edit state)
  state
}

test "only an order's customer disputes it" {
  rule = "only an order's customer disputes it"
  expect broken_rule(with_order(), "ann", :member, state => put_dispute(edit state)) == ""
  expect broken_rule(with_order(), "boss", :admin, state => put_dispute(edit state)) == rule
  forged = samples.dispute(100, samples.purchase(customer: "bo"))
  expect broken_rule(with_order(), "bo", :member, state => put_dispute(edit state, forged)) == rule
}

test "an order's disputed total is the sum of its disputes" {
  second = samples.dispute()
  expect broken_rule(with_dispute(), "ann", :member, state => state.disputes.put("second", second))
    == "an order's disputed total is the sum of its disputes"
}

test "a dispute's terms never change" {
  moved = samples.dispute(6_000, Purchase { ..samples.purchase(), shipping_address: none })
  expect broken_rule(with_dispute(), "shop", :member, state => state.disputes.put("dispute", moved))
    == "a dispute's terms never change"
}

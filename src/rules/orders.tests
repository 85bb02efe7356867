import ../samples

test "an order's facts never change, but for its addresses" {
  rule = "an order's facts never change, but for its addresses"
  purchase = samples.purchase()
  changed = each(
    Purchase { ..purchase, reference: "txn-2" },
    Purchase { ..purchase, customer: "bo" },
    Purchase { ..purchase, merchant: "stall" },
    Purchase { ..purchase, amount: 1 },
    Purchase { ..purchase, currency: "EUR" },
    Purchase { ..purchase, placed_at: purchase.placed_at + 1ms },
  )

  expect broken_rule(with_order(), "boss", :admin, state => put_order(edit state, changed)) == rule
  expect broken_rule(with_order(), "boss", :admin, state => state.orders.remove("order")) == rule
}

test "only an impartial administrator records an order" {
  rule = "only an impartial administrator records money"
  expect broken_rule(State {}, "boss", :admin, state => put_order(edit state)) == ""
  expect broken_rule(State {}, "bo", :member, state => put_order(edit state)) == rule
  expect broken_rule(State {}, each("ann", "shop"), :admin, state => put_order(edit state)) == rule
}

test "only an impartial administrator records a refund" {
  rule = "only an impartial administrator records money"
  expect broken_rule(with_order(), "boss", :admin, put_refund) == ""
  expect broken_rule(with_order(), "bo", :member, put_refund) == rule
  expect broken_rule(with_order(), "shop", :admin, put_refund) == rule
}

test "only an impartial administrator refunds a dispute's money" {
  amount = each(100, 6_000)
  expect broken_rule(with_dispute(), "boss", :admin, state => refund(edit state, amount)) == ""
  expect broken_rule(
    with_dispute(),
    each("ann", "shop"),
    :admin,
    state => refund(edit state, amount),
  ) == "only an impartial administrator records money"
}

test "a refund is never taken back or changed" {
  rule = "a refund is never taken back or changed"
  var refunded = with_order()
  put_refund(edit refunded)
  expect broken_rule(refunded, "boss", :admin, state => put_order(edit state)) == rule
  expect broken_rule(refunded, "boss", :admin, state => {
    put_order(edit state)
    expect state.orders.update("order", order => order.add_refund(refund_of(100, none)))
  }) == rule
}

test "an order's date fits RFC 3339" {
  dated = Purchase { ..samples.purchase(), placed_at: each(unwritable_times()) }
  expect broken_rule(State {}, "boss", :admin, state => put_order(edit state, dated))
    == "an order's date fits RFC 3339"
}

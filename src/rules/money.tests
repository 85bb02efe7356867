import ../order { with_phantom_refund }
import ../samples

test "an order's disputed total is the sum of its disputes" {
  second = samples.dispute()
  expect broken_rule(with_dispute(), "ann", :member, state => state.disputes.put("second", second))
    == "an order's disputed total is the sum of its disputes"
}

test "an order's lost total is the sum of its disputes' losses" {
  rule = broken_rule(with_dispute(), "shop", :member, state => {
    expect state.orders.update("order", order => order.add_lost(1))
  })

  expect rule == "an order's lost total is the sum of its disputes' losses"
}

test "an order counts a dispute's refunded money once" {
  rule = "an order counts a dispute's refunded money once"
  expect broken_rule(with_dispute(), "boss", :admin, state => {
    expect state.orders.update("order", order => {
      order.refund_open_part(refund_of(100), Parts(6_000), is_additional: false)
    })
  }) == rule

  expect broken_rule(with_dispute(), "boss", :admin, state => {
    force(edit state, case => case.refund(100, opened_at()))
  }) == rule
}

test "a refund pays the open or lost money of the dispute it names" {
  var state = with_dispute()
  withdraw(edit state)
  withdrawn = state.disputes.get("dispute") else panic("the test saved one")

  // The order has lost money, but none of it is in these two.
  var unlost = samples.dispute(1_000)
  if each(false, true) { unlost.concede(1_000, opened_at()) }
  var foreign = Dispute("elsewhere", unlost.purchase, unlost.policy, unlost.filing, 1_000)
  foreign.withdraw(opened_at())
  state.disputes.put("unlost", unlost)
  state.disputes.put("foreign", foreign)

  id = each("dispute", "unlost", "foreign", "nothing")
  rule = broken_rule(state, "boss", :admin, draft => {
    // The order is told that the dispute has the withdrawn one's parts.
    expect draft.orders.update("order", order => {
      order.refund_lost_part(refund_of(1, id), withdrawn.parts, is_additional: false)
    })
  })

  expect rule
    == if id == "dispute" {
      ""
    } else {
      "a refund pays the open or lost money of the dispute it names"
    }
}

test "only a recorded refund adds to a dispute's refunded part" {
  expect broken_rule(with_dispute(), "boss", :admin, state => {
    force(edit state, case => case.refund(100, opened_at()))
    expect state.orders.update("order", order => order = with_phantom_refund(order, 100))
  }) == "only a recorded refund adds to a dispute's refunded part"
}

test "refunded or disputed money isn't disputed again" {
  var refunded = with_order()
  put_refund(edit refunded)

  // This ends with the same refund, and all of the purchase disputed as well.
  rule = broken_rule(refunded, "ann", :member, state => {
    put_order(edit state)
    put_dispute(edit state, samples.dispute(10_000))
    withdraw(edit state)
    put_refund(edit state)
  })

  expect rule == "refunded or disputed money isn't disputed again"
}

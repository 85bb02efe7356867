import ./samples

fn refund(edit order: Order, amount: Amount) {
  order.add_refund(Refund { reference: "refund-{order.refunds.size}", amount, at: Moment.epoch() })
}

test "refunds add up to no more than the purchase" {
  var order = Order(samples.purchase())
  refund(edit order, 4_000)
  expect refund(edit order, 6_001) fails e and e.client_code() == "not_refundable"
  refund(edit order, 6_000)
  expect order.refunded() == 10_000 and order.refundable() == 0
}

test "an order has at most 100 refunds" {
  var order = Order(samples.purchase())
  for _ in 0..100 { refund(edit order, 1) }
  expect refund(edit order, 1) fails e and e.client_code() == "too_many"
}

test "lost money can be refunded, but not disputed again" {
  var order = Order(samples.purchase())
  order.add_disputed(6_000)
  order.add_lost(5_000)
  expect order.disputable() == 4_000 and order.refundable() == 9_000
  refund(edit order, 9_000)
  expect order.disputable() == 0 and order.refundable() == 0
}

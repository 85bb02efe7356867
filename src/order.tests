import ./samples { home, office, placed_at }

fn refund(edit order: Order, amount: Amount) {
  order.add_refund(Refund { reference: "refund-{order.refunds.size}", amount, at: Moment.epoch() })
}

test "refunds add up to no more than the purchase" {
  var order = Order(samples.purchase())
  refund(edit order, 4_000)
  expect refund(edit order, 6_001) fails e and e.client_code() == "not_refundable"
  refund(edit order, 6_000)
  expect order.refunded() == 10_000 and order.refundable() == 0
}

test "an order has at most 100 refunds" {
  var order = Order(samples.purchase())
  for _ in 0..100 { refund(edit order, 1) }
  expect refund(edit order, 1) fails e and e.client_code() == "too_many"
}

test "lost money can be refunded, but not disputed again" {
  var order = Order(samples.purchase())
  order.add_disputed(6_000)
  order.add_lost(5_000)
  expect order.disputable() == 4_000 and order.refundable() == 9_000
  refund(edit order, 9_000)
  expect order.disputable() == 0 and order.refundable() == 0
}

test "a correction replaces both addresses, and keeps the ones that it replaced" {
  var order = Order(samples.purchase())
  order.correct(Addresses { billing_address: office() }, placed_at())
  expect order.purchase
    == Purchase { ..samples.purchase(), billing_address: office(), shipping_address: none }

  // Going back is a correction like any other.
  order.correct(Addresses { billing_address: home(), shipping_address: office() }, placed_at() + 1h)
  expect order.purchase == samples.purchase()
  expect order.corrections == [
    Correction { at: placed_at(), billing_address: home(), shipping_address: office() },
    Correction { at: placed_at() + 1h, billing_address: office() },
  ]
}

fn billed_to(number: Int) -> Addresses {
  Addresses { billing_address: Address { ..home(), street: "{number} Elm St" } }
}

test "an order has at most 20 corrections, and the addresses that it has aren't one" {
  var order = Order(samples.purchase())
  for number in 1..=20 {
    for _ in 0..2 { order.correct(billed_to(number), placed_at()) }
    expect order.corrections.size == number
  }

  before = copy order
  expect order.correct(billed_to(21), placed_at()) fails e and e.client_code() == "too_many"
  expect order == before
}

import ./address { Address }
import ./order { Refund }
import ./samples { home, office, placed_at, purchase }

// The doubts between two orders, which are the same whichever is called the original.
fn doubts_between(a: Purchase, b: Purchase = purchase()) -> List<Doubt> {
  doubts = opening_doubts(Order(a), b)
  expect opening_doubts(Order(b), a) == doubts
  doubts
}

test "orders that differ only in their reference and billing address raise no doubt" {
  expect doubts_between(Purchase { ..purchase(), reference: "2", billing_address: office() }) == []
}

test "any difference in the amount is a doubt" {
  expect doubts_between(Purchase { ..purchase(), amount: each(9_999, 10_001) })
    == [:different_amount]
}

test "orders are far apart after 72 hours" {
  expect doubts_between(Purchase { ..purchase(), placed_at: placed_at() + 72h }) == []
  later = placed_at() + each(72h + 1ms, 9_000_000h)
  expect doubts_between(Purchase { ..purchase(), placed_at: later }) == [:far_apart]
}

test "shipping addresses have to match, unless neither order has one" {
  as_printed = Address { ..office(), street: "90 OAK AVENUE", postal_code: "62704-1234" }
  download = Purchase { ..purchase(), shipping_address: none }
  expect doubts_between(Purchase { ..purchase(), shipping_address: as_printed }) == []
  expect doubts_between(Purchase { ..purchase(), shipping_address: home() }) == [:different_address]
  expect doubts_between(download) == [:different_address]
  expect doubts_between(download, download) == []
}

test "the smallest refund of the original is a doubt" {
  var order = Order(purchase())
  order.add_refund(Refund { reference: "refund", amount: 1, at: placed_at() })
  expect opening_doubts(order, purchase()) == [:original_refunded]
}

test "the smallest dispute of the original is a doubt, even once it's lost" {
  var order = Order(purchase())
  order.add_disputed(1)
  order.add_lost(each(0, 1))
  expect opening_doubts(order, purchase()) == [:original_disputed]
}

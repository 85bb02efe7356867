// Lets tests make an order that a bug might, and that no method of Order would.

// Counts this much of the open money as refunded, with no refund to show for it.
pub fn with_phantom_refund(original: Order, amount: Amount) -> Order {
  refunded_while_open = original.refunded_while_open + amount
  if original.lost + refunded_while_open > original.disputed {
    panic("not even a bug could break Order's own claim")
  }

  Order { ..original, refunded_while_open }
}

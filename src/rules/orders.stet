// The rules about recording an order and its refunds, and what never changes in them.
part of state

fn order_rules(before: State, after: State, edit tx: Tx) {
  facts_are_fixed = tx.keeps_rule(
    "an order's facts never change, but for its addresses",
    after.orders.all_changes(before.orders, (_, old_order, new_order) => {
      was = old_order else return true
      new_order is some(order) and has_same_facts(was.purchase, order.purchase)
    }),
  )
  proved require facts_are_fixed

  recorded_by_admin = tx.keeps_rule(
    "only an impartial administrator records money",
    after.all_saved_orders(before, (old_order, order) => {
      if old_order is some(was) and was.refunds == order.refunds { return true }
      is_by_impartial_admin(order.purchase, tx)
    }),
  )
  proved require recorded_by_admin

  refunds_are_kept = tx.keeps_rule(
    "a refund is never taken back or changed",
    after.orders.all_changes(before.orders, (_, old_order, new_order) => {
      was = old_order else return true
      new_order is some(order) and order.refunds.starts_with(was.refunds)
    }),
  )
  proved require refunds_are_kept

  dates_fit = tx.keeps_rule(
    "an order's date fits RFC 3339",
    after.all_saved_orders(before, (was, order) => {
      was is not none or fits_rfc_3339(order.purchase.placed_at)
    }),
  )
  proved require dates_fit
}

// Whether these differ in nothing but their addresses.
fn has_same_facts(was: Purchase, purchase: Purchase) -> Bool {
  Purchase { billing_address, shipping_address, .. } = purchase
  Purchase { ..was, billing_address, shipping_address } == purchase
}

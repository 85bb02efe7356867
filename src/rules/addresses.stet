// The rules about correcting an order's addresses, and what that does to its cases.
part of state

fn address_rules(before: State, after: State, edit tx: Tx) {
  corrected_by_admin = tx.keeps_rule(
    "only an impartial administrator corrects an order",
    after.all_saved_orders(before, (old_order, order) => {
      was = old_order else return true
      order.purchase == was.purchase or is_by_impartial_admin(was.purchase, tx)
    }),
  )
  proved require corrected_by_admin

  addresses_are_kept = tx.keeps_rule(
    "an order lists just the addresses that it has had",
    after.all_saved_orders(before, (old_order, order) => {
      was = old_order else return order.corrections.is_empty()
      if order.purchase == was.purchase { return order.corrections == was.corrections }
      Purchase { billing_address, shipping_address, .. } = was.purchase
      replaced = Correction { at: tx.now, billing_address, shipping_address }
      order.corrections == was.corrections + [replaced]
    }),
  )
  proved require addresses_are_kept

  addresses_are_current = tx.keeps_rule(
    "an outdated address never decides a case",
    after.all_saved_disputes(before, (_, dispute) => {
      dispute.ruling()?.basis != :evidence or has_current_addresses(after, dispute)
    }),
  )
  proved require addresses_are_current

  corrections_keep_up = tx.keeps_rule(
    "a case's next step saves its corrected addresses",
    after.all_saved_disputes(before, (_, dispute) => notes_corrections(before, dispute)),
  )
  proved require corrections_keep_up
}

// Whether a case's order, and its original, have the addresses that it was opened with.
fn has_current_addresses(state: State, dispute: Dispute) -> Bool {
  if addresses_now(state, dispute.order_id) != addresses_in(dispute.purchase) { return false }
  original = dispute.original else return true
  addresses_now(state, original.id) == addresses_in(original.purchase)
}

fn notes_corrections(state: State, dispute: Dispute) -> Bool {
  if dispute.corrected_addresses != correction_due(state, dispute.order_id, dispute.purchase) {
    return false
  }

  original = dispute.original else return true
  original.corrected_addresses == correction_due(state, original.id, original.purchase)
}

fn correction_due(state: State, order_id: Str, opened_with: Purchase) -> Addresses? {
  addresses = addresses_now(state, order_id)
  if addresses == addresses_in(opened_with) { none } else { addresses }
}

fn addresses_now(state: State, order_id: Str) -> Addresses? {
  state.orders.get(order_id).map(order => addresses_in(order.purchase))
}

fn addresses_in(purchase: Purchase) -> Addresses {
  Purchase { billing_address, shipping_address, .. } = purchase
  Addresses { billing_address, shipping_address }
}

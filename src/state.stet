// The stored data, and the rules that every change has to follow. The tables are private, so other
// modules get rows only through access.stet.
part access

import error
import server/http
import server/saved_state { Tx }
import server/store
import ./order { Order, Purchase, Refund }
import ./paging { Wanted }

pub data OrderIndexes { reference: store.Index<Text>, party: store.Index<Text> }

pub OrderIndexes is store.Indexes<Text, Order> {
  fn add_keys(edit self, _id: Text, order: Order) {
    // A purchase that was recorded twice could be disputed twice.
    @reference.add_unique(order.purchase.reference)
    @party.add(order.purchase.customer)
    @party.add(order.purchase.merchant)
  }
}

pub type State { orders: store.Table<Text, Order, store.InMemory, OrderIndexes> = store.Table() }
pub State is store.Tables

pub const database = saved_state.Database<State>.new()

pub State is saved_state.Stored {
  keeps_members = true

  // This runs after every change, whichever route or job made it. If a rule is broken, nothing is
  // saved. state.tests breaks each one on purpose.
  fn rules(before: State, after: State, edit tx: Tx) {
    State { orders } = after  // A new table won't compile until it's listed here.

    purchases_are_fixed = orders.all_changes(before.orders, (_, old_order, new_order) => {
      old_order is none or old_order?.purchase == new_order?.purchase
    })

    tx.guard_rule("an order's facts never change", purchases_are_fixed)

    recorded_by_processor = orders.all_changes(before.orders, (_, old_order, new_order) => {
      order = new_order else return true
      if old_order is some(was) and was.refunds == order.refunds { return true }
      tx.role >= Role.admin.rank and not order.purchase.has_party(tx.user_id)
    })

    tx.guard_rule("only an impartial administrator records money", recorded_by_processor)

    refunds_are_kept = orders.all_changes(before.orders, (_, old_order, new_order) => {
      (old_order?.refunded() else 0) <= (new_order?.refunded() else 0)
    })

    tx.guard_rule("a refund is never taken back", refunds_are_kept)
  }
}

// ## Changing rows

pub fn State.add_order(edit self, tx: Tx, id: Str, take purchase: Purchase) -> Order {
  writer_for(tx).check_referees(purchase, :admin)
  order = Order(purchase)
  if @orders.has_conflict(id, order) {
    fail error.conflict("an order with that reference is already recorded", code: "reference_taken")
  }

  @orders.insert(id, order)
  order
}

pub fn State.add_refund(edit self, tx: Tx, order_id: Str, take refund: Refund) -> Order {
  viewer = writer_for(tx)
  var order = @order(viewer, order_id)
  viewer.check_referees(order.purchase, :admin)
  order.add_refund(refund)
  @orders.put(order_id, order)
  order
}

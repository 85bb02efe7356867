// What the rules of every topic are written with.
part of state

// Each of these tests some of the rows that have changed since `before`. None is given a row that
// was removed, so a rule against that has to use `all_changes`.

// The orders that were added or edited. `rule` is also given what an edited one was.
inline fn State.all_saved_orders(self, before: State, rule: fn(Order?, Order) -> Bool) -> Bool {
  @orders.all_changes(before.orders, (_, was, new_order) => {
    order = new_order else return true
    rule(was, order)
  })
}

// ## Helpers that several topics use
// A rule's helpers repeat some of the code that it checks, or one slip would change both.

fn is_by_impartial_admin(purchase: Purchase, tx: Tx) -> Bool {
  tx.role >= Role.admin.rank and tx.user_id != purchase.customer and tx.user_id != purchase.merchant
}

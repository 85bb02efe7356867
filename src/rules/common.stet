// What the rules of every topic are written with.
part of state

// Each of these tests some of the rows that have changed since `before`. None is given a row that
// was removed, so a rule against that has to use `all_changes`.

// The orders that were added or edited. `rule` is also given what an edited one was.
inline fn State.all_saved_orders(self, before: State, rule: fn(Order?, Order) -> Bool) -> Bool {
  @orders.all_changes(before.orders, (_, was, new_order) => {
    order = new_order else return true
    rule(was, order)
  })
}

// The same for disputes.
inline fn State.all_saved_disputes(
  self,
  before: State,
  rule: fn(Dispute?, Dispute) -> Bool,
) -> Bool {
  @disputes.all_changes(before.disputes, (_, was, new_dispute) => {
    dispute = new_dispute else return true
    rule(was, dispute)
  })
}

// The disputes that were added.
inline fn State.all_new_disputes(self, before: State, rule: fn(Dispute) -> Bool) -> Bool {
  @all_saved_disputes(before, (was, dispute) => was is not none or rule(dispute))
}

// The disputes that were edited. `rule` is given what one was, and then what it is.
inline fn State.all_steps(self, before: State, rule: fn(Dispute, Dispute) -> Bool) -> Bool {
  @all_saved_disputes(before, (old_dispute, dispute) => {
    was = old_dispute else return true
    rule(was, dispute)
  })
}

// ## Helpers that several topics use
// A rule's helpers repeat some of the code that it checks, or one slip would change both.

fn is_by_impartial_admin(purchase: Purchase, tx: Tx) -> Bool {
  tx.role >= Role.admin.rank and tx.user_id != purchase.customer and tx.user_id != purchase.merchant
}

fn is_referral(was: Dispute, dispute: Dispute) -> Bool {
  was.stage != :in_arbitration and dispute.stage == :in_arbitration
}

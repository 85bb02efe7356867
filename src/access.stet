// Who may see and do what. Handlers don't test the caller themselves.
part of state

// Any member can be the customer or the merchant of an order. A higher role includes the lower
// ones.
pub table Role | rank: Int {
  member       | 0
  admin        | 2
}

// Who is asking. Only this module can make one.
pub check Viewer { id: Text, rank: Int }

// Who a change is for, which a handler can't set.
pub fn writer_for(tx: Tx) -> Viewer { Viewer { id: tx.user_id, rank: tx.role } }

fn Viewer.has_role(self, role: Role) -> Bool { @rank >= role.rank }

// Staff are customers too, and mustn't use their role on a purchase of their own.
fn Viewer.check_referees(self, purchase: Purchase, role: Role) {
  if not @has_role(role) {
    fail error.forbidden("your role can't do that", code: "not_allowed")
  }

  if purchase.has_party(@id) {
    fail error.forbidden("you're a party to this purchase", code: "conflict_of_interest")
  }
}

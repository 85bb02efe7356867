// Who may see and do what. Handlers don't test the caller themselves.
part of state

pub const arbitrator_rank = 1  // A route's caller type needs this as a constant.

// Any member can be the customer or the merchant of an order. A higher role includes the lower
// ones.
pub table Role | rank: Int {
  member       | 0
  arbitrator   | arbitrator_rank
  admin        | 2
  chief        | 3
}

// Who is asking. Only this module can make one.
pub check Viewer { id: Text, rank: Int }

pub fn viewer_for(caller: http.SignedIn<Text>) -> Viewer {
  Viewer { id: caller.id, rank: caller.role }
}

// Who a change is for, which a handler can't set.
pub fn writer_for(tx: Tx) -> Viewer { Viewer { id: tx.user_id, rank: tx.role } }

fn Viewer.has_role(self, role: Role) -> Bool { @rank >= role.rank }

fn Viewer.check_has_role(self, role: Role) {
  if not @has_role(role) {
    fail error.forbidden("your role can't do that", code: "not_allowed")
  }
}

fn Viewer.check_is_party(self, purchase: Purchase, side: Side) {
  if purchase.party(side) != @id {
    fail error.forbidden("that's for another party to do", code: "not_allowed")
  }
}

// Staff are customers too, and mustn't use their role on a purchase of their own.
fn Viewer.check_referees(self, purchase: Purchase, role: Role) {
  @check_has_role(role)

  if purchase.has_party(@id) {
    fail error.forbidden("you're a party to this purchase", code: "conflict_of_interest")
  }
}

// ## Policies

// Every member may read these, to learn what their case will need.
pub fn State.policy(self, complaint: Complaint) -> Policy {
  @policies.get(complaint.name) else Policy.undefined()
}

// ## Orders

fn Viewer.may_see_order(self, order: Order) -> Bool {
  order.purchase.has_party(@id) or @has_role(:admin)
}

// Someone else's order gets 404, as if it didn't exist.
pub fn State.order(self, viewer: Viewer, id: Str) -> Order {
  // Only a stranger is refused.
  claim succeeds == (@orders.row(id) is some(saved) and not is_stranger_to_order(viewer, saved))
  claim if succeeds { @orders.row(id) == result }

  if @orders.get(id) is some(order) and viewer.may_see_order(order) { return order }
  fail error.not_found()
}

// The viewer's orders, or everyone's for an administrator, newest first.
pub fn State.list_orders<T: Owned>(
  self,
  viewer: Viewer,
  wanted: Wanted,
  show: fn(Text, Order) -> T,
) -> store.Page<T> {
  if viewer.has_role(:admin) {
    return @orders.all().reversed().page(wanted.from, wanted.limit, (id, order) => show(id, order))
  }

  own = @orders.all_with_key(it => it.party, viewer.id).reversed()
  own.page(wanted.from, wanted.limit, (id, order) => show(id, order))
}

// The orders that this one could name as its original, newest first. They have the same parties, so
// whoever may fetch it may fetch them.
pub fn State.list_originals(
  self,
  viewer: Viewer,
  id: Str,
  wanted: Wanted,
) -> store.Page<Candidate> {
  claim succeeds == (@orders.row(id) is some(saved) and not is_stranger_to_order(viewer, saved))
  claim if succeeds {
    every original in result.items { may_name(self, id, :billed_twice, original.id) }
  }

  claim if succeeds {
    every original in result.items { not is_outsider(viewer, original.purchase) }
  }

  purchase = @order(viewer, id).purchase
  if @is_original(id) { return store.Page {} }

  parties = (purchase.customer, purchase.merchant)
  orders = @orders.all_with_key(it => it.both_parties, parties).reversed()
  orders.page(
    wanted.from,
    wanted.limit,
    (other_id, other) => @candidate(id, purchase, other_id, other),
  )
}

fn State.candidate(self, id: Str, purchase: Purchase, other_id: Str, other: Order) -> Candidate? {
  if other_id == id or not other.purchase.is_like(purchase) or @is_duplicate(other_id) {
    return none
  }

  Candidate { id: other_id, purchase: other.purchase, doubts: opening_doubts(other, purchase) }
}

// ## Disputes

fn Viewer.may_see_dispute(self, dispute: Dispute) -> Bool {
  dispute.purchase.has_party(@id)
    or @has_role(:admin)
    or (@has_role(:arbitrator) and dispute.was_referred)
}

pub fn State.dispute(self, viewer: Viewer, id: Str) -> Dispute {
  // Only a stranger is refused.
  claim succeeds == (@disputes.row(id) is some(saved) and not is_stranger_to_dispute(viewer, saved))
  claim if succeeds {
    @disputes.row(id) is some(saved) and is_up_to_date(self, saved, result)
  }

  if @disputes.get(id) is some(dispute) and viewer.may_see_dispute(dispute) {
    return @up_to_date(dispute)
  }

  fail error.not_found()
}

// The viewer's disputes, or everyone's for an administrator, newest first. These rows and the
// docket's are as they were saved, so showing doubts or corrections would need `up_to_date`.
pub fn State.list_disputes<T: Owned>(
  self,
  viewer: Viewer,
  wanted: Wanted,
  show: fn(Text, Dispute) -> T,
) -> store.Page<T> {
  if viewer.has_role(:admin) {
    all = @disputes.all().reversed()
    return all.page(wanted.from, wanted.limit, (id, dispute) => show(id, dispute))
  }

  own = @disputes.all_with_key(it => it.party, viewer.id).reversed()
  own.page(wanted.from, wanted.limit, (id, dispute) => show(id, dispute))
}

// The disputes that the viewer could rule on, oldest first.
pub fn State.docket<T: Owned>(
  self,
  viewer: Viewer,
  wanted: Wanted,
  show: fn(Text, Dispute) -> T,
) -> store.Page<T> {
  viewer.check_has_role(:arbitrator)
  @disputes.all_by(it => it.docket).page(wanted.from, wanted.limit, (id, dispute) => {
    may_rule = viewer.may_see_dispute(dispute) and not dispute.purchase.has_party(viewer.id)
    if may_rule { show(id, dispute) } else { none }
  })
}

// Every change to the tables. Each has to pass `State.rules`.
part of state

pub fn State.set_policy(edit self, tx: Tx, complaint: Complaint, take policy: Policy) {
  // An administrator's policy is saved for that complaint, and for no other.
  claim succeeds == (tx.role >= Role.admin.rank)
  claim if succeeds { @policies.row(complaint.name) == old policy }
  claim @policies.differs_only_at(old @policies, complaint.name)

  writer_for(tx).check_has_role(:admin)
  @policies.put(complaint.name, policy)
}

pub fn State.add_order(edit self, tx: Tx, id: Str, take purchase: Purchase) -> Order {
  claim if succeeds {
    @orders.row(id) == result and result.purchase == old purchase
  }

  _ = error.check_field("customer", tx.members.get(purchase.customer), "isn't a member's id")
  _ = error.check_field("merchant", tx.members.get(purchase.merchant), "isn't a member's id")
  purchase.check_is_possible(tx.now)
  writer_for(tx).check_referees(purchase, :admin)
  order = Order(purchase)
  if @orders.has_conflict(id, order) {
    fail error.conflict("an order with that reference is already recorded", code: "reference_taken")
  }

  @orders.insert(id, order)
  order
}

// The order's disputes, and those that name it, learn of this through `up_to_date`.
pub fn State.correct_addresses(edit self, tx: Tx, id: Str, addresses: Addresses) -> Order {
  claim succeeds == may_correct(old self, tx, id, addresses)
  claim if succeeds {
    @orders.row(id) == result and has_addresses(result.purchase, addresses)
  }

  // No money moves.
  claim @orders.differs_only_at(old @orders, id)
  claim if succeeds and (old self).orders.row(id) is some(was) {
    result.refunds == was.refunds
      and result.disputed == was.disputed
      and result.lost == was.lost
      and result.refunded_while_open == was.refunded_while_open
  }

  viewer = writer_for(tx)
  var order = @order(viewer, id)
  viewer.check_referees(order.purchase, :admin)
  order.correct(addresses, tx.now)
  @orders.put(id, order)
  order
}

pub fn State.add_refund(
  edit self,
  tx: Tx,
  order_id: Str,
  take refund: Refund,
  is_additional: Bool,
) -> Order {
  // If a refund were acknowledged and not saved, its money could still be disputed.
  claim if succeeds { @orders.row(order_id) == result }
  claim if succeeds {
    (old self).orders.row(order_id) is some(was) and result.refunds == was.refunds + [old refund]
  }

  // The proofs of the rules about a ruling's lists and a case's doubts need this.
  claim if succeeds
      and old refund.dispute is some(id)
      and (old self).disputes.row(id) is some(was)
      and was.stage is not :closed(_)
      and @disputes.row(id) is some(dispute) {
    lists_what_each_lacked(dispute) and has_doubts(dispute, doubts_due(old self, was))
  }

  claim succeeds == may_refund(old self, tx, order_id, old refund, is_additional)

  viewer = writer_for(tx)
  var order = @order(viewer, order_id)
  viewer.check_referees(order.purchase, :admin)
  if refund.dispute is some(id) {
    dispute = @named_dispute(order_id, order.purchase, id)
    if dispute.parts.open > 0 {
      // allow(slow-guard): an order has at most 100 refunds
      order.refund_open_part(refund, dispute.parts, is_additional)
      _ = @change_dispute(id, dispute, case => case.refund(refund.amount, tx.now))
    } else {
      // allow(slow-guard): an order has at most 100 refunds
      order.refund_lost_part(refund, dispute.parts, is_additional)
    }
  } else {
    order.add_refund(refund)
  }

  @orders.put(order_id, order)
  order
}

fn State.named_dispute(self, order_id: Str, purchase: Purchase, id: Str) -> Dispute {
  if @disputes.get(id) is some(dispute) and dispute.order_id == order_id {
    // The caller was checked against the order's parties, and "nobody acts for another side" goes
    // by the dispute's. They're always the same, but a proof starts from any rows at all.
    if not dispute.purchase.is_like(purchase) { panic("a dispute has its order's parties") }
    return @up_to_date(dispute)
  }

  fail error.bad_request("that isn't one of this order's disputes", code: "wrong_dispute")
}

pub fn State.open_dispute(
  edit self,
  tx: Tx,
  id: Str,
  order_id: Str,
  take filing: Filing,
  amount: Amount,
  original_id: Text?,
) -> Dispute {
  claim succeeds
    == (may_dispute(old self, tx.user_id, order_id, amount)
      and may_name(old self, order_id, old filing.complaint, original_id))
  claim if succeeds { result.original?.id == original_id }
  claim if succeeds { @disputes.row(id) == result }
  claim if succeeds {
    result.order_id == order_id and result.filing == old filing and result.parts.open == amount
  }

  viewer = writer_for(tx)
  var order = @order(viewer, order_id)
  viewer.check_is_party(order.purchase, :customer)
  original = @named_original(order_id, order.purchase, filing.complaint, original_id)
  if @disputes.count_by(it => it.order, order_id) >= max_disputes {
    fail error.conflict("this order has too many disputes", code: "too_many")
  }

  order.add_disputed(amount)
  policy = @policy(filing.complaint)
  dispute = @up_to_date(Dispute(order_id, order.purchase, policy, filing, amount, original))
  @orders.put(order_id, order)
  @disputes.insert(id, dispute)
  dispute
}

fn State.named_original(
  self,
  order_id: Str,
  purchase: Purchase,
  complaint: Complaint,
  original_id: Text?,
) -> Original? {
  if (complaint == :billed_twice) != (original_id is not none) {
    fail error.bad_request("billed_twice needs an original, and no other complaint takes one")
  }

  id = original_id else return none
  order = @like_order(order_id, purchase, id)
  if @is_original(order_id) {
    fail error.conflict("this order has been named as an original", code: "is_original")
  }

  if @is_duplicate(id) {
    fail error.conflict("that order has been disputed as billed twice", code: "is_duplicate")
  }

  Original { id, purchase: order.purchase }
}

// Every other id gets one answer, so that it can't tell anyone about a stranger's order.
fn State.like_order(self, order_id: Str, purchase: Purchase, id: Str) -> Order {
  if id != order_id and @orders.get(id) is some(order) and order.purchase.is_like(purchase) {
    return order
  }

  fail error.bad_request(
    "the original has to be another order with the same customer, merchant and currency",
    code: "wrong_original",
  )
}

// No dispute is ever removed, so an order stays what it has been, however its disputes end.
fn State.is_original(self, id: Str) -> Bool { @disputes.count_by(it => it.original, id) > 0 }
fn State.is_duplicate(self, id: Str) -> Bool { @disputes.count_by(it => it.duplicate, id) > 0 }

// An original can have any number of duplicates, and one change may not be able to write them all.
// So refunding, disputing, naming or correcting an order doesn't touch the cases that depend on it.
// Each catches up here, whenever it's fetched or changed, and that's saved with its next step.
fn State.up_to_date(self, take saved: Dispute) -> Dispute {
  claim is_up_to_date(self, old saved, result)

  original_order = saved.original.map(original => @saved_order(original.id))
  order_id = copy saved.order_id
  @orders.read(order_id, order => saved.catch_up(order, original_order, @is_original(order_id)))
    else panic("orders are never removed")
  saved
}

// An order that a dispute refers to.
fn State.saved_order(self, id: Str) -> Order {
  @orders.get(id) else panic("orders are never removed")
}

// Makes a change to a dispute that only one of its sides may make.
pub inline fn State.act_as(
  edit self,
  tx: Tx,
  id: Str,
  side: Side,
  act: fn(edit Dispute) fails error.Error,
) -> Dispute {
  claim if succeeds { @disputes.row(id) == result }

  viewer = writer_for(tx)
  @change_dispute(id, @dispute(viewer, id), dispute => {
    viewer.check_is_party(dispute.purchase, side)
    act(edit dispute)
  })
}

pub fn State.arbitrate(edit self, tx: Tx, id: Str, award: Award) -> Dispute {
  claim if succeeds { @disputes.row(id) == result }
  claim if succeeds {
    result.stage is :closed(ruling) and ruling.basis == :arbitration(award)
  }

  viewer = writer_for(tx)
  @change_dispute(id, @dispute(viewer, id), dispute => {
    viewer.check_referees(dispute.purchase, :arbitrator)
    dispute.arbitrate(award, tx.now)
  })
}

// Ends each turn as it runs out, for as long as the server runs.
pub fn enforce_deadlines() {
  jobs.when_due(database, state => state.disputes.times(it => it.deadline), State.expire)
}

fn State.expire(edit self, edit tx: Tx, id: Str) {
  due = @disputes.get(id) else panic("a row that's due is there")
  _ = @change_dispute(id, @up_to_date(due), dispute => dispute.expire(tx.now))
}

// Every change to a dispute goes through here, so that its order counts the money that's lost.
inline fn State.change_dispute(
  edit self,
  id: Str,
  take dispute: Dispute,
  change: fn(edit Dispute) fails error.Error,
) -> Dispute {
  lost_before = dispute.parts.lost
  change(edit dispute)

  if dispute.parts.lost != lost_before {
    var order = @saved_order(dispute.order_id)
    order.add_lost(dispute.parts.lost - lost_before)
    @orders.put(dispute.order_id, order)
  }

  @disputes.put(id, dispute)
  dispute
}

// ## Terms for the claims

// An impartial administrator may record any refund that fits, and names no other order's dispute.
spec fn may_refund(
  state: State,
  tx: Tx,
  order_id: Str,
  refund: Refund,
  is_additional: Bool,
) -> Bool {
  order = state.orders.row(order_id) else return false
  if not is_by_impartial_admin(order.purchase, tx) { return false }
  id = refund.dispute else return has_room_for(order, refund, none, is_additional)
  state.disputes.row(id) is some(dispute)
    and dispute.order_id == order_id
    and has_room_for(order, refund, dispute.parts, is_additional)
}

// An impartial administrator may correct an order 20 times, and may always send what it has.
spec fn may_correct(state: State, tx: Tx, id: Str, addresses: Addresses) -> Bool {
  order = state.orders.row(id) else return false
  is_by_impartial_admin(order.purchase, tx)
    and (has_addresses(order.purchase, addresses) or order.corrections.size < 20)
}

spec fn is_up_to_date(state: State, saved: Dispute, dispute: Dispute) -> Bool {
  order = state.orders.row(saved.order_id) else return false
  original_order = if saved.original is some(original) {
    state.orders.row(original.id)
  } else {
    none
  }

  is_named = state.disputes.rows_with(it => it.original, saved.order_id).size() > 0
  is_caught_up(saved, dispute, order, original_order, is_named)
}

// A customer may dispute whatever hasn't been refunded or disputed, up to 100 times.
spec fn may_dispute(state: State, user_id: Str, order_id: Str, amount: Amount) -> Bool {
  order = state.orders.row(order_id) else return false
  user_id == order.purchase.customer
    and state.disputes.rows_with(it => it.order, order_id).size() < 100
    and total_naming(order.refunds, none) + order.disputed + amount <= order.purchase.amount
}

// `billed_twice` names another order between the same parties, in the same currency, so long as
// neither has had the other's part. No other complaint names one.
spec fn may_name(state: State, order_id: Str, complaint: Complaint, original_id: Text?) -> Bool {
  id = original_id else return complaint != :billed_twice
  duplicate = state.orders.row(order_id) else return false
  original = state.orders.row(id) else return false
  complaint == :billed_twice
    and id != order_id
    and original.purchase.customer == duplicate.purchase.customer
    and original.purchase.merchant == duplicate.purchase.merchant
    and original.purchase.currency == duplicate.purchase.currency
    and state.disputes.rows_with(it => it.original, order_id).size() == 0
    and state.disputes.rows_with(it => it.duplicate, id).size() == 0
}

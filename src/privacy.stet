// Proves that access.stet keeps orders and disputes from strangers. Only proofs use this code.
// It says for itself who a stranger is, or a slip in access.stet would change the rule too.
part of state

fn is_stranger_to_order(viewer: Viewer, order: Order) -> Bool {
  is_outsider(viewer, order.purchase)
}

fn is_stranger_to_dispute(viewer: Viewer, dispute: Dispute) -> Bool {
  is_outsider(viewer, dispute.purchase)
    and (viewer.rank < Role.arbitrator.rank or not dispute.was_referred)
}

fn is_outsider(viewer: Viewer, purchase: Purchase) -> Bool {
  viewer.id != purchase.customer
    and viewer.id != purchase.merchant
    and viewer.rank < Role.admin.rank
}

// A refusal can give a secret away too, so it's compared like any other answer.
type Answer<T> = found(T) | refused(error.Error)

fn answer<T: Owned>(fetch: fn() -> T fails error.Error) -> Answer<T> {
  :found(fetch() catch refusal { return :refused(refusal) })
}

// Whichever order a stranger to this one asks for, the answer is the same as if it didn't exist.
pub fn order_is_hidden(state: State, viewer: Viewer, id: Str, asked_id: Str) -> ProofOnly<Bool>
    fails nothing {
  claim result

  order = state.orders.get(id) else return proof_only(true)
  if not is_stranger_to_order(viewer, order) { return proof_only(true) }

  var without = copy state

  // allow(lost-edit): the copy is only there to be compared
  without.orders.remove(id)
  if_present = answer(() => state.order(viewer, asked_id))
  if_absent = answer(() => without.order(viewer, asked_id))
  proof_only(identical(if_present, if_absent))
}

// The same goes for a dispute, but for the doubt that it raises in its original's cases. An
// arbitrator reads that in one that was referred.
pub fn dispute_is_hidden(state: State, viewer: Viewer, id: Str, asked_id: Str) -> ProofOnly<Bool>
    fails nothing {
  claim result

  dispute = state.disputes.get(id) else return proof_only(true)
  if not is_stranger_to_dispute(viewer, dispute) { return proof_only(true) }

  var without = copy state

  // allow(lost-edit): the copy is only there to be compared
  without.disputes.remove(id)
  if_present = answer(() => state.dispute(viewer, asked_id))
  if_absent = answer(() => without.dispute(viewer, asked_id))
  if if_present is :found(shown) and dispute.original?.id == shown.order_id {
    return proof_only(if_absent is :found(other) and differs_only_in_being_named(shown, other))
  }

  proof_only(identical(if_present, if_absent))
}

pub fn lists_no_hidden_order(state: State, viewer: Viewer, wanted: Wanted) -> Bool {
  claim result

  page = state.list_orders(viewer, wanted, (_, order) => copy order)
  page.items.all(order => not is_stranger_to_order(viewer, order))
}

// Whichever order a customer names, the answer is the same as if this stranger's didn't exist.
pub fn original_is_hidden(
  state: State,
  viewer: Viewer,
  id: Str,
  disputed_id: Str,
  named_id: Text,
) -> ProofOnly<Bool> fails nothing {
  claim result

  order = state.orders.get(id) else return proof_only(true)
  if not is_stranger_to_order(viewer, order) { return proof_only(true) }
  disputed = state.order(viewer, disputed_id) catch _ { return proof_only(true) }

  var without = copy state

  // allow(lost-edit): the copy is only there to be compared
  without.orders.remove(id)
  if_present =
    answer(() => state.named_original(disputed_id, disputed.purchase, :billed_twice, named_id))
  if_absent =
    answer(() => without.named_original(disputed_id, disputed.purchase, :billed_twice, named_id))
  proof_only(identical(if_present, if_absent))
}

pub fn lists_no_hidden_dispute(state: State, viewer: Viewer, wanted: Wanted) -> Bool {
  claim result

  page = state.list_disputes(viewer, wanted, (_, dispute) => copy dispute)
  page.items.all(dispute => not is_stranger_to_dispute(viewer, dispute))
}

pub fn docket_is_for_arbitrators(state: State, viewer: Viewer, wanted: Wanted) -> Bool {
  claim result

  docket = answer(() => state.docket(viewer, wanted, (_, dispute) => copy dispute))
  (docket is :found(_)) == (viewer.rank >= Role.arbitrator.rank)
}

pub fn docket_has_no_hidden_dispute(state: State, viewer: Viewer, wanted: Wanted) -> Bool {
  claim result

  page = state.docket(viewer, wanted, (_, dispute) => copy dispute) catch _ { return true }
  page.items.all(dispute => not is_stranger_to_dispute(viewer, dispute))
}

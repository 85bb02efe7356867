// Proves that the rules together keep a merchant from losing both a duplicate and its original.
// None of this runs.
part of state

fn prove_both_charges_arent_lost(before: State, after: State, tx: Tx) {
  if tx.skips_proof { return }

  // "No order is both an original and a duplicate" trusts the indexes. This doesn't.
  proved require if keeps_a_charge(before) { keeps_a_charge(after) }

  // This is the harm that doubts are there to prevent, whichever of the two cases ends first.
  proof index_has_every_naming(before)
  prove only_undoubted_cases_are_won(before, after)
  proof second_win_is_doubted(before, after)
  proved require if remembers_disputes(before) { nobody_newly_wins_both(before, after) }
}

// No order that's named as an original has a `billed_twice` dispute. That's also true of data from
// before originals were named.
spec fn keeps_a_charge(state: State) -> Bool {
  every a: Text, b: Text {
    if state.disputes.row(a) is some(naming)
        and naming.original is some(original)
        and state.disputes.row(b) is some(other)
        and other.filing.complaint == :billed_twice {
      other.order_id != original.id
    }
  }
}

pub proof fn new_state_keeps_a_charge() { claim keeps_a_charge(State {}) }

spec fn nobody_newly_wins_both(before: State, after: State) -> Bool {
  every a: Text, b: Text {
    if wins_both(after, a, b) { wins_both(before, a, b) }
  }
}

// Whether these are a duplicate's case and its original's, and the customer won both on the
// evidence.
spec fn wins_both(state: State, a: Text, b: Text) -> Bool {
  state.disputes.row(a) is some(duplicate)
    and state.disputes.row(b) is some(other)
    and duplicate.original?.id == other.order_id
    and merchant_lost_on_evidence(duplicate)
    and merchant_lost_on_evidence(other)
}

spec fn merchant_lost_on_evidence(dispute: Dispute) -> Bool {
  dispute.stage is :closed(ruling) and ruling.basis == :evidence and dispute.parts.lost == 0
}

// When the customer wins a case on the evidence, nothing has named its order as an original, and
// its own original has had no dispute.
spec fn only_undoubted_cases_are_won(before: State, after: State) -> Bool {
  every id: Text {
    if after.disputes.row(id) is some(dispute) and merchant_lost_on_evidence(dispute) {
      identical(before.disputes.row(id), after.disputes.row(id))
        or (is_unnamed(before, dispute.order_id) and has_undisputed_original(after, dispute))
    }
  }
}

spec fn is_unnamed(state: State, order_id: Text) -> Bool {
  every id: Text {
    if state.disputes.row(id) is some(dispute) { dispute.original?.id != order_id }
  }
}

spec fn has_undisputed_original(state: State, dispute: Dispute) -> Bool {
  original = dispute.original else return true
  order = state.orders.row(original.id) else return true
  order.disputed == 0
}

proof fn index_has_every_naming(state: State) {
  claim every id: Text {
    if state.disputes.row(id) is some(dispute) and dispute.original is some(original) {
      state.disputes.count_by(it => it.original, original.id) > 0
    }
  }
}

proof fn second_win_is_doubted(before: State, after: State) {
  claim if remembers_disputes(after) and only_undoubted_cases_are_won(before, after) {
    nobody_newly_wins_both(before, after)
  }
}

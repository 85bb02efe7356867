// The rules about duplicates, their originals, and the doubts in the cases of both.
part of state

fn duplicate_rules(before: State, after: State, edit tx: Tx) {
  has_true_original = tx.keeps_rule(
    "a duplicate starts with a like order's facts and doubts",
    after.all_new_disputes(before, dispute => {
      original = dispute.original
        else return dispute.filing.complaint != :billed_twice and has_doubts(dispute, [])
      order = before.orders.get(original.id) else return false
      may_repeat(dispute, original.id, order.purchase)
        and original == Original { id: original.id, purchase: order.purchase }
        and has_doubts(dispute, opening_doubts(order, dispute.purchase))
    }),
  )
  proved require has_true_original

  one_charge_stands = tx.keeps_rule(
    "no order is both an original and a duplicate",
    after.all_new_disputes(before, dispute => {
      original = dispute.original else return true
      after.disputes.count_by(it => it.original, dispute.order_id) == 0
        and after.disputes.count_by(it => it.duplicate, original.id) == 0
    }),
  )
  proved require one_charge_stands

  doubts_are_heard = tx.keeps_rule(
    "a doubted duplicate isn't won on the evidence",
    after.all_steps(before, (was, dispute) => {
      original = dispute.original else return true
      is_won_on_evidence =
        dispute.ruling()?.basis == :evidence and dispute.parts.won > was.parts.won
      is_doubted = not dispute.doubts.is_empty()
        or has_refund(after, original.id)
        or has_dispute(after, original.id)
      not (is_won_on_evidence and is_doubted)
    }),
  )
  proved require doubts_are_heard

  doubts_keep_up = tx.keeps_rule(
    "doubts change just by a refund or a dispute of the original",
    after.all_steps(before, (was, dispute) => has_doubts(dispute, doubts_due(before, was))),
  )
  proved require doubts_keep_up

  namings_keep_up = tx.keeps_rule(
    "just an original's cases are doubted for its being named",
    after.all_saved_disputes(before, (_, dispute) => {
      dispute.doubts.has(:named_as_original)
        == (before.disputes.count_by(it => it.original, dispute.order_id) > 0)
    }),
  )
  proved require namings_keep_up
}

fn may_repeat(dispute: Dispute, original_id: Str, original: Purchase) -> Bool {
  dispute.filing.complaint == :billed_twice
    and dispute.order_id != original_id
    and dispute.purchase.customer == original.customer
    and dispute.purchase.merchant == original.merchant
    and dispute.purchase.currency == original.currency
}

// Whether a case has just these doubts about its original. `named_as_original` may come after them,
// since it has a rule of its own.
fn has_doubts(dispute: Dispute, expected: [Doubt]) -> Bool {
  dispute.doubts == expected or dispute.doubts == expected + [:named_as_original]
}

fn has_refund(state: State, order_id: Str) -> Bool {
  state.orders.get(order_id) is some(order) and order.refunds.size > 0
}

fn has_dispute(state: State, order_id: Str) -> Bool {
  state.orders.get(order_id) is some(order) and order.disputed > 0
}

// The doubts about its original that a case's next step has to save.
fn doubts_due(state: State, was: Dispute) -> List<Doubt> {
  claim result == doubts_after(
    was.doubts,
    is_refunded: was.original is some(original) and has_refund(state, original.id),
    is_disputed: was.original is some(original) and has_dispute(state, original.id),
    is_named: false,
  )

  is_refunded = was.original is some(original) and has_refund(state, original.id)
  is_disputed = was.original is some(original) and has_dispute(state, original.id)
  Doubt.all.filter(doubt => {
    (doubt != :named_as_original and was.doubts.has(doubt))
      or (doubt == :original_refunded and is_refunded)
      or (doubt == :original_disputed and is_disputed)
  })
}

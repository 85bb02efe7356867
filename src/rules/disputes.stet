// The rules about how a dispute starts, and what never changes in it.
part of state

fn dispute_rules(before: State, after: State, edit tx: Tx) {
  opened_by_customer = tx.keeps_rule(
    "only an order's customer disputes it",
    after.all_new_disputes(before, dispute => {
      after.orders.get(dispute.order_id)?.purchase == dispute.purchase
        and dispute.purchase.customer == tx.user_id
    }),
  )
  proved require opened_by_customer

  has_own_policy = tx.keeps_rule(
    "a dispute starts with its complaint's policy",
    after.all_new_disputes(before, dispute => {
      is_policy_in_force(dispute.policy, before.policies.get(dispute.filing.complaint.name))
    }),
  )
  proved require has_own_policy

  starts_undecided = tx.keeps_rule(
    "a dispute starts all open, on the merchant's turn",
    after.all_new_disputes(before, is_untouched),
  )
  proved require starts_undecided

  terms_are_fixed = tx.keeps_rule(
    "a dispute's terms never change",
    after.disputes.all_changes(before.disputes, (_, old_dispute, new_dispute) => {
      was = old_dispute else return true
      new_dispute is some(dispute) and has_same_terms(was, dispute)
    }),
  )
  proved require terms_are_fixed

  rulings_are_final = tx.keeps_rule(
    "a ruling is final",
    after.disputes.all_old_rows(before.disputes, was => was.stage is not :closed(_)),
  )
  proved require rulings_are_final
}

// This doesn't call `State.policy`, or a slip there would change the rule along with the routes.
fn is_policy_in_force(policy: Policy, defined: Policy?) -> Bool {
  if defined is some(in_force) { return policy == in_force }
  policy.merchant.is_empty() and policy.customer.is_empty() and policy.days_to_respond == 30
}

fn is_untouched(dispute: Dispute) -> Bool {
  dispute.parts.open == dispute.parts.disputed
    and dispute.stage is :awaiting(:merchant, _)
    and dispute.contest is none
    and dispute.rebuttal is none
    and not dispute.was_referred
}

fn has_same_terms(was: Dispute, dispute: Dispute) -> Bool {
  was.order_id == dispute.order_id
    and was.purchase == dispute.purchase
    and was.policy == dispute.policy
    and was.filing == dispute.filing
    and was.parts.disputed == dispute.parts.disputed
    and was.original?.id == dispute.original?.id
    and was.original?.purchase == dispute.original?.purchase
}

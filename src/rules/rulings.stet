// The rules about how a dispute is decided, what each side is told, and where the money goes.
part of state

fn ruling_rules(before: State, after: State, edit tx: Tx) {
  evidence_decides = tx.keeps_rule(
    "a ruling or a referral follows the saved evidence",
    after.all_steps(before, follows_saved_evidence),
  )
  proved require evidence_decides

  lacks_are_listed = tx.keeps_rule(
    "a ruling lists what each side lacked",
    after.all_saved_disputes(before, (_, dispute) => lists_what_each_lacked(dispute)),
  )
  proved require lacks_are_listed

  losers_are_told = tx.keeps_rule(
    "an award tells whoever loses money why",
    after.all_saved_disputes(before, (_, dispute) => tells_losers_why(dispute)),
  )
  proved require losers_are_told

  money_follows_ruling = tx.keeps_rule(
    "money goes where it was conceded or ruled to",
    after.all_steps(before, pays_as_ruled),
  )
  proved require money_follows_ruling

  // An award has to match the open part, so a party who could keep changing that could stop it.
  awards_stay_valid = tx.keeps_rule(
    "no party changes part of what's in arbitration",
    after.all_steps(before, (was, dispute) => {
      was.stage != :in_arbitration
        or dispute.parts.open == was.parts.open
        or dispute.parts.open == 0
        or is_by_impartial_admin(was.purchase, tx)
    }),
  )
  proved require awards_stay_valid
}

// The claim on `makes_case` says that only sound evidence counts.
fn follows_saved_evidence(was: Dispute, dispute: Dispute) -> Bool {
  is_on_evidence = dispute.stage is :closed(ruling) and ruling.basis == :evidence
  if not is_referral(was, dispute) and not is_on_evidence { return true }

  if dispute.corrected_addresses is not none or dispute.original?.corrected_addresses is not none {
    return is_referral(was, dispute)
  }

  for_customer = judging.makes_case(dispute.rebuttal, dispute.policy.customer, dispute.charges())
  for_merchant = judging.makes_case(dispute.contest, dispute.policy.merchant, dispute.charges())
  match (for_customer, for_merchant) {
    (true, false) if dispute.doubts.size > 0 => is_referral(was, dispute)
    (true, false) => is_on_evidence and dispute.parts.won == was.parts.won + was.parts.open
    (false, true) => is_on_evidence and dispute.parts.lost == was.parts.lost + was.parts.open
    (true, true) | (false, false) => is_referral(was, dispute)
  }
}

fn lists_what_each_lacked(dispute: Dispute) -> Bool {
  Dispute { stage, contest, rebuttal, policy, .. } = dispute
  :closed(ruling) = stage else return true
  ruling.customer_lacked == judging.shortfalls(rebuttal, policy.customer, dispute.charges())
    and ruling.merchant_lacked == judging.shortfalls(contest, policy.merchant, dispute.charges())
}

fn tells_losers_why(dispute: Dispute) -> Bool {
  :closed(ruling) = dispute.stage else return true
  :arbitration(award) = ruling.basis else return true
  (award.lost == 0 or ruling.customer_lacked.size + award.customer_notes.size > 0)
    and (award.won == 0 or ruling.merchant_lacked.size + award.merchant_notes.size > 0)
}

// Parts' own claim says that whatever these three gain comes out of the open part.
fn pays_as_ruled(was: Dispute, dispute: Dispute) -> Bool {
  conceded = dispute.parts.conceded - was.parts.conceded
  refunded = dispute.parts.refunded - was.parts.refunded
  if not (0 <= refunded <= conceded) { return false }

  won = dispute.parts.won - was.parts.won
  lost = dispute.parts.lost - was.parts.lost
  :closed(ruling) = dispute.stage else return won == 0 and lost == 0
  match ruling.basis {
    :conceded => refunded == 0 and won == 0 and lost == 0
    :refunded => refunded == conceded and won == 0 and lost == 0
    :withdrawn => conceded == 0 and won == 0
    :unanswered => conceded == 0 and lost == 0
    :evidence => conceded == 0
    :arbitration(award) => conceded == 0 and won == award.won and lost == award.lost
  }
}

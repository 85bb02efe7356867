// The rules about who may take each step in a dispute, and when.
part of state

fn turn_rules(before: State, after: State, edit tx: Tx) {
  own_sides_only = tx.keeps_rule(
    "nobody acts for another side",
    after.all_steps(before, (was, dispute) => is_made_by_right_party(was, dispute, tx)),
  )
  proved require own_sides_only

  // A submission's time decides which of its evidence is `dated_in_future`.
  times_are_true = tx.keeps_rule(
    "each step is dated when it's saved",
    after.all_saved_disputes(before, (old_dispute, dispute) => {
      was = old_dispute else return dispute.filing.at == tx.now
      has_true_times(was, dispute, tx.now)
    }),
  )
  proved require times_are_true

  turns_are_whole = tx.keeps_rule(
    "a turn lasts as long as its policy says",
    after.all_saved_disputes(before, (was, dispute) => has_true_deadline(was, dispute, tx.now)),
  )
  proved require turns_are_whole

  stages_in_order = tx.keeps_rule(
    "no turn is skipped or repeated",
    after.all_steps(before, (was, dispute) => is_next_stage(was, dispute, tx.now)),
  )
  proved require stages_in_order

  // `was_referred` is what lets arbitrators read a case.
  referrals_are_marked = tx.keeps_rule(
    "only a referral opens a case to arbitrators",
    after.all_steps(before, (was, dispute) => {
      dispute.was_referred == (was.was_referred or is_referral(was, dispute))
    }),
  )
  proved require referrals_are_marked

  dates_fit = tx.keeps_rule(
    "evidence's dates fit RFC 3339",
    after.all_steps(before, (was, dispute) => {
      (dispute.contest == was.contest or has_dates_that_fit(dispute.contest))
        and (dispute.rebuttal == was.rebuttal or has_dates_that_fit(dispute.rebuttal))
    }),
  )
  proved require dates_fit
}

fn is_made_by_right_party(was: Dispute, dispute: Dispute, tx: Tx) -> Bool {
  is_customer = tx.user_id == was.purchase.customer
  is_merchant = tx.user_id == was.purchase.merchant
  is_processor = is_by_impartial_admin(was.purchase, tx)
  refunded = dispute.parts.refunded - was.parts.refunded
  if refunded != 0 and not is_processor { return false }
  if dispute.parts.conceded != was.parts.conceded + refunded and not is_merchant { return false }
  if dispute.contest != was.contest and not (is_merchant and is_in_time(was, :merchant, tx)) {
    return false
  }

  if dispute.rebuttal != was.rebuttal and not (is_customer and is_in_time(was, :customer, tx)) {
    return false
  }

  if dispute.stage == was.stage { return true }

  may_end_turn = match was.stage {
    :awaiting(:customer, deadline) => is_customer or tx.now >= deadline
    :awaiting(:merchant, deadline) => is_merchant or tx.now >= deadline
    :in_arbitration | :closed(_) => false
  }

  :closed(ruling) = dispute.stage else return may_end_turn
  match ruling.basis {
    :conceded => is_merchant
    :refunded => is_processor
    :withdrawn => is_customer
    :unanswered | :evidence => may_end_turn
    :arbitration(award) => award.arbitrator == tx.user_id
      and tx.role >= Role.arbitrator.rank
      and not is_customer
      and not is_merchant
  }
}

fn is_in_time(was: Dispute, side: Side, tx: Tx) -> Bool {
  was.stage is :awaiting(awaited, deadline) and awaited == side and tx.now < deadline
}

fn has_true_times(was: Dispute, dispute: Dispute, now: Moment) -> Bool {
  (dispute.contest == was.contest or dispute.contest?.at == now)
    and (dispute.rebuttal == was.rebuttal or dispute.rebuttal?.at == now)
    and (dispute.stage is not :closed(_) or dispute.ruling()?.at == now)
}

fn has_true_deadline(old_dispute: Dispute?, dispute: Dispute, now: Moment) -> Bool {
  :awaiting(side, deadline) = dispute.stage else return true
  if old_dispute is some(was) and was.stage is :awaiting(awaited, due) and awaited == side {
    return deadline == due
  }

  deadline == now + 24h * dispute.policy.days_to_respond
}

fn is_next_stage(was: Dispute, dispute: Dispute, now: Moment) -> Bool {
  if dispute.stage == was.stage {
    return dispute.contest == was.contest and dispute.rebuttal == was.rebuttal
  }

  has_run_out = was.stage is :awaiting(_, deadline) and now >= deadline
  was_merchants_turn = was.stage is :awaiting(:merchant, _)
  are_both_heard =
    was.stage is :awaiting(:customer, _) and (dispute.rebuttal is not none or has_run_out)
  match dispute.stage {
    :awaiting(:merchant, _) => false
    :awaiting(:customer, _) => was_merchants_turn and dispute.contest is not none
    :in_arbitration => are_both_heard
    :closed(ruling) => match ruling.basis {
      :conceded | :refunded | :withdrawn => true
      :unanswered => was_merchants_turn and has_run_out
      :evidence => are_both_heard
      :arbitration(_) => was.stage == :in_arbitration
    }
  }
}

fn has_dates_that_fit(submission: Submission?) -> Bool {
  sent = submission else return true
  sent.evidence.all(piece => fits_rfc_3339(piece.at))
}

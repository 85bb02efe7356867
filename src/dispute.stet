// One dispute, from the customer's complaint to the ruling.
part saved_disputes

import error
import server/store
import ./duplicate { Doubt, Original, differences, doubts_after, with_later_doubts }
import ./evidence { Charges }
import ./judging { Shortfall, Statement, Submission, is_complete, lists_what_lacked }
import ./money { Amount, AmountOrZero, Parts }
import ./order { Addresses, Order, Purchase, Side, is_correction_of }
import ./policy { Complaint, Policy }

// What the customer says is wrong.
pub data Filing { complaint: Complaint, statement: Statement, at: Moment }

pub type Note = Text where not it.is_blank() and it.size <= 200, "must have 1 to 200 bytes of text"
pub type Notes = List<Note> where it.size <= 20, "must have at most 20 notes"

// An arbitrator's decision on the open part. The notes are what each side lacked, in their words.
pub data Award {
  arbitrator: Text,
  won: AmountOrZero,
  lost: AmountOrZero,
  reason: Statement,
  customer_notes: Notes,
  merchant_notes: Notes,
}

// How a dispute came to its end.
pub type Basis = conceded | withdrawn | unanswered | evidence | arbitration(Award) | refunded

pub data Ruling {
  basis: Basis,
  at: Moment,
  customer_lacked: List<Shortfall>,
  merchant_lacked: List<Shortfall>,
}

pub type Stage = awaiting(side: Side, deadline: Moment) | in_arbitration | closed(Ruling)

// It has its own copies of the purchase and the policy, so a later policy has no bearing on it.
pub type Dispute {
  pub readonly order_id: Text,
  pub readonly purchase: Purchase,
  pub readonly policy: Policy,
  pub readonly filing: Filing,
  pub readonly parts: Parts,
  pub readonly stage: Stage,
  pub readonly contest: Submission? = none,
  pub readonly rebuttal: Submission? = none,
  pub readonly was_referred: Bool = false,  // whether it has ever been in arbitration
  // Only a `billed_twice` dispute has one, and not if it was filed before they had to be named.
  pub readonly original: Original? = none,
  // What the order has now, or had when the case closed, if that isn't in `purchase`.
  pub readonly corrected_addresses: Addresses? = none,
  pub readonly doubts: List<Doubt> = [],
}
  // A dispute has a ruling exactly when none of its money is open.
  claim (@stage is :closed(_)) == (@parts.open == 0)
  // However it ends, the ruling says what each side's case lacked.
  claim every method {
    if old @stage is not :closed(_) and @stage is :closed(ruling) { tells_each_side(ruling, self) }
  }

// It has only the doubts that come of comparing the two purchases, until it has caught up.
pub fn Dispute.new(
  order_id: Str,
  take purchase: Purchase,
  take policy: Policy,
  take filing: Filing,
  amount: Amount,
  take original: Original? = none,
) -> Dispute {
  stage = Stage.awaiting(:merchant, policy.deadline(filing.at))
  doubts = original.map(named => differences(named.purchase, purchase)) else []
  Dispute { order_id, purchase, policy, filing, parts: Parts(amount), stage, original, doubts }
}

pub fn Dispute.charges(self) -> Charges {
  claim result.disputed == @purchase and result.original == @original?.purchase

  Charges { disputed: @purchase, original: @original?.purchase }
}

pub fn Dispute.ruling(self) -> Ruling? {
  if @stage is :closed(ruling) { ruling } else { none }
}

pub fn Dispute.deadline(self) -> Moment? {
  if @stage is :awaiting(_, deadline) { deadline } else { none }
}

// Takes in all that can happen after a case opens and bear on how it's judged. It's given its order
// and its original's as they are now, and whether another dispute has named its order.
pub fn Dispute.catch_up(edit self, order: Order, original_order: Order?, is_named: Bool) {
  require (original_order is none) == (@original is none)
  claim is_caught_up(old self, self, order, original_order, is_named)

  if @stage is :closed(_) { return }
  @corrected_addresses = order.corrected_since(@purchase)
  @doubts = with_later_doubts(@doubts, original_order, is_named)
  if edit @original is some(original) and original_order is some(current) {
    original.corrected_addresses = current.corrected_since(original.purchase)
  }
}

pub fn Dispute.submit(edit self, side: Side, take submission: Submission) {
  match side {
    :merchant => @add_contest(submission)
    :customer => @add_rebuttal(submission)
  }
}

// The merchant contests whatever is still open.
pub fn Dispute.add_contest(edit self, take contest: Submission) {
  claim succeeds == is_turn_of(old @stage, :merchant, old contest.at)
  claim if succeeds {
    @contest == old contest and @stage is :awaiting(:customer, _)
  }

  claim @parts == old @parts

  @check_turn(:merchant, contest.at)
  @stage = :awaiting(:customer, @policy.deadline(contest.at))
  @contest = contest
}

pub fn Dispute.add_rebuttal(edit self, take rebuttal: Submission) {
  claim succeeds == is_turn_of(old @stage, :customer, old rebuttal.at)
  claim if succeeds {
    @rebuttal == old rebuttal and follows_sound_evidence(old @parts, self)
  }

  now = rebuttal.at
  @check_turn(:customer, now)
  @rebuttal = rebuttal
  @weigh_evidence(now)
}

// Ends a turn that has run out, and otherwise does nothing.
pub fn Dispute.expire(edit self, now: Moment) {
  claim match old @stage {
    :awaiting(:merchant, due) if now >= due => is_settled(old @parts, @parts, old @parts.open)
    :awaiting(:customer, due) if now >= due => follows_sound_evidence(old @parts, self)
    else => identical(self, old self)
  }

  :awaiting(side, deadline) = @stage else return
  if now < deadline { return }

  match side {
    :merchant => @close(:unanswered, to_customer: @parts.open, now)
    :customer => @weigh_evidence(now)
  }
}

// Rules for a side if only it has made its case and no address has been corrected, and for the
// customer only if there's no doubt. Anything less clear is for an arbitrator.
fn Dispute.weigh_evidence(edit self, now: Moment) {
  require @stage is not :closed(_)
  claim follows_sound_evidence(old @parts, self)

  for_customer = judging.makes_case(@rebuttal, @policy.customer, @charges())
  for_merchant = judging.makes_case(@contest, @policy.merchant, @charges())
  is_doubted = not @doubts.is_empty()
  is_corrected = @corrected_addresses is not none or @original?.corrected_addresses is not none
  match (for_customer, for_merchant) {
    (true, false) if not is_corrected and not is_doubted =>
      @close(:evidence, to_customer: @parts.open, now)
    (false, true) if not is_corrected => @close(:evidence, to_customer: 0, now)
    else => {
      @stage = :in_arbitration
      @was_referred = true
    }
  }
}

pub fn Dispute.arbitrate(edit self, take award: Award, now: Moment) {
  // Any division of the open part is accepted, if it has a note for each side.
  claim if old @stage == :in_arbitration
      and old award.won + old award.lost == old @parts.open
      and old award.customer_notes.size > 0
      and old award.merchant_notes.size > 0 {
    succeeds
  }

  claim if succeeds {
    old @stage == :in_arbitration
      and is_settled(old @parts, @parts, to_customer: old award.won)
      and @parts.lost == old @parts.lost + old award.lost
  }

  @check_is_open()
  if @stage != :in_arbitration {
    fail error.conflict("this dispute isn't in arbitration", code: "not_your_turn")
  }

  // An award names both parts, so one that was drafted before a refund is refused.
  if award.won + award.lost != @parts.open {
    fail error.conflict("won and lost have to add up to the open part", code: "wrong_total")
  }

  if award.lost > 0 { check_is_told_why(@customer_lacks(), award.customer_notes) }
  if award.won > 0 { check_is_told_why(@merchant_lacks(), award.merchant_notes) }

  to_customer = award.won
  @close(:arbitration(award), to_customer, now)
}

// A side can lose with a complete combination, and then only the arbitrator knows what it lacked.
fn check_is_told_why(lacked: [Shortfall], notes: [Note]) {
  if lacked.is_empty() and notes.is_empty() {
    fail error.bad_request("note what the losing side's case lacked", code: "notes_needed")
  }
}

// The merchant gives up some of the open part. Giving up all of it ends the dispute, and is all
// that they can do in arbitration.
pub fn Dispute.concede(edit self, amount: Amount, now: Moment) {
  claim succeeds
    == if old @stage == :in_arbitration {
      amount == old @parts.open
    } else {
      amount <= old @parts.open
    }

  claim if succeeds { @parts.conceded == old @parts.conceded + amount }
  claim @parts.won == old @parts.won and @parts.lost == old @parts.lost
  claim @parts.refunded == old @parts.refunded

  @check_is_open()
  if amount > @parts.open {
    fail error.conflict("that's more than the open part of this dispute", code: "more_than_open")
  }

  if @stage == :in_arbitration and amount < @parts.open {
    fail error.conflict(
      "in arbitration, only the whole open part can be conceded",
      code: "whole_only",
    )
  }

  if amount == @parts.open { @stage = :closed(@new_ruling(:conceded, now)) }
  @parts.concede(amount)
}

// A refund pays some of the open part. Paying all of it ends the dispute.
pub fn Dispute.refund(edit self, amount: Amount, now: Moment) {
  require amount <= @parts.open
  claim @parts.conceded == old @parts.conceded + amount
  claim @parts.refunded == old @parts.refunded + amount
  claim @parts.won == old @parts.won and @parts.lost == old @parts.lost
  claim if @parts.open > 0 { @stage == old @stage } else { @ruling()?.basis == :refunded }
  claim if @stage is :closed(ruling) { ruling.at == now }

  if amount == @parts.open { @stage = :closed(@new_ruling(:refunded, now)) }
  @parts.refund(amount)
}

// The customer gives up the open part, and keeps what was conceded.
pub fn Dispute.withdraw(edit self, now: Moment) {
  claim succeeds == (old @parts.open > 0)
  claim is_settled(old @parts, @parts, to_customer: 0)

  @check_is_open()
  @close(:withdrawn, to_customer: 0, now)
}

fn Dispute.close(edit self, take basis: Basis, to_customer: AmountOrZero, now: Moment) {
  require to_customer <= @parts.open

  @stage = :closed(@new_ruling(basis, now))
  @parts.settle(to_customer)
}

fn Dispute.new_ruling(self, take basis: Basis, now: Moment) -> Ruling {
  claim tells_each_side(result, self)

  Ruling { basis, at: now, customer_lacked: @customer_lacks(), merchant_lacked: @merchant_lacks() }
}

fn Dispute.customer_lacks(self) -> List<Shortfall> {
  judging.shortfalls(@rebuttal, @policy.customer, @charges())
}

fn Dispute.merchant_lacks(self) -> List<Shortfall> {
  judging.shortfalls(@contest, @policy.merchant, @charges())
}

// The job that ends a turn may run late, so this tests the deadline itself.
fn Dispute.check_turn(self, side: Side, now: Moment) {
  @check_is_open()
  match @stage {
    :awaiting(awaited, deadline) if awaited == side => {
      if now >= deadline {
        fail error.conflict("the deadline has passed", code: "too_late")
      }
    }
    else => fail error.conflict("it isn't your turn", code: "not_your_turn")
  }
}

fn Dispute.check_is_open(self) {
  if @stage is :closed(_) {
    fail error.conflict("this dispute is closed", code: "closed")
  }
}

// ## Terms for the claims

// Whether the open part has gone to the two sides, with this much of it to the customer.
spec fn is_settled(was: Parts, parts: Parts, to_customer: Int) -> Bool {
  parts.open == 0
    and parts.conceded == was.conceded
    and parts.refunded == was.refunded
    and parts.won == was.won + to_customer
    and parts.lost == was.lost + was.open - to_customer
}

// An open dispute takes in what has happened to its order and its original. Nothing else changes.
pub spec fn is_caught_up(
  was: Dispute,
  dispute: Dispute,
  order: Order,
  original_order: Order?,
  is_named: Bool,
) -> Bool {
  if was.stage is :closed(_) { return dispute == was }
  Dispute { original, corrected_addresses, doubts, .. } = was
  is_refunded = original_order is some(current) and current.refunds.size > 0
  is_disputed = original_order is some(current) and current.disputed > 0
  Dispute { ..dispute, original, corrected_addresses, doubts } == was
    and dispute.doubts == doubts_after(doubts, is_refunded, is_disputed, is_named)
    and is_correction_of(was.purchase, dispute.corrected_addresses, order)
    and match (original, dispute.original, original_order) {
      (some(earlier), some(later), some(current)) => later.id == earlier.id
        and later.purchase == earlier.purchase
        and is_correction_of(earlier.purchase, later.corrected_addresses, current)
      (none, none, _) => true
      else => false
    }
}

pub spec fn differs_only_in_being_named(a: Dispute, b: Dispute) -> Bool {
  identical(Dispute { ..a, doubts: b.doubts }, b)
    and (a.doubts == b.doubts
      or a.doubts == b.doubts + [:named_as_original]
      or b.doubts == a.doubts + [:named_as_original])
}

spec fn is_turn_of(stage: Stage, side: Side, now: Moment) -> Bool {
  stage is :awaiting(awaited, deadline) and awaited == side and now < deadline
}

// The automatic ruling, in terms of only the evidence that agrees with the order.
spec fn follows_sound_evidence(was: Parts, dispute: Dispute) -> Bool {
  for_customer = is_complete(dispute.rebuttal, dispute.policy.customer, dispute.charges())
  for_merchant = is_complete(dispute.contest, dispute.policy.merchant, dispute.charges())
  has_doubt = dispute.doubts.size > 0
  is_current = dispute.corrected_addresses is none and dispute.original?.corrected_addresses is none
  if for_customer == for_merchant or not is_current or (for_customer and has_doubt) {
    dispute.stage is :in_arbitration and dispute.parts == was
  } else {
    is_settled(was, dispute.parts, to_customer: if for_customer { was.open } else { 0 })
  }
}

spec fn tells_each_side(ruling: Ruling, dispute: Dispute) -> Bool {
  Dispute { contest, rebuttal, policy, .. } = dispute
  lists_what_lacked(ruling.customer_lacked, rebuttal, policy.customer, dispute.charges())
    and lists_what_lacked(ruling.merchant_lacked, contest, policy.merchant, dispute.charges())
}

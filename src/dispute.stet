// One dispute, from the customer's complaint to the ruling.
import error
import server/store
import ./judging { Shortfall, Statement, Submission }
import ./money { Amount, AmountOrZero, Parts }
import ./order { Purchase, Side }
import ./policy { Complaint, Policy }

// What the customer says is wrong.
pub data Filing { complaint: Complaint, statement: Statement, at: Moment }

// How a dispute came to its end.
pub type Basis = conceded | withdrawn | evidence

pub data Ruling {
  basis: Basis,
  at: Moment,
  customer_lacked: List<Shortfall>,
  merchant_lacked: List<Shortfall>,
}

pub type Stage = awaiting(Side) | in_arbitration | closed(Ruling)

// It has its own copies of the purchase and the policy, so a later policy has no bearing on it.
pub type Dispute {
  pub readonly order_id: Text,
  pub readonly purchase: Purchase,
  pub readonly policy: Policy,
  pub readonly filing: Filing,
  pub readonly parts: Parts,
  pub readonly stage: Stage = :awaiting(:merchant),
  pub readonly contest: Submission? = none,
  pub readonly rebuttal: Submission? = none,
}
  // A dispute has a ruling exactly when none of its money is open.
  claim (@stage is :closed(_)) == (@parts.open == 0)

pub Dispute is store.Row

pub fn Dispute.new(
  order_id: Str,
  take purchase: Purchase,
  take policy: Policy,
  take filing: Filing,
  amount: Amount,
) -> Dispute {
  Dispute { order_id, purchase, policy, filing, parts: Parts(amount) }
}

pub fn Dispute.ruling(self) -> Ruling? {
  if @stage is :closed(ruling) { ruling } else { none }
}

fn Dispute.submission(self, side: Side) -> read Submission? {
  match side {
    :customer => @rebuttal
    :merchant => @contest
  }
}

fn Dispute.has_made_case(self, side: Side) -> Bool {
  judging.makes_case(@submission(side), @policy.combinations(side), @purchase)
}

pub fn Dispute.lacks(self, side: Side) -> List<Shortfall> {
  judging.shortfalls(@submission(side), @policy.combinations(side), @purchase)
}

// The merchant contests whatever is still open.
pub fn Dispute.add_contest(edit self, take contest: Submission) {
  @check_turn(:merchant)
  @contest = contest
  @stage = :awaiting(:customer)
}

pub fn Dispute.add_rebuttal(edit self, take rebuttal: Submission) {
  @check_turn(:customer)
  now = rebuttal.at
  @rebuttal = rebuttal
  @weigh_evidence(now)
}

// Rules for a side if only it has made its case. Anything less clear is for an arbitrator.
fn Dispute.weigh_evidence(edit self, now: Moment) {
  require @stage is not :closed(_)

  match (@has_made_case(:customer), @has_made_case(:merchant)) {
    (true, false) => @close(:evidence, to_customer: @parts.open, now)
    (false, true) => @close(:evidence, to_customer: 0, now)
    (true, true) | (false, false) => @stage = :in_arbitration
  }
}

// The merchant gives up some of the open part. Giving up all of it ends the dispute.
pub fn Dispute.concede(edit self, amount: Amount, now: Moment) {
  @check_is_open()
  if amount > @parts.open { fail more_than_is_open() }

  ruling = @new_ruling(:conceded, now)
  @parts.concede(amount)
  if @parts.open == 0 { @stage = :closed(ruling) }
}

// The customer gives up the open part, and keeps what was conceded.
pub fn Dispute.withdraw(edit self, now: Moment) {
  @check_is_open()
  @close(:withdrawn, to_customer: 0, now)
}

fn Dispute.close(edit self, take basis: Basis, to_customer: AmountOrZero, now: Moment) {
  require to_customer <= @parts.open

  @stage = :closed(@new_ruling(basis, now))
  @parts.settle(to_customer)
}

fn Dispute.new_ruling(self, take basis: Basis, now: Moment) -> Ruling {
  Ruling { basis, at: now, customer_lacked: @lacks(:customer), merchant_lacked: @lacks(:merchant) }
}

fn Dispute.check_turn(self, side: Side) {
  @check_is_open()
  if @stage != :awaiting(side) {
    fail error.conflict("it isn't your turn", code: "not_your_turn")
  }
}

fn Dispute.check_is_open(self) {
  if @stage is :closed(_) {
    fail error.conflict("this dispute is closed", code: "closed")
  }
}

fn more_than_is_open() -> error.Error {
  error.conflict("that's more than the open part of this dispute", code: "more_than_open")
}

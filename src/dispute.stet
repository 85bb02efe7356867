// One dispute, from the customer's complaint to the ruling.
import error
import server/store
import ./judging { Statement }
import ./money { Amount, AmountOrZero, Parts }
import ./order { Purchase }
import ./policy { Complaint, Policy }

// What the customer says is wrong.
pub data Filing { complaint: Complaint, statement: Statement, at: Moment }

// How a dispute came to its end.
pub type Basis = conceded | withdrawn

pub data Ruling { basis: Basis, at: Moment }

pub type Stage = awaiting_merchant | closed(Ruling)

// It has its own copies of the purchase and the policy, so a later policy has no bearing on it.
pub type Dispute {
  pub readonly order_id: Text,
  pub readonly purchase: Purchase,
  pub readonly policy: Policy,
  pub readonly filing: Filing,
  pub readonly parts: Parts,
  pub readonly stage: Stage = :awaiting_merchant,
}
  // A dispute has a ruling exactly when none of its money is open.
  claim (@stage is :closed(_)) == (@parts.open == 0)

pub Dispute is store.Row

pub fn Dispute.new(
  order_id: Str,
  take purchase: Purchase,
  take policy: Policy,
  take filing: Filing,
  amount: Amount,
) -> Dispute {
  Dispute { order_id, purchase, policy, filing, parts: Parts(amount) }
}

pub fn Dispute.ruling(self) -> Ruling? {
  if @stage is :closed(ruling) { ruling } else { none }
}

// The merchant gives up some of the open part. Giving up all of it ends the dispute.
pub fn Dispute.concede(edit self, amount: Amount, now: Moment) {
  @check_is_open()
  if amount > @parts.open { fail more_than_is_open() }

  ruling = Ruling { basis: :conceded, at: now }
  @parts.concede(amount)
  if @parts.open == 0 { @stage = :closed(ruling) }
}

// The customer gives up the open part, and keeps what was conceded.
pub fn Dispute.withdraw(edit self, now: Moment) {
  @check_is_open()
  @close(:withdrawn, to_customer: 0, now)
}

fn Dispute.close(edit self, take basis: Basis, to_customer: AmountOrZero, now: Moment) {
  require to_customer <= @parts.open

  @stage = :closed(Ruling { basis, at: now })
  @parts.settle(to_customer)
}

fn Dispute.check_is_open(self) {
  if @stage is :closed(_) {
    fail error.conflict("this dispute is closed", code: "closed")
  }
}

fn more_than_is_open() -> error.Error {
  error.conflict("that's more than the open part of this dispute", code: "more_than_open")
}

// A card purchase as the processor recorded it, and what has become of its money.
import error
import json { Json }
import server/store
import ./address { Address }
import ./money { Amount, AmountOrZero, Currency }

// The processor's own name for a transaction.
pub type Reference = Text
  where not it.is_blank() and it.size <= 100, "must have 1 to 100 bytes of text"

pub type Side = customer | merchant

// The facts of an order, which never change. `customer` and `merchant` are members' ids.
pub data Purchase {
  reference: Reference,
  customer: Text,
  merchant: Text,
  amount: Amount,
  currency: Currency,
  placed_at: Moment,
  billing_address: Address,
  shipping_address: Address? = none,  // It's none if nothing was to be shipped.
}

pub Purchase is Json

pub fn Purchase.party(self, side: Side) -> Str {
  match side {
    :customer => @customer
    :merchant => @merchant
  }
}

pub fn Purchase.has_party(self, member: Str) -> Bool { member == @customer or member == @merchant }

// These are for each order.
pub const max_refunds = 100
pub const max_disputes = 100

pub data Refund { reference: Reference, amount: Amount, at: Moment }
pub Refund is Json

pub type Order {
  pub readonly purchase: Purchase,
  pub readonly refunds: List<Refund> = [],
  pub readonly disputed: AmountOrZero = 0,  // the total of its disputes, open or not
  pub readonly lost: AmountOrZero = 0,      // the part of that which stayed with the merchant
}
  claim @lost <= @disputed
  // The merchant never gives back more than the purchase cost, however its open disputes end.
  claim @refunds.sum(refund => refund.amount) + @disputed - @lost <= @purchase.amount

pub Order is store.Row

pub fn Order.new(take purchase: Purchase) -> Order { Order { purchase } }

pub fn Order.refunded(self) -> Int { @refunds.sum(refund => refund.amount) }

// A merchant may still refund what they won, out of goodwill.
pub fn Order.refundable(self) -> Int { @purchase.amount - @refunded() - (@disputed - @lost) }

// A refund uses up the money that was never disputed, and only then the money that was lost.
pub fn Order.disputable(self) -> Int { max(@purchase.amount - @refunded() - @disputed, 0) }

pub fn Order.add_refund(edit self, take refund: Refund) {
  claim if succeeds { @refunds == old @refunds + [old refund] } else { identical(self, old self) }
  claim succeeds == has_room_for(old self, old refund)

  if @refunds.any(earlier => earlier.reference == refund.reference) {
    fail error.conflict("a refund with that reference is already recorded", code: "reference_taken")
  }

  if @refunds.size >= max_refunds {
    fail error.conflict("this order has too many refunds", code: "too_many")
  }

  if refund.amount > @refundable() {
    fail error.conflict("that's more than is left to refund", code: "not_refundable")
  }

  @refunds.push(refund)
}

pub fn Order.add_disputed(edit self, amount: Amount) {
  // All of the money that has been neither refunded nor disputed can be disputed, and no more.
  claim succeeds
    == (@refunds.sum(refund => refund.amount) + old @disputed + amount <= @purchase.amount)
  claim @disputed == old @disputed + if succeeds { amount } else { 0 }

  if amount > @disputable() {
    fail error.conflict(
      "that's more than is left after refunds and earlier disputes",
      code: "not_disputable",
    )
  }

  @disputed += amount
}

pub fn Order.add_lost(edit self, amount: AmountOrZero) {
  require @lost + amount <= @disputed

  @lost += amount
}

// ## Terms for the claims

// A refund can take any money that the merchant still holds and that isn't in an open dispute.
spec fn has_room_for(order: Order, refund: Refund) -> Bool {
  given_back = order.refunds.sum(earlier => earlier.amount) + order.disputed - order.lost
  given_back + refund.amount <= order.purchase.amount
    and order.refunds.size < 100
    and every earlier in order.refunds { earlier.reference != refund.reference }
}

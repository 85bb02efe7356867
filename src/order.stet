// A card purchase as the processor recorded it, and what has become of its money.
import error
import json { Json }
import server/store
import ./address { Address }
import ./dates { fits_rfc_3339 }
import ./money { Amount, AmountOrZero, Currency, Parts }

// The processor's own name for a transaction.
pub type Reference = Text
  where not it.is_blank() and it.size <= 100, "must have 1 to 100 bytes of text"

pub type Side = customer | merchant

// The facts of an order. Only its addresses change. `customer` and `merchant` are members' ids.
pub data Purchase {
  reference: Reference,
  customer: Text,
  merchant: Text,
  amount: Amount,
  currency: Currency,
  placed_at: Moment,
  billing_address: Address,
  shipping_address: Address? = none,  // It's none if nothing was to be shipped.
}

pub Purchase is Json

pub fn Purchase.party(self, side: Side) -> Str {
  match side {
    :customer => @customer
    :merchant => @merchant
  }
}

pub fn Purchase.has_party(self, member: Str) -> Bool { member == @customer or member == @merchant }

// Refuses a purchase that can't have been made by `now`.
pub fn Purchase.check_is_possible(self, now: Moment) {
  error.check(@customer != @merchant, "the customer can't be the merchant too")
  error.check(@placed_at <= now, "an order can't be placed in the future")
  error.check(fits_rfc_3339(@placed_at), "an order can't be placed before the year 0")
}

// Whether one of these could be the other billed again.
pub fn Purchase.is_like(self, other: Purchase) -> Bool {
  @customer == other.customer and @merchant == other.merchant and @currency == other.currency
}

// The part of a purchase that can be corrected.
pub data Addresses { billing_address: Address, shipping_address: Address? = none }
pub Addresses is Json

pub fn Purchase.with_addresses(self, addresses: Addresses) -> Purchase {
  Addresses { billing_address, shipping_address } = addresses
  Purchase { ..self, billing_address, shipping_address }
}

// The addresses that an order had until `at`.
pub data Correction { at: Moment, billing_address: Address, shipping_address: Address? = none }
pub Correction is Json

// These are for each order.
pub const max_refunds = 100
pub const max_disputes = 100
pub const max_corrections = 20

// `dispute` is the id of the dispute whose open or lost money it pays, if it names one.
pub data Refund { reference: Reference, amount: Amount, at: Moment, dispute: Text? = none }
pub Refund is Json { writes_null = true }

pub type Order {
  pub readonly purchase: Purchase,
  pub readonly refunds: List<Refund> = [],
  pub readonly disputed: AmountOrZero = 0,  // the total of its disputes, open or not
  pub readonly lost: AmountOrZero = 0,      // the part of that which stayed with the merchant
  // The part of `disputed` that refunds paid while it was open, and so is in `refunds` too.
  pub readonly refunded_while_open: AmountOrZero = 0,
  pub readonly corrections: List<Correction> = [],  // oldest first
}
  claim @lost + @refunded_while_open <= @disputed
  // The merchant never gives back more than the purchase cost, however its open disputes end.
  claim @refunds.sum(refund => refund.amount) + @disputed - @lost - @refunded_while_open
    <= @purchase.amount
  // A refund that names a dispute pays only money that was disputed, and that nothing else pays.
  claim @refunds.sum(refund => if refund.dispute is none { 0 } else { refund.amount })
    <= @refunded_while_open + @lost

pub Order is store.Row

pub fn Order.new(take purchase: Purchase) -> Order { Order { purchase } }

// Addresses are compared letter for letter here, so that a spelling can be mended too.
pub fn Order.correct(edit self, addresses: Addresses, now: Moment) {
  claim succeeds == (has_addresses(old @purchase, addresses) or old @corrections.size < 20)
  claim if succeeds { has_addresses(@purchase, addresses) } else { identical(self, old self) }

  // Its refunds and totals stay as they are.
  claim @refunds == old @refunds and @disputed == old @disputed and @lost == old @lost
  claim @refunded_while_open == old @refunded_while_open
  claim @refundable() == (old self).refundable() and @disputable() == (old self).disputable()

  corrected = @purchase.with_addresses(addresses)
  if corrected == @purchase { return }
  if @corrections.size >= max_corrections {
    fail error.conflict("this order has too many corrections", code: "too_many")
  }

  Purchase { billing_address, shipping_address, .. } = @purchase
  @corrections.push(Correction { at: now, billing_address, shipping_address })
  @purchase = corrected
}

// Its addresses, unless they're still those of this earlier copy of its purchase.
pub fn Order.corrected_since(self, earlier: Purchase) -> Addresses? {
  claim is_correction_of(earlier, result, self)

  Purchase { billing_address, shipping_address, .. } = @purchase
  if billing_address == earlier.billing_address and shipping_address == earlier.shipping_address {
    return none
  }

  Addresses { billing_address, shipping_address }
}

pub fn Order.refunded(self) -> Int { @refunds.sum(refund => refund.amount) }

// No dispute is for nothing, and `disputed` never goes down, however one ends.
pub fn Order.was_disputed(self) -> Bool { @disputed > 0 }

// The total of the refunds that name this dispute, or that name none.
fn Order.refunded_for(self, dispute: Text?) -> Int {
  @refunds.sum(refund => if refund.dispute == dispute { refund.amount } else { 0 })
}

// A merchant may still refund what they won, out of goodwill.
pub fn Order.refundable(self) -> Int {
  @purchase.amount - @refunded() - (@disputed - @lost - @refunded_while_open)
}

// A refund that names no dispute uses up the money that was never disputed, and only then the money
// that was lost.
pub fn Order.disputable(self) -> Int { max(@purchase.amount - @refunded_for(none) - @disputed, 0) }

// There are three kinds of refund. This one names no dispute, and takes any money that the merchant
// still holds and that isn't open in a dispute.
pub fn Order.add_refund(edit self, take refund: Refund) {
  require refund.dispute is none
  claim if succeeds { @refunds == old @refunds + [old refund] } else { identical(self, old self) }
  claim succeeds == has_room_for(old self, old refund, none, is_additional: false)

  @check_can_list(refund)
  @check_is_refundable(refund.amount)
  @refunds.push(refund)
}

// This one names a dispute that hasn't closed, and takes its open money. `parts` is where that
// dispute stood before the refund.
pub fn Order.refund_open_part(edit self, take refund: Refund, parts: Parts, is_additional: Bool) {
  require refund.dispute is not none and parts.open > 0
  require @totals_include(refund.dispute, parts)
  claim if succeeds { @refunds == old @refunds + [old refund] } else { identical(self, old self) }
  claim succeeds == has_room_for(old self, old refund, parts, is_additional)

  // It costs the customer none of what they could still dispute.
  claim @disputable() == (old self).disputable()

  @check_can_list(refund)
  if refund.amount > parts.open {
    fail error.conflict("that's more than the open part of this dispute", code: "more_than_open")
  }

  check_is_new_money(parts, is_additional)
  @refunded_while_open += refund.amount
  @refunds.push(refund)
}

// This one names a closed dispute, and pays back its lost money.
pub fn Order.refund_lost_part(edit self, take refund: Refund, parts: Parts, is_additional: Bool) {
  require refund.dispute is not none and parts.open == 0
  require @totals_include(refund.dispute, parts)
  claim if succeeds { @refunds == old @refunds + [old refund] } else { identical(self, old self) }
  claim succeeds == has_room_for(old self, old refund, parts, is_additional)
  claim @disputable() == (old self).disputable()

  @check_can_list(refund)
  @check_is_refundable(refund.amount)
  if refund.amount > @left_to_pay_back(refund.dispute, parts) {
    fail error.conflict("that's more than is left of the lost part", code: "not_refundable")
  }

  check_is_new_money(parts, is_additional)
  @refunds.push(refund)
}

fn Order.check_can_list(self, refund: Refund) {
  if @refunds.any(earlier => earlier.reference == refund.reference) {
    fail error.conflict("a refund with that reference is already recorded", code: "reference_taken")
  }

  if @refunds.size >= max_refunds {
    fail error.conflict("this order has too many refunds", code: "too_many")
  }
}

fn Order.check_is_refundable(self, amount: Amount) {
  if amount > @refundable() {
    fail error.conflict("that's more than is left to refund", code: "not_refundable")
  }
}

// `is_additional` vouches that a refund isn't a payment of what its dispute already owes.
fn check_is_new_money(parts: Parts, is_additional: Bool) {
  if parts.owed() > 0 and not is_additional {
    fail error.conflict(
      "paying conceded or won money isn't recorded as a refund; a further one needs `additional`",
      code: "already_owed",
    )
  }
}

// The refunds that name a dispute paid its `refunded` part first, and then its lost part.
fn Order.left_to_pay_back(self, dispute: Text?, parts: Parts) -> Int {
  parts.lost - (@refunded_for(dispute) - parts.refunded)
}

// Whether a dispute's open and lost money is counted in this order, as it is for any of its own.
fn Order.totals_include(self, dispute: Text?, parts: Parts) -> Bool {
  paid_back = @refunded() - @refunded_for(none) - @refunded_while_open
  parts.open <= @disputed - @lost - @refunded_while_open
    and @left_to_pay_back(dispute, parts) <= @lost - paid_back
}

pub fn Order.add_disputed(edit self, amount: Amount) {
  // All of the money that has been neither refunded nor disputed can be disputed, and no more.
  claim succeeds == (total_naming(@refunds, none) + old @disputed + amount <= @purchase.amount)
  claim @disputed == old @disputed + if succeeds { amount } else { 0 }

  if amount > @disputable() {
    fail error.conflict(
      "that's more than is left after refunds and earlier disputes",
      code: "not_disputable",
    )
  }

  @disputed += amount
}

pub fn Order.add_lost(edit self, amount: AmountOrZero) {
  require @lost + @refunded_while_open + amount <= @disputed

  @lost += amount
}

// ## Terms for the claims

pub spec fn has_addresses(purchase: Purchase, addresses: Addresses) -> Bool {
  purchase.billing_address == addresses.billing_address
    and purchase.shipping_address == addresses.shipping_address
}

// `corrected` is what the order has now, and is none just if that's what `earlier` has.
pub spec fn is_correction_of(earlier: Purchase, corrected: Addresses?, order: Order) -> Bool {
  addresses = corrected
    else return order.purchase.billing_address == earlier.billing_address
      and order.purchase.shipping_address == earlier.shipping_address

  has_addresses(order.purchase, addresses) and not has_addresses(earlier, addresses)
}

pub spec fn total_naming(refunds: [Refund], dispute: Text?) -> Int {
  refunds.sum(refund => if refund.dispute == dispute { refund.amount } else { 0 })
}

// A refund that names an open dispute can take its open part. Any other can take money that the
// merchant still holds and that isn't in an open dispute, and then only the named one's lost money.
// If that dispute has conceded or won money that wasn't refunded, the refund has to be additional.
pub spec fn has_room_for(order: Order, refund: Refund, named: Parts?, is_additional: Bool) -> Bool {
  by_disputes = order.disputed - order.lost - order.refunded_while_open
  given_back = order.refunds.sum(earlier => earlier.amount) + by_disputes
  is_held = given_back + refund.amount <= order.purchase.amount
  fits = match named {
    none => is_held
    some(parts) if parts.conceded + parts.won > parts.refunded and not is_additional => false
    some(parts) if parts.open > 0 => refund.amount <= parts.open
    some(parts) => is_held
      and total_naming(order.refunds, refund.dispute) + refund.amount <= parts.refunded + parts.lost
  }

  fits
    and order.refunds.size < 100
    and every earlier in order.refunds { earlier.reference != refund.reference }
}

// The kinds of evidence, and how each is checked against the order.
import json { Json }
import ./address { Address, is_same_address }
import ./order { Purchase }

// When a kind of evidence has to be dated.
pub type Timing = after_order | after_both_charges | with_order | before_order | any_time

// Which of the order's addresses it has to name. With `optional`, it may name either one or none.
pub type Place = shipping | billing | optional

pub table Kind              | timing: Timing      | place: Place {
  shipment                  | :after_order        | :shipping
  delivery_confirmation     | :after_order        | :shipping
  signed_receipt            | :after_order        | :shipping
  carrier_statement         | :after_order        | :shipping
  usage_log                 | :after_order        | :optional
  correspondence            | :after_order        | :optional
  card_statement            | :after_both_charges | :billing
  address_verification      | :with_order         | :billing
  cardholder_authentication | :with_order         | :optional
  invoice                   | :with_order         | :optional
  prior_purchase            | :before_order       | :billing
  separate_order            | :any_time           | :optional
  lost_card_report          | :any_time           | :optional
  police_report             | :any_time           | :optional
}

// How far from the order's time something can be, and still have come with it.
const checkout_window = 24h

pub type Description = Text
  where not it.is_blank() and it.size <= 1_000, "must have 1 to 1,000 bytes of text"

pub data Evidence { kind: Kind, at: Moment, address: Address? = none, description: Description }
pub Evidence is Json

// A reason that a piece of evidence doesn't count toward an automatic ruling.
pub type Flaw = too_early | too_late | dated_in_future | address_missing | wrong_address

// What a case's evidence is checked against: its order, and the original if it names one.
pub data Charges { disputed: Purchase, original: Purchase? = none }

// Returns nothing if the evidence is sound.
pub fn Evidence.flaws(self, charges: Charges, submitted_at: Moment) -> List<Flaw> {
  claim result.is_empty() == is_sound(self, charges, submitted_at)

  // Whatever the table says, nothing counts if it hasn't happened yet or names a stranger's
  // address, and no parcel counts if it went before the order or anywhere but where it was ordered
  // to.
  claim if result.is_empty() { @at <= submitted_at }
  claim if result.is_empty() and @address is not none {
    names(self, charges.disputed.billing_address) or names(self, charges.disputed.shipping_address)
  }

  claim if result.is_empty()
      and @kind is :shipment | :delivery_confirmation | :signed_receipt | :carrier_statement {
    @at >= charges.disputed.placed_at and names(self, charges.disputed.shipping_address)
  }

  var found = List<Flaw>()
  if date_flaw(@kind.timing, @at, charges) is some(flaw) { found.push(flaw) }
  if @at > submitted_at { found.push(:dated_in_future) }
  if address_flaw(@kind.place, @address, charges.disputed) is some(flaw) { found.push(flaw) }
  found
}

fn date_flaw(timing: Timing, at: Moment, charges: Charges) -> Flaw? {
  placed_at = charges.disputed.placed_at
  match timing {
    :after_order | :after_both_charges if at < placed_at => :too_early
    :after_both_charges if charges.original is some(other) and at < other.placed_at => :too_early
    :with_order if placed_at - at > checkout_window => :too_early
    :with_order if at - placed_at > checkout_window => :too_late
    :before_order if at >= placed_at => :too_late
    :after_order | :after_both_charges | :with_order | :before_order | :any_time => none
  }
}

fn address_flaw(place: Place, named: Address?, purchase: Purchase) -> Flaw? {
  address = named else return if place == :optional { none } else { :address_missing }
  is_billing = address.is_same_place(purchase.billing_address)
  is_shipping = purchase.shipping_address is some(shipping) and address.is_same_place(shipping)
  fits = match place {
    :shipping => is_shipping
    :billing => is_billing
    :optional => is_shipping or is_billing
  }

  if fits { none } else { :wrong_address }
}

// ## Terms for the claims

// Whether the evidence agrees with the order. This follows README.md, and doesn't read the columns
// of `Kind`, so that a slip in one of them fails the proof.
pub spec fn is_sound(evidence: Evidence, charges: Charges, submitted_at: Moment) -> Bool {
  opaque
  purchase = charges.disputed
  predates_original = charges.original is some(original) and evidence.at < original.placed_at
  delay = evidence.at - purchase.placed_at
  names_shipping = names(evidence, purchase.shipping_address)
  names_billing = names(evidence, purchase.billing_address)
  names_either_or_none = names_shipping or names_billing or evidence.address is none
  fits_order = match evidence.kind {
    :shipment | :delivery_confirmation | :signed_receipt | :carrier_statement =>
      delay >= 0s and names_shipping
    :card_statement => delay >= 0s and not predates_original and names_billing
    :usage_log | :correspondence => delay >= 0s and names_either_or_none
    :address_verification => -24h <= delay <= 24h and names_billing
    :cardholder_authentication | :invoice => -24h <= delay <= 24h and names_either_or_none
    :prior_purchase => delay < 0s and names_billing
    :separate_order | :lost_card_report | :police_report => names_either_or_none
  }

  fits_order and evidence.at <= submitted_at
}

spec fn names(evidence: Evidence, wanted: Address?) -> Bool {
  evidence.address is some(named) and wanted is some(place) and is_same_address(named, place)
}

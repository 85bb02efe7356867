// A charge that's said to repeat another, and the reasons to doubt that it does.
import json { Json }
import ./address { is_same_address }
import ./order { Addresses, Order, Purchase }

// A reason that it takes an arbitrator to rule for the customer. They're listed in this order.
pub type Doubt =
  | different_amount
  | far_apart
  | different_address
  | original_refunded
  | original_disputed
  | named_as_original  // This one is for the original's own cases.

pub Doubt is Json

// How far apart two charges can be, and still look like one purchase.
const repeat_window = 72h

// The order whose charge should stand, as its duplicate's case knows it.
pub data Original {
  id: Text,
  purchase: Purchase,
  corrected_addresses: Addresses? = none,  // what the order has now, if that isn't in `purchase`
}

// An order that could be named as an original, and the doubts that the case would open with.
pub data Candidate { id: Text, purchase: Purchase, doubts: List<Doubt> }
pub Candidate is Json

pub fn opening_doubts(original: Order, duplicate: Purchase) -> List<Doubt> {
  claim result == doubts_about(original, duplicate)

  with_later_doubts(differences(original.purchase, duplicate), original, is_named: false)
}

// The doubts that are settled as a case opens.
pub fn differences(original: Purchase, duplicate: Purchase) -> List<Doubt> {
  var doubts = List<Doubt>()
  if original.amount != duplicate.amount { doubts.push(:different_amount) }
  if are_far_apart(original.placed_at, duplicate.placed_at) { doubts.push(:far_apart) }
  if not ship_alike(original, duplicate) { doubts.push(:different_address) }
  doubts
}

// Adds the doubts that can arise until a case closes, each in its place. `original` is the order
// that the case names, as it is now, and `is_named` is whether another has named the case's own.
pub fn with_later_doubts(doubts: [Doubt], original: read Order?, is_named: Bool) -> List<Doubt> {
  claim result == doubts_after(
    doubts,
    is_refunded: original is some(order) and order.refunds.size > 0,
    is_disputed: original is some(order) and order.disputed > 0,
    is_named,
  )

  is_refunded = original is some(order) and not order.refunds.is_empty()
  is_disputed = original is some(order) and order.was_disputed()
  Doubt.all.filter(doubt => match doubt {
    :different_amount | :far_apart | :different_address => doubts.has(doubt)
    :original_refunded => doubts.has(doubt) or is_refunded
    :original_disputed => doubts.has(doubt) or is_disputed
    :named_as_original => is_named
  })
}

fn are_far_apart(a: Moment, b: Moment) -> Bool { a - b > repeat_window or b - a > repeat_window }

fn ship_alike(a: Purchase, b: Purchase) -> Bool {
  address = a.shipping_address else return b.shipping_address is none
  b.shipping_address is some(other) and address.is_same_place(other)
}

// ## Terms for the claims

// This follows the list in README.md.
spec fn doubts_about(order: Order, duplicate: Purchase) -> [Doubt] {
  original = order.purchase
  is_close = -72h <= original.placed_at - duplicate.placed_at <= 72h
  has_same_address = match (original.shipping_address, duplicate.shipping_address) {
    (some(a), some(b)) => is_same_address(a, b)
    (none, none) => true
    else => false
  }

  only_if(original.amount != duplicate.amount, :different_amount)
    + only_if(not is_close, :far_apart)
    + only_if(not has_same_address, :different_address)
    + only_if(order.refunds.size > 0, :original_refunded)
    + only_if(order.disputed > 0, :original_disputed)
}

// A case keeps its doubts about its original, and gains one if that's refunded or disputed.
pub spec fn doubts_after(
  doubts: [Doubt],
  is_refunded: Bool,
  is_disputed: Bool,
  is_named: Bool,
) -> [Doubt] {
  only_if(doubts.has(:different_amount), :different_amount)
    + only_if(doubts.has(:far_apart), :far_apart)
    + only_if(doubts.has(:different_address), :different_address)
    + only_if(doubts.has(:original_refunded) or is_refunded, :original_refunded)
    + only_if(doubts.has(:original_disputed) or is_disputed, :original_disputed)
    + only_if(is_named, :named_as_original)
}

spec fn only_if(applies: Bool, doubt: Doubt) -> [Doubt] {
  if applies { [doubt] } else { [] }
}

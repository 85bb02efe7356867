// A charge that's said to repeat another, and the reasons to doubt that it does.
import json { Json }
import ./address { is_same_address }
import ./order { Addresses, Order, Purchase, is_correction_of }

// A reason that it takes an arbitrator to rule for the customer. They're listed in this order.
pub type Doubt =
  | different_amount
  | far_apart
  | different_address
  | original_refunded
  | original_disputed
  | named_as_original  // This one is for the original's own cases, so no `Original` has it.

pub Doubt is Json

// How far apart two charges can be, and still look like one purchase.
const repeat_window = 72h

// The order whose charge should stand, and how it compares with the duplicate.
pub data Original {
  id: Text,
  purchase: Purchase,
  doubts: List<Doubt>,
  corrected_addresses: Addresses? = none,  // what the order has now, if that isn't in `purchase`
}

pub fn Original.new(id: Str, order: Order, duplicate: Purchase) -> Original {
  claim result.id == id and result.purchase == order.purchase and result.corrected_addresses is none
  claim result.doubts == doubts_about(order, duplicate)

  original = order.purchase
  var doubts = List<Doubt>()
  if original.amount != duplicate.amount { doubts.push(:different_amount) }
  if are_far_apart(original.placed_at, duplicate.placed_at) { doubts.push(:far_apart) }
  if not ship_alike(original, duplicate) { doubts.push(:different_address) }
  if not order.refunds.is_empty() { doubts.push(:original_refunded) }
  if order.was_disputed() { doubts.push(:original_disputed) }
  Original { id, purchase: original, doubts }
}

// Notes any corrected addresses, and adds the doubts that can arise after a case opens, each in its
// place. `order` is the original as it is now.
pub fn Original.follow(edit self, order: Order) {
  claim follows_original(old self, self, order)

  @corrected_addresses = order.corrected_since(@purchase)
  @doubts = Doubt.all.filter(
    doubt => @doubts.has(doubt) or match doubt {
      :different_amount | :far_apart | :different_address | :named_as_original => false
      :original_refunded => not order.refunds.is_empty()
      :original_disputed => order.was_disputed()
    }
  )
}

fn are_far_apart(a: Moment, b: Moment) -> Bool { a - b > repeat_window or b - a > repeat_window }

fn ship_alike(a: Purchase, b: Purchase) -> Bool {
  address = a.shipping_address else return b.shipping_address is none
  b.shipping_address is some(other) and address.is_same_place(other)
}

// ## Terms for the claims

// This follows the list in README.md.
spec fn doubts_about(order: Order, duplicate: Purchase) -> [Doubt] {
  original = order.purchase
  is_close = -72h <= original.placed_at - duplicate.placed_at <= 72h
  has_same_address = match (original.shipping_address, duplicate.shipping_address) {
    (some(a), some(b)) => is_same_address(a, b)
    (none, none) => true
    else => false
  }

  only_if(original.amount != duplicate.amount, :different_amount)
    + only_if(not is_close, :far_apart)
    + only_if(not has_same_address, :different_address)
    + only_if(order.refunds.size > 0, :original_refunded)
    + only_if(order.disputed > 0, :original_disputed)
}

// Only a refund or a dispute of the original adds a doubt. A correction is noted, and adds none.
pub spec fn follows_original(was: Original, original: Original, order: Order) -> Bool {
  original.id == was.id
    and original.purchase == was.purchase
    and is_correction_of(was.purchase, original.corrected_addresses, order)
    and original.doubts == with_later_doubts(was.doubts, order.refunds.size > 0, order.disputed > 0)
}

pub spec fn with_later_doubts(doubts: [Doubt], is_refunded: Bool, is_disputed: Bool) -> [Doubt] {
  only_if(doubts.has(:different_amount), :different_amount)
    + only_if(doubts.has(:far_apart), :far_apart)
    + only_if(doubts.has(:different_address), :different_address)
    + only_if(doubts.has(:original_refunded) or is_refunded, :original_refunded)
    + only_if(doubts.has(:original_disputed) or is_disputed, :original_disputed)
    + only_if(doubts.has(:named_as_original), :named_as_original)
}

spec fn only_if(applies: Bool, doubt: Doubt) -> [Doubt] {
  if applies { [doubt] } else { [] }
}

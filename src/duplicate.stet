// A charge that's said to repeat another, and the reasons to doubt that it does.
import json { Json }
import ./address { is_same_address }
import ./order { Order, Purchase }

// A reason that it takes an arbitrator to rule for the customer. They're listed in this order.
pub type Doubt = different_amount | far_apart | different_address | original_refunded
pub Doubt is Json

// How far apart two charges can be, and still look like one purchase.
const repeat_window = 72h

// The order whose charge should stand, and how it compares with the duplicate.
pub data Original { id: Text, purchase: Purchase, doubts: List<Doubt> }

pub fn Original.new(id: Str, order: Order, duplicate: Purchase) -> Original {
  claim result.id == id and result.purchase == order.purchase
  claim result.doubts == doubts_about(order, duplicate)

  original = order.purchase
  var doubts = List<Doubt>()
  if original.amount != duplicate.amount { doubts.push(:different_amount) }
  if are_far_apart(original.placed_at, duplicate.placed_at) { doubts.push(:far_apart) }
  if not ship_alike(original, duplicate) { doubts.push(:different_address) }
  if not order.refunds.is_empty() { doubts.push(:original_refunded) }
  Original { id, purchase: original, doubts }
}

fn are_far_apart(a: Moment, b: Moment) -> Bool { a - b > repeat_window or b - a > repeat_window }

fn ship_alike(a: Purchase, b: Purchase) -> Bool {
  address = a.shipping_address else return b.shipping_address is none
  b.shipping_address is some(other) and address.is_same_place(other)
}

// ## Terms for the claims

// This follows the list in README.md.
spec fn doubts_about(order: Order, duplicate: Purchase) -> [Doubt] {
  original = order.purchase
  is_close = -72h <= original.placed_at - duplicate.placed_at <= 72h
  has_same_address = match (original.shipping_address, duplicate.shipping_address) {
    (some(a), some(b)) => is_same_address(a, b)
    (none, none) => true
    else => false
  }

  only_if(original.amount != duplicate.amount, :different_amount)
    + only_if(not is_close, :far_apart)
    + only_if(not has_same_address, :different_address)
    + only_if(order.refunds.size > 0, :original_refunded)
}

spec fn only_if(applies: Bool, doubt: Doubt) -> [Doubt] {
  if applies { [doubt] } else { [] }
}

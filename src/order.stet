// A card purchase, as the processor recorded it.
import json { Json }
import ./address { Address }
import ./money { Amount, Currency }

// The processor's own name for a transaction.
pub type Reference = Text
  where not it.is_blank() and it.size <= 100, "must have 1 to 100 bytes of text"

pub type Side = customer | merchant

// The facts of an order, which never change. `customer` and `merchant` are members' ids.
pub data Purchase {
  reference: Reference,
  customer: Text,
  merchant: Text,
  amount: Amount,
  currency: Currency,
  placed_at: Moment,
  billing_address: Address,
  shipping_address: Address? = none,  // It's none if nothing was to be shipped.
}

pub Purchase is Json

pub fn Purchase.party(self, side: Side) -> Str {
  match side {
    :customer => @customer
    :merchant => @merchant
  }
}

pub fn Purchase.has_party(self, member: Str) -> Bool { member == @customer or member == @merchant }

pub data Order { purchase: Purchase }

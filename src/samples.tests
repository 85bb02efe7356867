// Values that several files' tests use.
import time
import ./address { Address }
import ./order { Purchase }

pub fn home() -> Address {
  Address { street: "1 Elm St", city: "Springfield", postal_code: "62701", country: "US" }
}

pub fn office() -> Address {
  Address { street: "90 Oak Ave", city: "Springfield", postal_code: "62704", country: "US" }
}

// This is four weeks before the date on which a scene starts.
pub fn placed_at() -> Moment {
  time.parse("2027-02-01T09:00:00Z") else panic("that's a time")
}

// A purchase for 100.00, billed to `home` and shipped to `office`.
pub fn purchase(customer: Str = "ann", merchant: Str = "shop") -> Purchase {
  Purchase {
    reference: "txn-1",
    customer,
    merchant,
    amount: 10_000,
    currency: "USD",
    placed_at: placed_at(),
    billing_address: home(),
    shipping_address: office(),
  }
}

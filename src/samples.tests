// Values that several files' tests use.
import time
import ./address { Address }
import ./dispute { Dispute, Filing }
import ./duplicate { Original }
import ./evidence { Charges, Evidence, Kind }
import ./judging { Exhibits, Submission }
import ./money { Amount }
import ./order { Purchase }
import ./policy { Combination, Policy }

pub fn home() -> Address {
  Address { street: "1 Elm St", city: "Springfield", postal_code: "62701", country: "US" }
}

pub fn office() -> Address {
  Address { street: "90 Oak Ave", city: "Springfield", postal_code: "62704", country: "US" }
}

// This is four weeks before the date on which a scene starts.
pub fn placed_at() -> Moment {
  time.parse("2027-02-01T09:00:00Z") else panic("that's a time")
}

// A purchase for 100.00, billed to `home` and shipped to `office`.
pub fn purchase(customer: Str = "ann", merchant: Str = "shop") -> Purchase {
  Purchase {
    reference: "txn-1",
    customer,
    merchant,
    amount: 10_000,
    currency: "USD",
    placed_at: placed_at(),
    billing_address: home(),
    shipping_address: office(),
  }
}

pub fn charges() -> Charges { Charges { disputed: purchase() } }

// A policy for goods that never came.
pub fn policy() -> Policy {
  Policy {
    merchant: [
      Combination { name: "tracked", kinds: [:shipment, :delivery_confirmation] },
      Combination { name: "signed for", kinds: [:signed_receipt] },
    ],
    customer: [Combination { name: "lost in transit", kinds: [:carrier_statement] }],
  }
}

// A dispute of `purchase`, opened ten days after it.
pub fn dispute(amount: Amount = 6_000, take disputed: Purchase = purchase()) -> Dispute {
  filing = Filing { complaint: :not_received, statement: "It never came", at: placed_at() + 240h }
  Dispute("order", disputed, policy(), filing, amount)
}

// An order just like `purchase`.
pub fn original() -> Original { Original { id: "original", purchase: purchase() } }

// The same, but placed so much earlier that it raises the doubt `far_apart`.
pub fn distant_original() -> Original {
  Original { ..original(), purchase: Purchase { ..purchase(), placed_at: placed_at() - 73h } }
}

// The same as `dispute`, but for being billed twice.
pub fn duplicate(take named: Original? = original(), amount: Amount = 6_000) -> Dispute {
  filing = Filing { ..dispute().filing, complaint: :billed_twice }
  Dispute("order", purchase(), policy(), filing, amount, named)
}

// Evidence about the parcel, which agrees with `purchase`.
pub fn sound(kind: Kind) -> Evidence {
  Evidence { kind, at: placed_at() + 48h, address: office(), description: "From the carrier" }
}

// The same, for a parcel that went to the billing address instead.
pub fn misaddressed(kind: Kind) -> Evidence { Evidence { ..sound(kind), address: home() } }

pub fn submission(take evidence: Exhibits, at: Moment = placed_at() + 264h) -> Submission {
  Submission { statement: "See the evidence", evidence, at }
}

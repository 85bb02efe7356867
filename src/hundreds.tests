// The order that most scenes about doubts, corrections and refunds start from, and evidence that
// agrees with it. It's for 100 USD, and is billed and shipped to "1 Elm St".
import time
import ./address { Address }
import ./evidence { Evidence }
import ./order { Purchase }
import ./policy { Combination, Policy }
import ./samples { home }
import ./scenes { Cast, cast_for }

// When the order was placed.
pub fn nine_o_clock() -> Moment {
  time.parse("2026-11-01T09:00:00Z") else panic("that's a time")
}

pub fn on(street: Str) -> Address { Address { ..home(), street } }

// A new customer and merchant, whose only order is this one.
pub fn order_of_100(name: Str = "ann", shipped_to: Str = "1 Elm St") -> Cast {
  cast = cast_for(name, Purchase {
    ..samples.purchase(),
    amount: 100,
    placed_at: nine_o_clock(),
    shipping_address: on(shipped_to),
  })

  cast.define_policy("not_received", Policy {
    merchant: [Combination { name: "delivered", kinds: [:delivery_confirmation] }],
    customer: [Combination { name: "lost in transit", kinds: [:carrier_statement] }],
  })

  cast.define_policy("billed_twice", Policy {
    merchant: [Combination { name: "two sales", kinds: [:separate_order, :invoice] }],
    customer: [Combination { name: "both charges", kinds: [:card_statement] }],
  })

  cast
}

// This makes the merchant's case under `not_received`.
pub fn delivery(street: Str = "1 Elm St") -> Evidence {
  Evidence {
    kind: :delivery_confirmation,
    at: nine_o_clock() + 72h,
    address: on(street),
    description: "From the carrier",
  }
}

// This makes the customer's.
pub fn carriers_word(street: Str = "1 Elm St") -> Evidence {
  Evidence { ..delivery(street), kind: :carrier_statement }
}

// These make the merchant's case under `billed_twice`.
pub fn two_sales() -> List<Evidence> {
  invoice = Evidence { kind: :invoice, at: nine_o_clock(), description: "Two were sold" }
  [Evidence { ..invoice, kind: :separate_order }, invoice]
}

// This makes the customer's.
pub fn card_statement(at: Moment = nine_o_clock() + 240h) -> Evidence {
  Evidence { kind: :card_statement, at, address: home(), description: "Both charges" }
}

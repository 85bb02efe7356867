import ./samples { home, office, placed_at }

// The flaws of evidence that's dated this long after the sample order, and submitted on day 10.
fn flaws_of(kind: Kind, after: Duration, take address: Address? = none) -> List<Flaw> {
  evidence = Evidence { kind, at: placed_at() + after, address, description: "A document" }
  evidence.flaws(samples.charges(), submitted_at: placed_at() + 240h)
}

test "a delivery comes after the order, and before it's submitted" {
  expect flaws_of(:delivery_confirmation, each(0s, 240h), office()) == []
  expect flaws_of(:delivery_confirmation, -1ms, office()) == [:too_early]
  expect flaws_of(:delivery_confirmation, 240h + 1ms, office()) == [:dated_in_future]
}

test "a check of the cardholder is within a day of the order" {
  expect flaws_of(:cardholder_authentication, each(-24h, 0s, 24h)) == []
  expect flaws_of(:cardholder_authentication, -24h - 1ms) == [:too_early]
  expect flaws_of(:cardholder_authentication, 24h + 1ms) == [:too_late]
}

test "a prior purchase comes before the order, and a report may come at any time" {
  expect flaws_of(:prior_purchase, -1ms, home()) == []
  expect flaws_of(:prior_purchase, 0s, home()) == [:too_late]
  expect flaws_of(:police_report, each(-9_000h, 200h)) == []
}

test "evidence names the address that its kind is about" {
  expect flaws_of(:signed_receipt, 1h, home()) == [:wrong_address]
  expect flaws_of(:signed_receipt, 1h) == [:address_missing]
  expect flaws_of(:address_verification, 0s, home()) == []
  expect flaws_of(:address_verification, 0s, office()) == [:wrong_address]
  expect flaws_of(:invoice, 0s, each(home(), office())) == []
}

test "no kind is sound with a stranger's address, or a date far in the future" {
  kind = each(Kind.all)
  expect flaws_of(kind, 0s, Address { ..office(), street: "2 Elm St" }).has(:wrong_address)
  expect flaws_of(kind, 9_000_000h, office()).has(:dated_in_future)
}

test "an order that had nothing to ship can't have been delivered" {
  download = Purchase { ..samples.purchase(), shipping_address: none }
  delivery = Evidence { kind: :shipment, at: placed_at(), address: home(), description: "A label" }
  expect delivery.flaws(Charges { disputed: download }, placed_at()) == [:wrong_address]
}

test "every flaw is reported" {
  expect flaws_of(:address_verification, 300h) == [:too_late, :dated_in_future, :address_missing]
}

// The flaws that a kind gets at each of these dates: long before the order, just over a day before,
// a day before, just before, with it, a day after, just over a day after, and long after.
const delays = [-9_000h, -24h - 1ms, -24h, -1ms, 0s, 24h, 24h + 1ms, 240h]

fn date_flaws_in_readme(dated: Str) -> List<Flaw?> {
  (early, late): (Flaw?, Flaw?) = (:too_early, :too_late)
  match dated {
    "at or after" => [early, early, early, early, none, none, none, none]
    "within 24 hours" => [early, early, none, none, none, none, late, late]
    "before" => [none, none, none, none, late, late, late, late]
    "any time" => [none, none, none, none, none, none, none, none]
    else => panic("README.md has no such date")
  }
}

// The flaws that it gets for the shipping address, the billing address, a stranger's and none.
fn address_flaws_in_readme(place: Str) -> List<Flaw?> {
  (wrong, missing): (Flaw?, Flaw?) = (:wrong_address, :address_missing)
  match place {
    "shipping" => [none, wrong, wrong, missing]
    "billing" => [wrong, none, wrong, missing]
    "either, or none" => [none, none, wrong, none]
    else => panic("README.md has no such address")
  }
}

// A new kind won't compile until it has a row.
table row_in_readme(kind: Kind) -> (Str, Str) {
  :shipment                  => ("at or after", "shipping")
  :delivery_confirmation     => ("at or after", "shipping")
  :signed_receipt            => ("at or after", "shipping")
  :carrier_statement         => ("at or after", "shipping")
  :card_statement            => ("at or after", "billing")
  :usage_log                 => ("at or after", "either, or none")
  :correspondence            => ("at or after", "either, or none")
  :address_verification      => ("within 24 hours", "billing")
  :cardholder_authentication => ("within 24 hours", "either, or none")
  :invoice                   => ("within 24 hours", "either, or none")
  :prior_purchase            => ("before", "billing")
  :separate_order            => ("any time", "either, or none")
  :lost_card_report          => ("any time", "either, or none")
  :police_report             => ("any time", "either, or none")
}

test "each kind gets just the flaws that README.md gives it, for every date and address" {
  kind = each(Kind.all)
  (dated, place) = row_in_readme(kind)
  addresses: List<Address?> = [office(), home(), Address { ..home(), street: "2 Elm St" }, none]
  for i, delay in delays {
    for j, address in addresses {
      expected = [date_flaws_in_readme(dated)[i], address_flaws_in_readme(place)[j]]
      expect flaws_of(kind, delay, address) == expected.filter_map(flaw => flaw)
    }
  }
}

test "an original bears only on a card statement, which has to come after both orders" {
  (kind, gap) = (each(Kind.all), each(-1h, 0s, 1h))
  original = Purchase {
    ..samples.purchase(),
    placed_at: placed_at() + gap,
    billing_address: office(),
  }

  charges = Charges { disputed: samples.purchase(), original }
  for delay in [-1h - 1ms, -1h, -1ms, 0s, 1h - 1ms, 1h] {
    evidence = Evidence { kind, at: placed_at() + delay, address: home(), description: "A page" }
    is_early = kind == :card_statement and (delay < 0s or delay < gap)
    expect evidence.flaws(charges, placed_at() + 240h)
      == if is_early { [:too_early] } else { flaws_of(kind, delay, home()) }
  }
}

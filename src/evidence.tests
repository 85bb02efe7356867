import ./samples { home, office, placed_at }

// The flaws of evidence that's dated this long after the sample order, and submitted on day 10.
fn flaws_of(kind: Kind, after: Duration, take address: Address? = none) -> List<Flaw> {
  evidence = Evidence { kind, at: placed_at() + after, address, description: "A document" }
  evidence.flaws(samples.purchase(), submitted_at: placed_at() + 240h)
}

test "a delivery comes after the order, and before it's submitted" {
  expect flaws_of(:delivery_confirmation, each(0s, 240h), office()) == []
  expect flaws_of(:delivery_confirmation, -1ms, office()) == [:too_early]
  expect flaws_of(:delivery_confirmation, 240h + 1ms, office()) == [:dated_in_future]
}

test "a check of the cardholder is within a day of the order" {
  expect flaws_of(:cardholder_authentication, each(-24h, 0s, 24h)) == []
  expect flaws_of(:cardholder_authentication, -24h - 1ms) == [:too_early]
  expect flaws_of(:cardholder_authentication, 24h + 1ms) == [:too_late]
}

test "a prior purchase comes before the order, and a report may come at any time" {
  expect flaws_of(:prior_purchase, -1ms, home()) == []
  expect flaws_of(:prior_purchase, 0s, home()) == [:too_late]
  expect flaws_of(:police_report, each(-9_000h, 200h)) == []
}

test "evidence names the address that its kind is about" {
  expect flaws_of(:signed_receipt, 1h, home()) == [:wrong_address]
  expect flaws_of(:signed_receipt, 1h) == [:address_missing]
  expect flaws_of(:address_verification, 0s, home()) == []
  expect flaws_of(:address_verification, 0s, office()) == [:wrong_address]
  expect flaws_of(:invoice, 0s, each(home(), office())) == []
}

test "no kind is sound with a stranger's address, or a date far in the future" {
  kind = each(Kind.all)
  expect flaws_of(kind, 0s, Address { ..office(), street: "2 Elm St" }).has(:wrong_address)
  expect flaws_of(kind, 9_000_000h, office()).has(:dated_in_future)
}

test "an order that had nothing to ship can't have been delivered" {
  download = Purchase { ..samples.purchase(), shipping_address: none }
  delivery = Evidence { kind: :shipment, at: placed_at(), address: home(), description: "A label" }
  expect delivery.flaws(download, placed_at()) == [:wrong_address]
}

test "every flaw is reported" {
  expect flaws_of(:address_verification, 300h) == [:too_late, :dated_in_future, :address_missing]
}

import ../samples

test "only an order's customer disputes it" {
  rule = "only an order's customer disputes it"
  expect broken_rule(with_order(), "ann", :member, state => put_dispute(edit state)) == ""
  expect broken_rule(with_order(), "boss", :admin, state => put_dispute(edit state)) == rule
  theirs = samples.dispute(100, samples.purchase(customer: "bo"))
  expect broken_rule(with_order(), "bo", :member, state => put_dispute(edit state, theirs)) == rule
}

test "a dispute starts with its complaint's policy" {
  rule = "a dispute starts with its complaint's policy"
  (sample, undefined) = (samples.policy(), Policy.undefined())
  cases: List<(Complaint, Policy, Str)> = [
    (:not_received, sample, ""),
    (:not_received, undefined, rule),
    (:not_received, Policy { merchant: sample.customer, customer: sample.merchant }, rule),
    (:not_received, Policy { ..sample, days_to_respond: 1 }, rule),
    (:unauthorized, undefined, ""),
    (:unauthorized, sample, rule),
    (:unauthorized, Policy { ..undefined, days_to_respond: 1 }, rule),
  ]

  for (complaint, policy, broken) in cases {
    filing = Filing { ..samples.dispute().filing, complaint }
    case = Dispute("order", samples.purchase(), policy, filing, 100)
    expect broken_rule(with_order(), "ann", :member, state => put_dispute(edit state, case))
      == broken
  }
}

test "a dispute starts all open, on the merchant's turn" {
  var case = samples.dispute()
  match each(0..3) {
    0 => case.concede(1, case.filing.at)
    1 => case.add_contest(samples.submission([]))
    else => case.expire(case.filing.at + 720h)
  }

  expect broken_rule(with_order(), "ann", :member, state => put_dispute(edit state, case))
    == "a dispute starts all open, on the merchant's turn"
}

test "a dispute's terms never change" {
  moved = samples.dispute(6_000, Purchase { ..samples.purchase(), shipping_address: none })
  expect broken_rule(with_dispute(), "shop", :member, state => state.disputes.put("dispute", moved))
    == "a dispute's terms never change"
}

test "a duplicate keeps its original" {
  original = samples.original()
  changes: List<Original?> = [
    none,
    Original { ..original, id: "other" },
    Original { ..original, purchase: Purchase { ..original.purchase, amount: 1 } },
  ]

  for changed in changes {
    expect broken_rule(with_duplicate(original), "ann", :member, state => {
      state.disputes.put("dispute", samples.duplicate(changed))
    }) == "a dispute's terms never change"
  }
}

test "a dispute isn't removed, even if its order's totals are put back" {
  rule = broken_rule(with_dispute(), "boss", :admin, state => {
    state.disputes.remove("dispute")
    put_order(edit state)
  })

  expect rule == "a dispute's terms never change"
}

test "a ruling is final" {
  var closed = with_dispute()
  force(edit closed, case => case.concede(6_000, case.filing.at))
  expect broken_rule(
    closed,
    "shop",
    :member,
    state => state.disputes.put("dispute", samples.dispute()),
  ) == "a ruling is final"
}

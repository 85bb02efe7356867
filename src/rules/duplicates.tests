import ../dispute { with_doubts }
import ../samples

test "a duplicate starts with a like order's facts and doubts" {
  rule = "a duplicate starts with a like order's facts and doubts"
  (purchase, original) = (samples.purchase(), samples.original())
  cheaper = Purchase { ..purchase, amount: 1 }
  unlike = each(samples.purchase(customer: "bo"), samples.purchase(merchant: "stall"), Purchase {
    ..purchase,
    currency: "EUR",
  })

  // Each case has the saved order's facts, and what the dispute says of it.
  cases: List<(Purchase, Original?, List<Doubt>, Str)> = [
    (purchase, original, [], ""),
    (purchase, none, [], rule),
    (purchase, Original { ..original, id: "order" }, [], rule),
    (purchase, Original { ..original, id: "nothing" }, [], rule),
    (purchase, Original { ..original, purchase: cheaper }, [], rule),
    (purchase, original, [:far_apart], rule),
    (cheaper, Original { ..original, purchase: cheaper }, [], rule),
    (cheaper, Original { ..original, purchase: cheaper }, [:different_amount], ""),
    (unlike, Original { ..original, purchase: unlike }, [], rule),
  ]

  for (saved, named, doubts, broken) in cases {
    case = with_doubts(samples.duplicate(named), doubts)
    expect broken_rule(with_original(saved), "ann", :member, state => put_dispute(edit state, case))
      == broken
  }

  never_came = Dispute("order", purchase, samples.policy(), samples.dispute().filing, 100, original)
  expect broken_rule(with_original(), "ann", :member, state => put_dispute(edit state, never_came))
    == rule

  // Without an original, there's nothing to doubt.
  doubted = with_doubts(samples.dispute(), [:far_apart])
  expect broken_rule(with_order(), "ann", :member, state => put_dispute(edit state, doubted))
    == rule
}

test "no order is both an original and a duplicate" {
  rule = "no order is both an original and a duplicate"
  sample = samples.duplicate()

  // Each case has an earlier `billed_twice` dispute's order, and the original that it named.
  cases: List<(Str, Text?, Str)> = [
    ("original", "order", rule),
    ("original", "third", rule),
    ("original", none, rule),
    ("third", "order", rule),
    ("third", "original", ""),
    ("order", "third", ""),
    ("order", none, ""),
  ]

  for (order_id, named, broken) in cases {
    var state = with_original()
    original = named.map(id => Original { ..samples.original(), id })
    earlier = Dispute(order_id, sample.purchase, sample.policy, sample.filing, 1, original)
    state.disputes.put("earlier", earlier)
    expect broken_rule(state, "ann", :member, draft => put_dispute(edit draft, sample)) == broken
  }
}

test "an order whose older billed_twice dispute named nothing can't be an original" {
  var state = with_duplicate(none)
  tx = saved_state.fake_tx("ann", opened_at(), Role.member.rank)
  filing = samples.duplicate().filing
  expect state.open_dispute(tx, "new", "original", filing, 1, "order") fails e
    and e.client_code() == "is_duplicate"
  expect state.open_dispute(tx, "new", "order", filing, 1, "original").original
    == samples.original()
}

// Gives the original a refund, a dispute or both, and leaves its duplicate as it was saved.
fn taint_original(edit state: State, is_refunded: Bool, is_disputed: Bool) {
  if is_refunded {
    expect state.orders.update("original", order => order.add_refund(refund_of(1, none)))
  }

  if is_disputed {
    tx = saved_state.fake_tx("ann", opened_at(), Role.member.rank)
    _ = state.open_dispute(tx, "of the original", "original", samples.dispute().filing, 1, none)
  }
}

test "a duplicate isn't won on the evidence by overlooking its original's refund or dispute" {
  var state = with_duplicate()
  contest(edit state)
  (is_refunded, is_disputed) = (each(false, true), each(false, true))
  taint_original(edit state, is_refunded, is_disputed)

  expect broken_rule(state, "ann", :member, draft => {
    force(edit draft, case => case.add_rebuttal(Offer.sound.submission(:carrier_statement)))
  })
    == if is_refunded or is_disputed { "a doubted duplicate isn't won on the evidence" } else { "" }
}

test "an older billed_twice dispute that named nothing is still won on the evidence" {
  var state = with_duplicate(none)
  contest(edit state)
  expect broken_rule(state, "ann", :member, draft => {
    force(edit draft, case => case.add_rebuttal(Offer.sound.submission(:carrier_statement)))
    expect draft.disputes.get("dispute")?.parts.won == 6_000
  }) == ""
}

test "doubts change just by a refund or a dispute of the original" {
  var state = with_duplicate(samples.distant_original())
  (is_refunded, is_disputed) = (each(false, true), each(false, true))
  taint_original(edit state, is_refunded, is_disputed)

  var deserved: List<Doubt> = [:far_apart]
  if is_refunded { deserved.push(:original_refunded) }
  if is_disputed { deserved.push(:original_disputed) }
  candidates: List<List<Doubt>> = [
    [],
    [:far_apart],
    [:original_refunded],
    [:different_amount, :far_apart],
    [:far_apart, :original_refunded],
    [:far_apart, :original_refunded, :original_refunded],
    [:far_apart, :original_disputed],
    [:far_apart, :original_refunded, :original_disputed],
    [:far_apart, :original_disputed, :original_refunded],
    [:named_as_original, :far_apart],
    [:far_apart, :named_as_original, :named_as_original],
  ]

  for doubts in candidates {
    rule = broken_rule(state, "shop", :member, draft => {
      draft.disputes.put(
        "dispute",
        with_doubts(samples.duplicate(samples.distant_original()), doubts),
      )
      concede(edit draft)
    })

    expect rule
      == if doubts == deserved {
        ""
      } else {
        "doubts change just by a refund or a dispute of the original"
      }
  }
}

test "a case with no original gains no doubt about one" {
  doubt = each(Doubt.all.filter(it => it != :named_as_original))
  expect broken_rule(with_dispute(), "shop", :member, draft => {
    draft.disputes.put("dispute", with_doubts(samples.dispute(), [doubt]))
  }) == "doubts change just by a refund or a dispute of the original"
}

test "just an original's cases are doubted for its being named" {
  (is_named, is_doubted, is_new) = (each(false, true), each(false, true), each(false, true))
  var state = if is_new { with_order() } else { with_dispute() }, case = samples.dispute()
  if is_named {
    original = Original { ..samples.original(), id: "order" }
    state.disputes.put(
      "naming",
      Dispute("other", case.purchase, case.policy, case.filing, 1, original),
    )
  }

  case.catch_up(Order(case.purchase), none, is_doubted)
  rule = broken_rule(state, if is_new { "ann" } else { "shop" }, :member, draft => {
    if is_new { return put_dispute(edit draft, case) }
    draft.disputes.put("dispute", case)
    concede(edit draft)
  })

  expect rule
    == if is_doubted == is_named {
      ""
    } else {
      "just an original's cases are doubted for its being named"
    }
}

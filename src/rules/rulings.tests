import ../money { AmountOrZero }
import ../samples
import ../dispute { forged }

test "a ruling or a referral follows the saved evidence" {
  (merchants, customers) = (each(Offer.all), each(Offer.all))
  is_doubted = each(false, true)
  var contested = if is_doubted {
    with_duplicate(samples.distant_original())
  } else {
    with_dispute()
  }

  force(edit contested, case => case.add_contest(merchants.submission(:signed_receipt)))

  // Each outcome is what the customer wins, or none for a referral.
  outcomes: List<AmountOrZero?> = [0, 1, 5_999, 6_000, none]
  deserved: AmountOrZero? = match (merchants, customers) {
    (:sound, :sound) => none
    (:sound, _) => 0
    (_, :sound) if not is_doubted => 6_000
    else => none
  }

  for outcome in outcomes {
    rule = broken_rule(contested, "ann", :member, state => {
      forge(edit state, case => case.rebuttal = customers.submission(:carrier_statement))
      if outcome is some(won) { impose(edit state, :evidence, won) } else { refer(edit state) }
    })

    expect rule
      == if outcome == deserved {
        ""
      } else if is_doubted and outcome is some(won) and won > 0 {
        "a doubted duplicate isn't won on the evidence"
      } else {
        "a ruling or a referral follows the saved evidence"
      }
  }
}

test "a case of an original isn't won on the evidence by overlooking its doubt" {
  var state = with_dispute(), case = samples.dispute()
  original = Original { ..samples.original(), id: "order" }
  state.disputes.put(
    "naming",
    Dispute("other", case.purchase, case.policy, case.filing, 1, original),
  )
  state.disputes.put("dispute", state.up_to_date(case))
  contest(edit state)
  expect broken_rule(state, "ann", :member, draft => {
    forge(edit draft, it => it.rebuttal = Offer.sound.submission(:carrier_statement))
    impose(edit draft, :evidence, 6_000)
  }) == "a ruling or a referral follows the saved evidence"
}

test "a ruling lists what each side lacked" {
  side = each(Side.all)
  rule = broken_rule(with_dispute(), "ann", :member, state => {
    withdraw(edit state)
    forge(edit state, case => if edit case.stage is :closed(ruling) {
      match side {
        :customer => ruling.customer_lacked.clear()
        :merchant => ruling.merchant_lacked[0].missing.truncate(1)
      }
    })
  })

  expect rule == "a ruling lists what each side lacked"
}

test "an award tells whoever loses money why" {
  var state = with_dispute()  // Both sides make their case, so neither lacks anything.
  force(edit state, case => {
    case.add_contest(Offer.sound.submission(:signed_receipt))
    case.add_rebuttal(Offer.sound.submission(:carrier_statement))
  })

  won = each(0, 1, 5_999, 6_000)
  (tells_customer, tells_merchant) = (each(false, true), each(false, true))
  var award = Award { ..full_award(), won, lost: 6_000 - won }
  if tells_customer {
    award.customer_notes = ["A statement that names this parcel"]
  }

  if tells_merchant { award.merchant_notes = ["A legible signature"] }
  is_explained = (tells_customer or won == 6_000) and (tells_merchant or won == 0)
  expect broken_rule(
    state,
    "cy",
    :arbitrator,
    draft => impose(edit draft, :arbitration(award), won),
  ) == if is_explained { "" } else { "an award tells whoever loses money why" }
}

// Divides all of the sample dispute's money again. What isn't conceded or won is lost.
fn redivide(edit state: State, conceded: AmountOrZero, won: AmountOrZero) {
  var parts = Parts(6_000)
  if conceded > 0 { parts.concede(conceded) }
  parts.settle(won)

  var order = Order(samples.purchase())
  order.add_disputed(6_000)
  order.add_lost(parts.lost)
  state.orders.put("order", order)
  expect state.disputes.update("dispute", case => case = forged(case, it => it.parts = parts))
}

test "money goes where it was conceded or ruled to" {
  rule = "money goes where it was conceded or ruled to"
  due = opened_at() + 720h
  (conceded, won) = each((0, 0), (1, 0), (0, 1), (6_000, 0), (5_999, 1), (0, 5_999), (0, 6_000))
  rule_for_others = if conceded > 0 { "nobody acts for another side" } else { rule }

  var state = with_dispute()
  expect broken_rule(state, "shop", :member, draft => {
    force(edit draft, case => case.concede(6_000, opened_at()))
    redivide(edit draft, conceded, won)
  }) == if conceded == 6_000 { "" } else { rule }

  expect broken_rule(state, "ann", :member, draft => {
    withdraw(edit draft)
    redivide(edit draft, conceded, won)
  }) == if conceded + won == 0 { "" } else { rule_for_others }

  expect broken_rule(state, "shop", :member, draft => {
    force(edit draft, case => case.expire(due))
    redivide(edit draft, conceded, won)
  }, due) == if won == 6_000 { "" } else { rule }

  contest(edit state)
  rebut(edit state)
  expect broken_rule(state, "cy", :arbitrator, draft => {
    arbitrate(edit draft)
    redivide(edit draft, conceded, won)
  }) == if won == 6_000 { "" } else { rule_for_others }
}

test "a ruling names a refund just if one paid what was left" {
  rule = "money goes where it was conceded or ruled to"
  expect broken_rule(
    with_dispute(),
    "boss",
    :admin,
    state => impose(edit state, :refunded, each(0, 6_000)),
  ) == rule
  expect broken_rule(with_dispute(), "ann", :member, state => impose(edit state, :refunded, 6_000))
    == "nobody acts for another side"
}

test "a concession is never taken back" {
  var conceded = with_dispute()
  concede(edit conceded)
  expect broken_rule(conceded, "shop", :member, state => {
    state.disputes.put("dispute", samples.dispute())
  }) == "money goes where it was conceded or ruled to"
}

test "no party changes part of what's in arbitration" {
  var state = with_dispute()
  contest(edit state)
  rebut(edit state)
  expect broken_rule(state, "shop", :member, draft => {
    forge(edit draft, case => case.parts.concede(each(1, 5_999)))
  }) == "no party changes part of what's in arbitration"

  expect broken_rule(state, "shop", :member, draft => {
    force(edit draft, case => case.concede(6_000, opened_at()))
  }) == ""

  expect broken_rule(state, "ann", :member, withdraw) == ""
  expect broken_rule(state, "boss", :admin, draft => refund(edit draft, 1)) == ""
}

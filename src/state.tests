// These tests break each rule in `State.rules` on purpose. The routes never do, so nothing else
// would notice if a rule were weakened or removed.
import time
import ./dispute { Basis, Forgery, Ruling, forged }
import ./evidence { Evidence, Kind }
import ./money { AmountOrZero }
import ./samples

// When the sample dispute is opened. Unless a test says otherwise, each edit is made then too.
fn opened_at() -> Moment { samples.dispute().filing.at }

// Returns the name of the rule that this edit breaks, or "" if it's allowed.
fn broken_rule(
  before: State,
  user_id: Str,
  role: Role,
  make_edit: fn(edit State) fails error.Error,
  now: Moment = opened_at(),
) -> Text {
  var after = copy before, tx = saved_state.fake_tx(user_id, now, role.rank)
  make_edit(edit after)
  saved_state.run_rules(before, after, edit tx)
  if tx.broken_rule is some(rule) { "{rule.text()}" } else { "" }
}

fn put_order(edit state: State, take purchase: Purchase = samples.purchase()) {
  state.orders.put("order", Order(purchase))
}

fn with_order() -> State {
  var state = State {}
  put_policy(edit state)
  put_order(edit state)
  state
}

fn put_refund(edit state: State) {
  refund = Refund { reference: "refund", amount: 100, at: samples.placed_at() }
  expect state.orders.update("order", order => order.add_refund(refund))
}

fn refund_of(amount: Amount, take dispute: Text? = "dispute") -> Refund {
  Refund { reference: "refund-of-{amount}", amount, at: opened_at(), dispute }
}

fn put_dispute(edit state: State, take dispute: Dispute = samples.dispute()) {
  expect state.orders.update("order", order => order.add_disputed(dispute.parts.disputed))
  state.disputes.put("dispute", dispute)
}

fn with_dispute() -> State {
  var state = with_order()
  put_dispute(edit state)
  state
}

// Adds an order that the sample order could be a duplicate of.
fn with_original(take purchase: Purchase = samples.purchase()) -> State {
  var state = with_order()
  state.policies.put("billed_twice", samples.policy())
  state.orders.put("original", Order(purchase))
  state
}

fn with_duplicate(take original: Original? = samples.original()) -> State {
  var state = with_original()
  put_dispute(edit state, samples.duplicate(original))
  state
}

test "a case of an original isn't won on the evidence by overlooking its doubt" {
  var state = with_dispute(), case = samples.dispute()
  original = Original { ..samples.original(), id: "order" }
  state.disputes.put(
    "naming",
    Dispute("other", case.purchase, case.policy, case.filing, 1, original),
  )
  state.disputes.put("dispute", state.up_to_date(case))
  contest(edit state)
  expect broken_rule(state, "ann", :member, draft => {
    forge(edit draft, it => it.rebuttal = Offer.sound.submission(:carrier_statement))
    impose(edit draft, :evidence, 6_000)
  }) == "a ruling or a referral follows the saved evidence"
}

// Edits the dispute, with no check of who is asking.
fn force(edit state: State, change: fn(edit Dispute) fails error.Error) {
  was = state.disputes.get("dispute") else panic("the test saved one")
  _ = state.change_dispute("dispute", was, change)
}

fn concede(edit state: State) { force(edit state, case => case.concede(100, case.filing.at)) }
fn withdraw(edit state: State) { force(edit state, case => case.withdraw(case.filing.at)) }

// Records a refund of the sample dispute's money, as the route would.
fn refund(edit state: State, amount: Amount) {
  tx = saved_state.fake_tx("boss", opened_at(), Role.admin.rank)
  _ = state.add_refund(tx, "order", refund_of(amount), is_additional: false)
}

test "a ruling names a refund just if one paid what was left" {
  rule = "money goes where it was conceded or ruled to"
  expect broken_rule(
    with_dispute(),
    "boss",
    :admin,
    state => impose(edit state, :refunded, each(0, 6_000)),
  ) == rule
  expect broken_rule(with_dispute(), "ann", :member, state => impose(edit state, :refunded, 6_000))
    == "nobody acts for another side"
}

fn put_policy(edit state: State) { state.policies.put("not_received", samples.policy()) }

fn contest(edit state: State) {
  force(edit state, case => case.add_contest(samples.submission([], opened_at())))
}

fn rebut(edit state: State) {
  force(edit state, case => case.add_rebuttal(samples.submission([], opened_at())))
}

fn full_award() -> Award {
  Award {
    arbitrator: "cy",
    won: 6_000,
    lost: 0,
    reason: "No proof of delivery",
    customer_notes: [],
    merchant_notes: [],
  }
}

fn arbitrate(edit state: State) {
  force(edit state, case => case.arbitrate(full_award(), case.filing.at))
}

// Replaces the stored dispute with one that no method of Dispute would make.
fn forge(edit state: State, change: fn(edit Forgery)) {
  force(edit state, case => case = forged(case, change))
}

// Closes the stored dispute, whatever its stage and its evidence. The ruling's lists are true.
fn impose(edit state: State, basis: Basis, to_customer: AmountOrZero) {
  (policy, charges) = (samples.policy(), samples.charges())
  forge(edit state, case => {
    case.parts.settle(to_customer)
    case.stage = :closed(Ruling {
      basis,
      at: opened_at(),
      customer_lacked: judging.shortfalls(case.rebuttal, policy.customer, charges),
      merchant_lacked: judging.shortfalls(case.contest, policy.merchant, charges),
    })
  })
}

fn refer(edit state: State) {
  forge(edit state, case => {
    case.stage = :in_arbitration
    case.was_referred = true
  })
}

// What a side offers for the one kind that would make its case.
type Offer = sound | misaddressed | postdated | absent

fn Offer.submission(self, kind: Kind) -> Submission {
  evidence: List<Evidence> = match self {
    :sound => [samples.sound(kind)]
    :misaddressed => [samples.misaddressed(kind)]
    :postdated => [Evidence { ..samples.sound(kind), at: opened_at() + 1ms }]
    :absent => []
  }

  samples.submission(evidence, opened_at())
}

test "a ruling or a referral follows the saved evidence" {
  (merchants, customers) = (each(Offer.all), each(Offer.all))
  is_doubted = each(false, true)
  doubted = Original { ..samples.original(), doubts: [:far_apart] }
  var contested = if is_doubted { with_duplicate(doubted) } else { with_dispute() }
  force(edit contested, case => case.add_contest(merchants.submission(:signed_receipt)))

  // Each outcome is what the customer wins, or none for a referral.
  outcomes: List<AmountOrZero?> = [0, 1, 5_999, 6_000, none]
  deserved: AmountOrZero? = match (merchants, customers) {
    (:sound, :sound) => none
    (:sound, _) => 0
    (_, :sound) if not is_doubted => 6_000
    else => none
  }

  for outcome in outcomes {
    rule = broken_rule(contested, "ann", :member, state => {
      forge(edit state, case => case.rebuttal = customers.submission(:carrier_statement))
      if outcome is some(won) { impose(edit state, :evidence, won) } else { refer(edit state) }
    })

    expect rule
      == if outcome == deserved {
        ""
      } else if is_doubted and outcome is some(won) and won > 0 {
        "a doubted duplicate isn't won on the evidence"
      } else {
        "a ruling or a referral follows the saved evidence"
      }
  }
}

test "a ruling lists what each side lacked" {
  side = each(Side.all)
  rule = broken_rule(with_dispute(), "ann", :member, state => {
    withdraw(edit state)
    forge(edit state, case => if edit case.stage is :closed(ruling) {
      match side {
        :customer => ruling.customer_lacked.clear()
        :merchant => ruling.merchant_lacked[0].missing.truncate(1)
      }
    })
  })

  expect rule == "a ruling lists what each side lacked"
}

test "an award tells whoever loses money why" {
  var state = with_dispute()  // Both sides make their case, so neither lacks anything.
  force(edit state, case => {
    case.add_contest(Offer.sound.submission(:signed_receipt))
    case.add_rebuttal(Offer.sound.submission(:carrier_statement))
  })

  won = each(0, 1, 5_999, 6_000)
  (tells_customer, tells_merchant) = (each(false, true), each(false, true))
  var award = Award { ..full_award(), won, lost: 6_000 - won }
  if tells_customer {
    award.customer_notes = ["A statement that names this parcel"]
  }

  if tells_merchant { award.merchant_notes = ["A legible signature"] }
  is_explained = (tells_customer or won == 6_000) and (tells_merchant or won == 0)
  expect broken_rule(
    state,
    "cy",
    :arbitrator,
    draft => impose(edit draft, :arbitration(award), won),
  ) == if is_explained { "" } else { "an award tells whoever loses money why" }
}

// Divides all of the sample dispute's money again. What isn't conceded or won is lost.
fn redivide(edit state: State, conceded: AmountOrZero, won: AmountOrZero) {
  var parts = Parts(6_000)
  if conceded > 0 { parts.concede(conceded) }
  parts.settle(won)

  var order = Order(samples.purchase())
  order.add_disputed(6_000)
  order.add_lost(parts.lost)
  state.orders.put("order", order)
  expect state.disputes.update("dispute", case => case = forged(case, it => it.parts = parts))
}

test "money goes where it was conceded or ruled to" {
  rule = "money goes where it was conceded or ruled to"
  due = opened_at() + 720h
  (conceded, won) = each((0, 0), (1, 0), (0, 1), (6_000, 0), (5_999, 1), (0, 5_999), (0, 6_000))
  rule_for_others = if conceded > 0 { "nobody acts for another side" } else { rule }

  var state = with_dispute()
  expect broken_rule(state, "shop", :member, draft => {
    force(edit draft, case => case.concede(6_000, opened_at()))
    redivide(edit draft, conceded, won)
  }) == if conceded == 6_000 { "" } else { rule }

  expect broken_rule(state, "ann", :member, draft => {
    withdraw(edit draft)
    redivide(edit draft, conceded, won)
  }) == if conceded + won == 0 { "" } else { rule_for_others }

  expect broken_rule(state, "shop", :member, draft => {
    force(edit draft, case => case.expire(due))
    redivide(edit draft, conceded, won)
  }, due) == if won == 6_000 { "" } else { rule }

  contest(edit state)
  rebut(edit state)
  expect broken_rule(state, "cy", :arbitrator, draft => {
    arbitrate(edit draft)
    redivide(edit draft, conceded, won)
  }) == if won == 6_000 { "" } else { rule_for_others }
}

test "a concession is never taken back" {
  var conceded = with_dispute()
  concede(edit conceded)
  expect broken_rule(conceded, "shop", :member, state => {
    state.disputes.put("dispute", samples.dispute())
  }) == "money goes where it was conceded or ruled to"
}

test "no party changes part of what's in arbitration" {
  var state = with_dispute()
  contest(edit state)
  rebut(edit state)
  expect broken_rule(state, "shop", :member, draft => {
    forge(edit draft, case => case.parts.concede(each(1, 5_999)))
  }) == "no party changes part of what's in arbitration"

  expect broken_rule(state, "shop", :member, draft => {
    force(edit draft, case => case.concede(6_000, opened_at()))
  }) == ""

  expect broken_rule(state, "ann", :member, withdraw) == ""
  expect broken_rule(state, "boss", :admin, draft => refund(edit draft, 1)) == ""
}

// The nearest times that RFC 3339 can't write.
fn unwritable_times() -> List<Moment> {
  [time.min_millis - 1, time.max_millis + 1].map(millis => Moment.from_ms(millis))
}

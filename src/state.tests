// Helpers for the tests in rules/, which break each rule on purpose. The routes never do, so
// nothing else would notice if a rule were weakened or removed. A test sees only the first rule
// that's broken, so the order of the rules matters to it.
import time
import ./dispute { Basis, Forgery, Ruling, forged }
import ./evidence { Evidence, Kind }
import ./money { AmountOrZero }
import ./samples

// When the sample dispute is opened. Unless a test says otherwise, each edit is made then too.
fn opened_at() -> Moment { samples.dispute().filing.at }

// Returns the name of the rule that this edit breaks, or "" if it's allowed.
fn broken_rule(
  before: State,
  user_id: Str,
  role: Role,
  make_edit: fn(edit State) fails error.Error,
  now: Moment = opened_at(),
) -> Text {
  var after = copy before, tx = saved_state.fake_tx(user_id, now, role.rank)
  make_edit(edit after)
  saved_state.run_rules(before, after, edit tx)
  if tx.broken_rule is some(rule) { "{rule.text()}" } else { "" }
}

fn put_order(edit state: State, take purchase: Purchase = samples.purchase()) {
  state.orders.put("order", Order(purchase))
}

fn with_order() -> State {
  var state = State {}
  put_policy(edit state)
  put_order(edit state)
  state
}

fn put_refund(edit state: State) {
  refund = Refund { reference: "refund", amount: 100, at: samples.placed_at() }
  expect state.orders.update("order", order => order.add_refund(refund))
}

fn refund_of(amount: Amount, take dispute: Text? = "dispute") -> Refund {
  Refund { reference: "refund-of-{amount}", amount, at: opened_at(), dispute }
}

fn put_dispute(edit state: State, take dispute: Dispute = samples.dispute()) {
  expect state.orders.update("order", order => order.add_disputed(dispute.parts.disputed))
  state.disputes.put("dispute", dispute)
}

fn with_dispute() -> State {
  var state = with_order()
  put_dispute(edit state)
  state
}

// Adds an order that the sample order could be a duplicate of.
fn with_original(take purchase: Purchase = samples.purchase()) -> State {
  var state = with_order()
  state.policies.put("billed_twice", samples.policy())
  state.orders.put("original", Order(purchase))
  state
}

fn with_duplicate(take original: Original? = samples.original()) -> State {
  var state = with_original()
  put_dispute(edit state, samples.duplicate(original))
  state
}

// Edits the dispute, with no check of who is asking.
fn force(edit state: State, change: fn(edit Dispute) fails error.Error) {
  was = state.disputes.get("dispute") else panic("the test saved one")
  _ = state.change_dispute("dispute", was, change)
}

fn concede(edit state: State) { force(edit state, case => case.concede(100, case.filing.at)) }
fn withdraw(edit state: State) { force(edit state, case => case.withdraw(case.filing.at)) }

// Records a refund of the sample dispute's money, as the route would.
fn refund(edit state: State, amount: Amount) {
  tx = saved_state.fake_tx("boss", opened_at(), Role.admin.rank)
  _ = state.add_refund(tx, "order", refund_of(amount), is_additional: false)
}

fn put_policy(edit state: State) { state.policies.put("not_received", samples.policy()) }

fn contest(edit state: State) {
  force(edit state, case => case.add_contest(samples.submission([], opened_at())))
}

fn rebut(edit state: State) {
  force(edit state, case => case.add_rebuttal(samples.submission([], opened_at())))
}

fn full_award() -> Award {
  Award {
    arbitrator: "cy",
    won: 6_000,
    lost: 0,
    reason: "No proof of delivery",
    customer_notes: [],
    merchant_notes: [],
  }
}

fn arbitrate(edit state: State) {
  force(edit state, case => case.arbitrate(full_award(), case.filing.at))
}

// Replaces the stored dispute with one that no method of Dispute would make.
fn forge(edit state: State, change: fn(edit Forgery)) {
  force(edit state, case => case = forged(case, change))
}

// Closes the stored dispute, whatever its stage and its evidence. The ruling's lists are true.
fn impose(edit state: State, basis: Basis, to_customer: AmountOrZero) {
  (policy, charges) = (samples.policy(), samples.charges())
  forge(edit state, case => {
    case.parts.settle(to_customer)
    case.stage = :closed(Ruling {
      basis,
      at: opened_at(),
      customer_lacked: judging.shortfalls(case.rebuttal, policy.customer, charges),
      merchant_lacked: judging.shortfalls(case.contest, policy.merchant, charges),
    })
  })
}

fn refer(edit state: State) {
  forge(edit state, case => {
    case.stage = :in_arbitration
    case.was_referred = true
  })
}

// What a side offers for the one kind that would make its case.
type Offer = sound | misaddressed | postdated | absent

fn Offer.submission(self, kind: Kind) -> Submission {
  evidence: List<Evidence> = match self {
    :sound => [samples.sound(kind)]
    :misaddressed => [samples.misaddressed(kind)]
    :postdated => [Evidence { ..samples.sound(kind), at: opened_at() + 1ms }]
    :absent => []
  }

  samples.submission(evidence, opened_at())
}

// The nearest times that RFC 3339 can't write.
fn unwritable_times() -> List<Moment> {
  [time.min_millis - 1, time.max_millis + 1].map(millis => Moment.from_ms(millis))
}

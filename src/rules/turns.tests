import ../evidence { Evidence }
import ../samples

test "only the merchant concedes, and only the customer withdraws" {
  rule = "nobody acts for another side"
  expect broken_rule(with_dispute(), "shop", :member, concede) == ""
  expect broken_rule(with_dispute(), each("ann", "boss"), :admin, concede) == rule
  expect broken_rule(with_dispute(), "ann", :member, withdraw) == ""
  expect broken_rule(with_dispute(), each("shop", "boss"), :admin, withdraw) == rule
}

test "a refund doesn't let an administrator concede any more" {
  expect broken_rule(with_dispute(), "boss", :admin, state => {
    refund(edit state, 100)
    concede(edit state)
  }) == "nobody acts for another side"
}

test "only the merchant contests, and only the customer rebuts" {
  rule = "nobody acts for another side"
  var state = with_dispute()
  expect broken_rule(state, "shop", :member, contest) == ""
  expect broken_rule(state, "ann", :member, contest) == rule
  contest(edit state)
  expect broken_rule(state, "ann", :member, rebut) == ""
  expect broken_rule(state, "shop", :member, rebut) == rule
}

test "only an impartial arbitrator makes an award" {
  rule = "nobody acts for another side"
  var state = with_dispute()
  contest(edit state)
  rebut(edit state)
  expect broken_rule(state, "cy", :arbitrator, arbitrate) == ""
  expect broken_rule(state, "cy", :member, arbitrate) == rule
  expect broken_rule(state, "di", :arbitrator, arbitrate) == rule  // The award is in Cy's name.
  expect broken_rule(state, each("ann", "shop"), :arbitrator, arbitrate) == rule
}

test "nobody cuts another side's turn short" {
  early = broken_rule(with_dispute(), each("ann", ""), :member, state => {
    force(edit state, case => case.expire(case.filing.at + 720h))
  })

  expect early == "nobody acts for another side"
}

test "a submission can't be replaced once its turn is over" {
  var contested = with_dispute(), replaced = samples.dispute()
  contest(edit contested)
  replaced.add_contest(samples.submission([samples.sound(:signed_receipt)]))
  expect broken_rule(contested, "shop", :member, state => state.disputes.put("dispute", replaced))
    == "nobody acts for another side"
}

test "each step is dated when it's saved" {
  rule = "each step is dated when it's saved"
  now = opened_at() + each(-1ms, 1ms)
  expect broken_rule(with_order(), "ann", :member, state => put_dispute(edit state), now) == rule

  var state = with_dispute()
  expect broken_rule(state, "ann", :member, withdraw, now) == rule
  expect broken_rule(state, "shop", :member, contest, now) == rule
  contest(edit state)
  expect broken_rule(state, "ann", :member, rebut, now) == rule
}

test "a turn lasts as long as its policy says" {
  rule = "a turn lasts as long as its policy says"
  deadline = opened_at() + 720h + each(-1ms, 1ms)
  expect broken_rule(with_order(), "ann", :member, state => {
    put_dispute(edit state)
    forge(edit state, case => case.stage = :awaiting(:merchant, deadline))
  }) == rule

  expect broken_rule(with_dispute(), "shop", :member, state => {
    forge(edit state, case => case.stage = :awaiting(:merchant, deadline))
  }) == rule

  expect broken_rule(with_dispute(), "shop", :member, state => {
    contest(edit state)
    forge(edit state, case => case.stage = :awaiting(:customer, deadline))
  }) == rule
}

test "no turn is skipped or repeated" {
  rule = "no turn is skipped or repeated"
  due = opened_at() + 720h
  var state = with_dispute()
  expect broken_rule(state, "shop", :member, refer) == rule
  expect broken_rule(state, "shop", :member, draft => impose(edit draft, :unanswered, 6_000))
    == rule
  expect broken_rule(state, "shop", :member, draft => {
    forge(edit draft, case => case.stage = :awaiting(:customer, due))
  }) == rule

  // The merchant submits, and then keeps the turn, or wins before the customer is heard.
  wins_at_once = each(false, true)
  expect broken_rule(state, "shop", :member, draft => {
    forge(edit draft, case => case.contest = Offer.sound.submission(:signed_receipt))
    if wins_at_once { impose(edit draft, :evidence, 0) }
  }) == rule

  contest(edit state)
  expect broken_rule(state, "ann", :member, refer, due - 1ms) == rule
  expect broken_rule(state, "", :member, refer, due) == ""
  expect broken_rule(state, "ann", :member, draft => {
    forge(edit draft, case => case.stage = :awaiting(:merchant, due))
  }) == rule

  expect broken_rule(state, "cy", :arbitrator, draft => {
    impose(edit draft, :arbitration(full_award()), 6_000)
  }) == rule
}

test "only a referral opens a case to arbitrators" {
  expect broken_rule(with_dispute(), "shop", :member, state => {
    forge(edit state, case => case.was_referred = true)
  }) == "only a referral opens a case to arbitrators"
}

test "evidence's dates fit RFC 3339" {
  at = each(unwritable_times())
  rule = "evidence's dates fit RFC 3339"
  invoice = samples.sound(:invoice)
  sent = samples.submission([copy invoice, Evidence { ..invoice, at }], opened_at())
  var state = with_dispute()
  expect broken_rule(state, "shop", :member, draft => {
    force(edit draft, case => case.add_contest(sent))
  }) == rule

  contest(edit state)
  expect broken_rule(state, "ann", :member, draft => {
    force(edit draft, case => case.add_rebuttal(sent))
  }) == rule
}

import tasks
import server/scenarios { becomes_true, day, kill, move_clock, start }
import ./address { Address }
import ./evidence { Evidence }
import ./order { Purchase }
import ./policy { Policy }
import ./samples { misaddressed, sound }
import ./scenes { argument, filing, new_cast, parts, refusal, with_server }

test "only the customer opens a dispute, and strangers can't see it" with scenarios {
  with_server(() => {
    (cast, others) = (new_cast("ann"), new_cast("bo"))
    path = "/orders/{cast.order}/disputes"
    expect cast.merchant.post(path, filing(100)).status() == 403
    expect cast.admin.post(path, filing(100)).status() == 403
    expect others.customer.post(path, filing(100)).status() == 404

    case = cast.dispute(6_000)
    for client in [cast.customer, cast.merchant, cast.admin] {
      expect parts(client.get(case)) == [0, 0, 0, 6_000]
      expect client.get("/disputes").int_at("items.0.disputed") == 6_000
    }

    expect others.merchant.get(case).status() == 404
    expect others.merchant.get("/disputes").int_at("items.size") == 0
  })
}

test "money that's refunded or in dispute can't be disputed or refunded again" with scenarios {
  with_server(() => {
    cast = new_cast()
    expect cast.refund(3_000).int_at("disputable") == 7_000
    expect refusal(cast.try_to_dispute(7_001)) == "409 not_disputable"
    expect cast.try_to_dispute(5_000).status() == 201
    expect refusal(cast.try_to_dispute(2_001)) == "409 not_disputable"
    expect refusal(cast.refund(2_001, "second")) == "409 not_refundable"
    expect cast.try_to_dispute(2_000).status() == 201
  })
}

test "when a refund and two disputes race for the same money, one gets it" with scenarios {
  with_server(() => {
    cast = new_cast()
    statuses = simulate(only: [], () => tasks.map_index(3, i => {
      if i == 0 { cast.refund(6_000).status() } else { cast.try_to_dispute(6_000).status() }
    }))

    expect statuses.sorted() == [201, 409, 409]
    expect cast.fetch().int_at("disputable") == 4_000
  })
}

test "an order has at most 100 disputes" with scenarios {
  with_server(() => {
    cast = new_cast()
    for _ in 0..100 { expect cast.try_to_dispute(1).status() == 201 }
    expect refusal(cast.try_to_dispute(1)) == "409 too_many"
  })
}

test "the merchant concedes part, and the customer withdraws the rest" with scenarios {
  with_server(() => {
    cast = new_cast()
    case = cast.dispute(6_000)
    expect cast.customer.post("{case}/concessions", `{"amount":6000}`).status() == 403
    expect cast.merchant.post("{case}/withdrawal", "").status() == 403
    expect parts(cast.concede(case, 1_500)) == [1_500, 0, 0, 4_500]

    ended = cast.customer.post("{case}/withdrawal", "")
    expect parts(ended) == [1_500, 0, 4_500, 0] and ended.text_at("ruling.basis") == "withdrawn"
    expect ended.int_at("ruling.customer.amount") == 1_500
      and ended.int_at("ruling.merchant.amount") == 4_500

    order = cast.merchant.get("/orders/{cast.order}")
    expect order.int_at("disputable") == 4_000 and order.int_at("refundable") == 8_500
  })
}

test "a delivery to the wrong address loses, and the merchant is told why" with scenarios {
  with_server(() => {
    cast = new_cast()
    case = cast.dispute(6_000)
    expect cast.customer.post("{case}/contest", argument([])).status() == 403

    contested = cast.contest(case, [sound(:shipment), misaddressed(:delivery_confirmation)])
    expect contested.text_at("stage") == "awaiting_customer"
    expect contested.json_at("contest.evidence.0.flaws") == `[]`
    expect contested.json_at("contest.evidence.1.flaws") == `["wrong_address"]`
    expect cast.merchant.post("{case}/rebuttal", argument([])).status() == 403

    expect parts(cast.rebut(case, [sound(:carrier_statement)])) == [0, 6_000, 0, 0]
    ruled = cast.merchant.get(case)
    expect ruled.text_at("ruling.basis") == "evidence"
    expect ruled.json_at("ruling.customer") == `{"amount":6000,"lacked":[],"notes":[]}`
    expect ruled.json_at("ruling.merchant.lacked.0")
      == `{"combination":"tracked","missing":[],"flawed":["delivery_confirmation"]}`
  })
}

test "turns run out by themselves, even across a restart" with scenarios {
  with_server(() => {
    cast = new_cast()
    cast.define_policy("not_received", Policy { ..samples.policy(), days_to_respond: 2 })
    (ignored, defended) = (cast.dispute(1_000), cast.dispute(2_000))
    move_clock(day)
    expect cast.contest(defended, [sound(:signed_receipt)]).status() == 200

    kill()
    move_clock(day)
    start([])
    expect becomes_true(10s, () => parts(cast.customer.get(ignored)) == [0, 1_000, 0, 0])
    expect cast.merchant.get(ignored).text_at("ruling.basis") == "unanswered"
    expect cast.customer.get(defended).text_at("deadline").starts_with("2027-03-04T09:00")

    move_clock(day)
    expect becomes_true(10s, () => parts(cast.customer.get(defended)) == [0, 0, 2_000, 0])
    expect cast.fetch().int_at("refundable") == 9_000
  })
}

test "evidence that was dated in the future doesn't count once that date has come" with scenarios {
  with_server(() => {
    cast = new_cast()
    case = cast.dispute(6_000)
    move_clock(day)
    (hours_ahead, flaws, stage) =
      each((-1, `[]`, "closed"), (1, `["dated_in_future"]`, "in_arbitration"))
    receipt = Evidence { ..sound(:signed_receipt), at: Clock.now() + 1h * hours_ahead }
    expect cast.contest(case, [receipt]).json_at("contest.evidence.0.flaws") == flaws

    move_clock(day)
    rebutted = cast.rebut(case, [])
    expect rebutted.json_at("contest.evidence.0.flaws") == flaws
    expect rebutted.text_at("stage") == stage
  })
}

// No two of these values are the same, so one that's saved or sent in the wrong field is noticed.
test "a case file has what each person sent, and when" with scenarios {
  with_server(() => {
    cast = new_cast()
    cy = cast.appoint_arbitrator("cy")
    case = cast.dispute(6_000)
    expect cast.concede(case, 1_000).status() == 200
    (defense, answer) = (misaddressed(:signed_receipt), sound(:correspondence))
    move_clock(day)
    contest = json.object().put("statement", "It came").put("evidence", [copy defense])
    expect cast.merchant.post("{case}/contest", contest.finish()).status() == 200
    move_clock(day)
    rebuttal = json.object().put("statement", "Not to me").put("evidence", [copy answer])
    expect cast.customer.post("{case}/rebuttal", rebuttal.finish()).status() == 200
    move_clock(day)
    decision = json.object().put("won", 2_000).put("lost", 3_000).put("reason", "Some came")
    noted = decision.put("customer_notes", ["A list"]).put("merchant_notes", ["A photo"])
    expect cy.client.post("{case}/ruling", noted.finish()).status() == 200

    file = each(cast.customer, cast.merchant).get(case)
    for (field, text) in [
      ("order", cast.order[..]),
      ("complaint", "not_received"),
      ("currency", "USD"),
      ("stage", "closed"),
      ("statement", "Help"),
      ("contest.statement", "It came"),
      ("rebuttal.statement", "Not to me"),
      ("ruling.basis", "arbitration"),
      ("ruling.reason", "Some came"),
      ("ruling.customer.notes.0", "A list"),
      ("ruling.merchant.notes.0", "A photo"),
      ("ruling.customer.lacked.0.combination", "lost in transit"),
      ("ruling.merchant.lacked.1.flawed.0", "signed_receipt"),
    ] {
      expect file.text_at(field) == text
    }

    for days, field in ["opened_at", "contest.at", "rebuttal.at", "ruling.at"] {
      expect file.text_at(field).starts_with("2027-03-0{days + 1}T09:00")
    }

    expect file.int_at("disputed") == 6_000 and parts(file) == [1_000, 2_000, 3_000, 0]
    expect file.json_at("deadline") == "null"
    expect file.json_at("purchase") == json.encode(cast.purchase)
    expect json.decode<Evidence>(file.json_at("contest.evidence.0")) == defense
    expect json.decode<Evidence>(file.json_at("rebuttal.evidence.0")) == answer
  })
}

// The server keeps each keyed write's reply for a day, in memory and on disk.
test "conceding a cent at a time doesn't fill the server with copies of the case" with scenarios {
  with_server(() => {
    cast = new_cast()
    case = cast.dispute(6_000)
    wordy = Evidence { ..sound(:signed_receipt), description: "x".repeat(1_000) }
    expect cast.contest(case, List.filled(50, wordy)).status() == 200

    for cents in 1..=3 {
      keyed = cast.merchant.with_header("idempotency-key", "cent-{cents}")
      reply = keyed.post("{case}/concessions", `{"amount":1}`)
      expect parts(reply) == [cents, 0, 0, 6_000 - cents]
      expect reply.body.size <= 500
    }

    expect cast.concede(case, 5_997).text_at("ruling.basis") == "conceded"
  })
}

// In UTC, each of these falls outside the years that RFC 3339 can write.
test "nobody can put a time in a case file that other people's clients can't read" with scenarios {
  with_server(() => {
    cast = new_cast()
    case = cast.dispute(6_000)
    at = each("9999-12-31T23:59:59-01:00", "0000-01-01T00:00:00+01:00")
    piece = json.object().put("kind", "invoice").put("at", at).put("description", "A copy").finish()
    body = argument([]).replace("[]", "[{piece}]")
    expect cast.merchant.post("{case}/contest", body).status() == 400
    expect cast.customer.get(case).json_at("contest") == "null"

    expect cast.merchant.post("{case}/contest", body.replace(at[19..], "Z")).status() == 200
    expect cast.customer.post("{case}/rebuttal", body).status() == 400
  })
}

test "a withdrawal that has a body gives up nothing" with scenarios {
  with_server(() => {
    cast = new_cast()
    case = cast.dispute(60)
    for body in [
      `{"amount":5}`,
      `{"amount":60}`,
      `{"amount":null}`,
      "amount=5",
      "5",
      "[]",
      "null",
      " ",
      `{}{"amount":5}`,
    ] {
      expect cast.customer.post("{case}/withdrawal", body).status() == 400
    }

    as_form = cast.customer.post("{case}/withdrawal", "amount=5", :form)
    expect as_form.status() == 400 and as_form.contains("gives up the whole open part")
    expect parts(cast.customer.get(case)) == [0, 0, 0, 60]

    ended = cast.customer.post("{case}/withdrawal", each("", `{}`, "\{ }\n"))
    expect ended.status() == 200 and parts(ended) == [0, 0, 60, 0]
  })
}

test "a delivery counts however the carrier prints the address, and not at another" with scenarios {
  with_server(() => {
    people = new_cast()
    elm = Address { ..samples.home(), street: "1 North Elm Street, Apartment 2" }
    printed = Address { ..elm, street: "1 N. ELM ST APT 2", postal_code: "62701-1234" }
    in_iran = Address { ..elm, country: "IR" }
    cases: List<(Address, Address, Bool)> = [
      (elm, printed, true),
      (elm, Address { ..printed, street: "1 S Elm St Apt 2" }, false),
      (elm, Address { ..printed, street: "1 N Elm Ave Apt 2" }, false),
      (elm, Address { ..printed, street: "1 N Elm St Apt 3" }, false),
      (elm, Address { ..printed, postal_code: "62702-1234" }, false),
      (Address { ..elm, street: "P.O. Box 7" }, Address { ..elm, street: "PO Box 7" }, true),
      (Address { ..elm, street: "1 Elm Ster" }, Address { ..elm, street: "1 Elm Streeter" }, false),
      (in_iran, Address { ..in_iran, postal_code: "62701-1234" }, false),
    ]

    for number, (shipping_address, address, is_sound) in cases {
      cast =
        people.with_order(Purchase { ..people.purchase, reference: "{number}", shipping_address })
      case = cast.dispute(100)
      contested = cast.contest(case, [
        Evidence { ..sound(:delivery_confirmation), address },
        Evidence { ..sound(:shipment), address: shipping_address },
      ])

      expect contested.json_at("contest.evidence.0.flaws")
        == if is_sound { `[]` } else { `["wrong_address"]` }
      expect cast.rebut(case, []).text_at("stage")
        == if is_sound { "closed" } else { "in_arbitration" }
    }
  })
}

import tasks
import server/scenarios { Reply, wait }
import ./hundreds { carriers_word, delivery, order_of_100 }
import ./scenes { id_of, log_in, new_cast, parts, refusal, send_ruling, set_role, with_server }

test "an arbitrator sees a case only once it's referred, and each side gets the ruling"
    with scenarios {
  with_server(() => {
    cast = new_cast()
    cy = cast.appoint_arbitrator("cy")
    early = cast.dispute(1_000)
    expect cy.client.get(early).status() == 404
    expect send_ruling(cy.client, early, 1_000, 0).status() == 404

    case = cast.referred_dispute(6_000)
    docket = cy.client.get("/docket")
    expect docket.int_at("items.size") == 1 and docket.text_at("items.0.id") == id_of(case)
    expect send_ruling(cast.customer, case, 6_000, 0).status() == 403
    expect parts(send_ruling(cy.client, case, 2_000, 4_000)) == [0, 2_000, 4_000, 0]
    expect cy.client.get("/docket").int_at("items.size") == 0

    for client in [cast.customer, cast.merchant, cy.client] {
      ruled = client.get(case)
      expect ruled.text_at("ruling.arbitrator") == cy.id
      expect ruled.text_at("ruling.reason") == "On balance"
      expect ruled.json_at("ruling.customer.lacked.0.missing") == `["carrier_statement"]`
      expect ruled.json_at("ruling.customer.notes") == `[]`
      expect ruled.json_at("ruling.merchant.notes") == `["A photo of the door"]`
    }
  })
}

fn listed_ids(page: Reply) -> List<Text> {
  List.filled_by(page.int_at("items.size"), at => page.text_at("items.{at}.id"))
}

test "the docket lists the oldest filing first, whenever each was referred" with scenarios {
  with_server(() => {
    cast = order_of_100()
    cy = cast.appoint_arbitrator("cy").client
    cases = ["a", "b", "c"].map(reference => {
      wait(1s)
      cast.again(reference).dispute(100)
    })

    for at in [2, 0, 1] {
      wait(1s)
      expect cast.contest(cases[at], []).status() == 200
      expect cast.rebut(cases[at], []).text_at("stage") == "in_arbitration"
    }

    ids = cases.map(case => id_of(case))
    first = cy.get("/docket?limit=2")
    last = cy.get("/docket?limit=2&from={first.text_at("next")}")
    expect listed_ids(first) == ids[..2]
    expect listed_ids(last) == ids[2..] and last.json_at("next") == "null"
    for reader in [cast.customer, cast.merchant, cast.admin] {
      expect listed_ids(reader.get("/disputes")) == ids.reversed()
    }
  })
}

test "an award has no bearing on the order's next dispute" with scenarios {
  with_server(() => {
    cast = order_of_100()
    (cy, first) = (cast.appoint_arbitrator("cy").client, cast.dispute(1))
    expect cast.contest(first, [delivery()]).status() == 200
    expect cast.rebut(first, [carriers_word()]).text_at("stage") == "in_arbitration"
    award = json.object().put("won", 0).put("lost", 1).put("reason", "The statement is forged")
    noted = award.put("customer_notes", ["A true statement"]).put("merchant_notes", ["A photo"])
    expect parts(cy.post("{first}/ruling", noted.finish())) == [0, 0, 1, 0]

    second = cast.dispute(99)
    expect cast.contest(second, []).status() == 200
    file = cast.rebut(second, [carriers_word()])
    expect parts(file) == [0, 99, 0, 0] and file.text_at("ruling.basis") == "evidence"
    expect file.json_at("doubts") == "[]"
  })
}

test "an arbitrator can't rule on a purchase of their own" with scenarios {
  with_server(() => {
    cast = new_cast()
    party = log_in(each("ann", "ann-shop"))
    expect set_role(cast.admin, party, "arbitrator").status() == 204
    case = cast.referred_dispute(6_000)
    expect party.client.get("/docket").int_at("items.size") == 0
    expect refusal(send_ruling(party.client, case, 3_000, 3_000)) == "403 conflict_of_interest"
  })
}

test "a dismissed arbitrator can no longer read a case" with scenarios {
  with_server(() => {
    cast = new_cast()
    (cy, case) = (cast.appoint_arbitrator("cy"), cast.referred_dispute(6_000))
    expect set_role(cast.admin, cy, "member").status() == 204
    expect cy.client.get(case).status() == 404 and cy.client.get("/docket").status() == 403
  })
}

test "a dismissed arbitrator can't read a case by repeating their ruling" with scenarios {
  with_server(() => {
    cast = new_cast()
    (cy, case) = (cast.appoint_arbitrator("cy"), cast.referred_dispute(6_000))
    keyed = cy.client.with_header("idempotency-key", "ruling")
    for _ in 0..2 {
      expect send_ruling(keyed, case, 2_000, 4_000).contains("On balance")
    }

    expect set_role(cast.admin, cy, "member").status() == 204
    repeat = send_ruling(keyed, case, 2_000, 4_000)
    expect repeat.status() == 403 and not repeat.contains("On balance")
  })
}

test "a merchant can't put off a ruling by conceding a little" with scenarios {
  with_server(() => {
    cast = new_cast()
    (cy, case) = (cast.appoint_arbitrator("cy").client, cast.dispute(100))
    expect cast.contest(case, []).status() == 200 and cast.concede(case, 1).status() == 200
    referred = cast.rebut(case, [])
    expect referred.text_at("stage") == "in_arbitration" and referred.int_at("open") == 99

    (small, large) = (cast.concede(case, each(1, 98)), cast.concede(case, 100))
    expect send_ruling(cy, case, 99, 0).status() == 200
    expect refusal(small) == "409 whole_only" and refusal(large) == "409 more_than_open"
    expect parts(cy.get(case)) == [1, 99, 0, 0]
  })
}

test "in arbitration, a refund takes part of the money, and a concession the rest" with scenarios {
  with_server(() => {
    cast = new_cast()
    case = cast.referred_dispute(100)
    expect cast.refund_for(case, 10).status() == 201
    file = cast.concede(case, 90)
    expect parts(file) == [100, 0, 0, 0] and file.text_at("ruling.basis") == "conceded"
  })
}

test "when a ruling, a concession and a withdrawal race, the money is settled once" with scenarios {
  with_server(() => {
    cast = new_cast()
    (cy, case) = (cast.appoint_arbitrator("cy"), cast.referred_dispute(6_000))
    statuses = simulate(only: [], () => tasks.map_index(3, i => match i {
      0 => send_ruling(cy.client, case, 2_000, 4_000).status()
      1 => cast.concede(case, 6_000).status()
      else => cast.customer.post("{case}/withdrawal", "").status()
    }))

    expect statuses.sorted() == [200, 409, 409]
    expect parts(cast.customer.get(case)) == match statuses {
      [200, _, _] => [0, 2_000, 4_000, 0]
      [_, 200, _] => [6_000, 0, 0, 0]
      else => [0, 0, 6_000, 0]
    }
  })
}

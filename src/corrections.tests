// An administrator corrects an order's addresses. billed_twice.tests has what that does to doubts.
import json
import tasks
import server/scenarios { Reply, wait }
import ./hundreds { carriers_word, delivery, on, order_of_100 }
import ./order { Addresses, Correction, Purchase }
import ./samples { home }
import ./scenes {
  Cast, log_in, parts, refusal, restart, send_ruling, set_role, sign_up, with_server,
}

fn Cast.ship_to(self, street: Str) -> Reply { @correct(home(), on(street)) }

fn corrections(order: Reply) -> List<Correction> {
  json.decode_strict<List<Correction>>(order.json_at("corrections"))
}

test "a correction changes only the addresses, and both parties see what it replaced"
    with scenarios {
  with_server(() => {
    cast = order_of_100(shipped_to: "1 Elk St")
    before = cast.refund(30)
    expect before.json_at("corrections") == "[]"

    wait(1h)
    order = cast.ship_to("1 Elm St")
    expect order.status() == 200 and order.text_at("id") == cast.order
    expect order.json_at("purchase") == before.json_at("purchase").replace("Elk", "Elm")
    expect order.json_at("refunds") == before.json_at("refunds")
    expect order.int_at("refundable") == 70 and order.int_at("disputable") == 70
    expect corrections(order).map(it => (it.billing_address, it.shipping_address))
      == [(home(), on("1 Elk St"))]
    expect order.text_at("corrections.0.at").starts_with("2027-03-01T10:00")

    if each(false, true) { restart() }
    for party in [cast.customer, cast.merchant] {
      expect party.get("/orders/{cast.order}").body == order.body
      expect party.get("/orders").json_at("items.0") == order.body
    }
  })
}

test "only an administrator corrects an order, and nothing but its addresses" with scenarios {
  with_server(() => {
    cast = order_of_100()
    before = cast.fetch()
    (arbitrator, member) = (cast.appoint_arbitrator("cy"), sign_up("di"))
    for client in [cast.customer, cast.merchant, arbitrator.client, member.client] {
      for street in ["1 Elk St", "1 Elm St"] {
        expect Cast { ..cast, admin: client }.ship_to(street).status() == 403
      }
    }

    expect Cast { ..cast, order: "nothing" }.ship_to("1 Elk St").status() == 404

    address = json.encode(on("1 Elk St"))
    bodies: List<Text> = [
      "\{\"shipping_address\":{address}}",
      "\{\"billing_address\":null}",
      "\{\"billing_address\":{address},\"amount\":100}",
      "\{\"billing_address\":{address.replace("US", "us")}}",
      "\{\"billing_address\":{address.replace("postal_code", "zip")}}",
    ]

    for body in bodies {
      expect cast.admin.put("/orders/{cast.order}/addresses", body).status() == 400
    }

    expect cast.fetch().body == before.body and corrections(before) == []
  })
}

test "neither party corrects an order, even if they're an administrator" with scenarios {
  with_server(() => {
    cast = order_of_100()
    party = log_in(each("ann", "ann-shop"))
    expect set_role(cast.admin, party, "admin").status() == 204
    own = Cast { ..cast, admin: party.client }
    expect refusal(own.ship_to("1 Elk St")) == "403 conflict_of_interest"
    expect corrections(cast.fetch()) == []
  })
}

test "any change of a letter is a correction, up to 20, and no change never is" with scenarios {
  with_server(() => {
    cast = order_of_100()
    same = cast.ship_to("1 Elm St")
    expect same.status() == 200 and corrections(same) == []
    expect corrections(cast.ship_to("1 ELM ST")).size == 1

    unshipped = cast.correct(home(), none)
    expect unshipped.json_at("purchase")
      == json.encode(Purchase { ..cast.purchase, shipping_address: none })
    expect corrections(unshipped).map(it => it.shipping_address) == [on("1 Elm St"), on("1 ELM ST")]

    with_null = "\{\"billing_address\":{json.encode(home())},\"shipping_address\":null}"
    expect cast.admin.put("/orders/{cast.order}/addresses", with_null).body == unshipped.body

    for number in 1..=18 { expect cast.ship_to("{number} Oak St").status() == 200 }
    full = cast.fetch()
    expect corrections(full).size == 20 and corrections(full)[2].shipping_address is none
    expect refusal(cast.ship_to("19 Oak St")) == "409 too_many"
    repeated = cast.ship_to("18 Oak St")
    expect repeated.status() == 200 and repeated.body == full.body
  })
}

test "evidence is checked against the corrected address" with scenarios {
  with_server(() => {
    cast = order_of_100(shipped_to: "1 Elk St")
    expect cast.ship_to("1 Elm St").status() == 200
    case = cast.dispute(100)
    contested = cast.contest(case, [delivery("1 Elm Street"), delivery("1 Elk St")])
    expect contested.json_at("contest.evidence.0.flaws") == "[]"
    expect contested.json_at("contest.evidence.1.flaws") == `["wrong_address"]`

    file = cast.rebut(case, [])
    expect parts(file) == [0, 0, 100, 0] and file.text_at("ruling.basis") == "evidence"
  })
}

// What a case file says that its order's addresses have become.
fn corrected(file: Reply) -> Addresses? {
  json.decode_strict<Addresses?>(file.json_at("corrected_addresses"))
}

fn shipping_to(street: Str) -> Addresses {
  Addresses { billing_address: home(), shipping_address: on(street) }
}

test "a correction changes nothing in a case but its corrected addresses, and only while it's open"
    with scenarios {
  with_server(() => {
    cast = order_of_100(shipped_to: "1 Elk St")
    (closed, contested, untouched) = (cast.dispute(10), cast.dispute(10), cast.dispute(10))
    for case in [closed, contested] {
      expect cast.contest(case, [delivery("1 Elm St")]).status() == 200
    }

    expect cast.withdraw(closed).status() == 200
    cases = [copy closed, copy contested, copy untouched]
    before = cases.map(case => cast.customer.get(case).body)
    addresses = each(
      shipping_to("1 Elm St"),
      shipping_to("1 ELK ST"),
      Addresses { billing_address: on("2 Elm St"), shipping_address: on("1 Elk St") },
      Addresses { billing_address: home() },
    )

    expect cast.correct(addresses.billing_address, addresses.shipping_address).status() == 200
    field = `"corrected_addresses":`
    noted = before.map(body => body.replace("{field}null", field + json.encode(addresses)))
    expect cases.map(case => cast.customer.get(case).body) == [before[0], noted[1], noted[2]]

    expect parts(cast.rebut(contested, [carriers_word("1 Elk St")])) == [0, 0, 0, 10]
    late = cast.contest(untouched, [delivery("1 Elm St")])
    expect late.json_at("contest.evidence.0.flaws") == `["wrong_address"]`
  })
}

test "an arbitrator reads the corrected addresses, which are fixed once the case closes"
    with scenarios {
  with_server(() => {
    cast = order_of_100(shipped_to: "1 Elk St")
    (cy, case) = (cast.appoint_arbitrator("cy").client, cast.dispute(100))
    expect corrected(cast.customer.get(case)) is none
    expect cast.ship_to("1 Elm St").status() == 200
    file = cast.customer.get(case)
    expect file.text_at("purchase.shipping_address.street") == "1 Elk St"
    expect corrected(file) == shipping_to("1 Elm St")
    expect file.json_at("original_corrected_addresses") == "null"

    expect cast.contest(case, [delivery("1 Elk St")]).json_at("contest.evidence.0.flaws") == "[]"
    referred = cast.rebut(case, [carriers_word("1 Elm St")])
    expect referred.json_at("rebuttal.evidence.0.flaws") == `["wrong_address"]`
    expect referred.text_at("stage") == "in_arbitration" and referred.int_at("open") == 100
    expect corrected(cy.get(case)) == shipping_to("1 Elm St")

    ruled = send_ruling(cy, case, 100, 0)
    expect parts(ruled) == [0, 100, 0, 0] and corrected(ruled) == shipping_to("1 Elm St")
    expect cast.ship_to("1 Oak St").status() == 200
    expect cast.customer.get(case).body == ruled.body
    restart()
    expect cast.customer.get(case).body == ruled.body
  })
}

test "a case is decided on the evidence again once its order is corrected back" with scenarios {
  with_server(() => {
    cast = order_of_100(shipped_to: "1 Elk St")
    (case, referred) = (cast.dispute(60), cast.dispute(40))
    expect cast.ship_to("1 Elm St").status() == 200
    expect cast.contest(referred, [delivery("1 Elk St")]).status() == 200
    expect cast.rebut(referred, []).text_at("stage") == "in_arbitration"

    // A step that's taken meanwhile saves the correction.
    is_contested_first = each(false, true)
    if is_contested_first {
      expect cast.contest(case, [delivery("1 Elk St")]).status() == 200
    }

    expect cast.ship_to("1 Elk St").status() == 200
    expect corrected(cast.customer.get(case)) is none
    if not is_contested_first {
      expect cast.contest(case, [delivery("1 Elk St")]).status() == 200
    }

    file = cast.rebut(case, [])
    expect parts(file) == [0, 0, 60, 0] and file.text_at("ruling.basis") == "evidence"

    waiting = cast.customer.get(referred)
    expect waiting.text_at("stage") == "in_arbitration" and corrected(waiting) is none
  })
}

test "when a correction races a rebuttal, only an uncorrected case is decided" with scenarios {
  with_server(() => {
    cast = order_of_100(shipped_to: "1 Elk St")
    case = cast.dispute(100)
    expect cast.contest(case, [delivery("1 Elk St")]).status() == 200
    replies = simulate(only: [], () => tasks.map_index(2, i => {
      if i == 0 { cast.rebut(case, []) } else { cast.ship_to("1 Elm St") }
    }))

    expect replies.map(reply => reply.status()) == [200, 200]
    file = cast.customer.get(case)
    expect file.body == replies[0].body
    expect (file.text_at("stage"), corrected(file)) is ("closed", none)
      | ("in_arbitration", some(_))
  })
}

test "neither side wins by an address that has been corrected" with scenarios {
  (delivered_to, lost_at) = each(("1 Elk St", "1 Elm St"), ("1 Elm St", "1 Elk St"))
  with_server(() => {
    cast = order_of_100(shipped_to: "1 Elk St")
    case = cast.dispute(100)
    expect cast.ship_to("1 Elm St").status() == 200
    expect cast.contest(case, [delivery(delivered_to)]).status() == 200
    file = cast.rebut(case, [carriers_word(lost_at)])
    expect parts(file) == [0, 0, 0, 100] and file.text_at("stage") == "in_arbitration"
  })
}

test "after a correction, a silent customer's case is referred, and a silent merchant loses"
    with scenarios {
  with_server(() => {
    cast = order_of_100(shipped_to: "1 Elk St")
    (contested, ignored) = (cast.dispute(60), cast.dispute(40))
    expect cast.contest(contested, [delivery("1 Elk St")]).status() == 200
    expect cast.ship_to("1 Elm St").status() == 200

    wait(721h)
    customer = log_in("ann").client
    expect customer.get(contested).text_at("stage") == "in_arbitration"
    file = customer.get(ignored)
    expect parts(file) == [0, 40, 0, 0] and file.text_at("ruling.basis") == "unanswered"
    expect corrected(file) == shipping_to("1 Elm St")
  })
}

test "a refund can name a dispute from before a correction" with scenarios {
  with_server(() => {
    cast = order_of_100(shipped_to: "1 Elk St")
    (open, closed) = (cast.dispute(10), cast.dispute(10))
    expect cast.withdraw(closed).status() == 200
    expect cast.correct(on("2 Elm St"), none).status() == 200

    expect cast.refund_for(open, 4, "first").status() == 201
    order = cast.refund_for(closed, 10, "second")
    expect order.int_at("refunded") == 14 and corrections(order).size == 1
    expect parts(cast.customer.get(open)) == [4, 0, 0, 6]
  })
}

test "when corrections race each other and a filing, no address is lost" with scenarios {
  with_server(() => {
    cast = order_of_100(shipped_to: "0 Oak St")
    for number in 1..=18 { expect cast.ship_to("{number} Oak St").status() == 200 }
    replies = simulate(only: [], () => tasks.map_index(4, i => {
      if i == 3 { cast.try_to_dispute(100) } else { cast.ship_to("{i} Ash St") }
    }))

    expect replies.map(reply => reply.status()).sorted() == [200, 200, 201, 409]
    order = cast.fetch()
    expect order.int_at("disputed") == 100

    var had = corrections(order).filter_map(it => it.shipping_address?.street)
    had.push(order.text_at("purchase.shipping_address.street"))
    accepted = [0, 1, 2].filter(i => replies[i].status() == 200)
    expect had[..19] == List.filled_by(19, number => "{number} Oak St")
    expect had[19..].sorted() == accepted.map(i => "{i} Ash St")
    expect had[18..].has(replies[3].text_at("purchase.shipping_address.street"))
  })
}

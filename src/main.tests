// Tests of the whole server. These find each route by themselves. If one can't make a request work,
// send that route one in `set_up_customer`.
import tasks
import server/access_test { Customer }
import server/request_search
import server/scenarios { Reply, TestClient, anonymous }
import server/two_worlds
import ./order { Purchase }
import ./policy { Combination, Policy }
import ./samples { home, misaddressed, office, sound }
import ./scenes { log_in, new_cast, parts, path_of, send_ruling, sign_up, with_server }

// What's kept apart here is a customer and their merchant, from everyone but the processor's staff.
fn set_up_customer(name: Str) -> Customer {
  var cast = new_cast(name)

  // The password stays the same, so that this request can be replayed.
  changed = scenes.change_password(cast.merchant, "{name}-shop password", "{name}-shop password")
  cast.merchant = cast.merchant.with_login(changed)
  spare = log_in(name).client
  pair = Combination { name: "pair", kinds: [:invoice, :usage_log] }
  cast.define_policy("billed_twice", Policy { merchant: [pair], customer: [pair] })

  // This leaves a dispute at each stage.
  (untouched, contested, referred) = (cast.dispute(100), cast.dispute(100), cast.dispute(100))
  expect cast.concede(untouched, 10).status() == 200
  expect cast.refund_for(untouched, 10, additional: true).status() == 201
  expect cast.contest(contested, [sound(:signed_receipt)]).status() == 200
  expect cast.contest(referred, [sound(:shipment)]).status() == 200
  expect cast.rebut(referred, [misaddressed(:carrier_statement)]).status() == 200
  expect cast.withdraw(cast.dispute(100)).status() == 200
  arbitrator = cast.appoint_arbitrator("{name}-arbitrator").client
  expect send_ruling(arbitrator, cast.referred_dispute(100), 60, 40).status() == 200

  // This leaves an original, a duplicate and an order that could become either.
  again = cast.again("{name}-2")
  expect cast.record(Purchase { ..cast.purchase, reference: "{name}-3" }).status() == 201
  expect cast.customer.get("/orders/{again.order}/originals").int_at("items.size") == 2
  expect cast.contest(again.name(cast), []).status() == 200

  // This leaves an order whose addresses aren't the ones that its disputes have.
  expect cast.correct(office(), home()).status() == 200

  // The cast's administrator is the chief.
  admin = sign_up("{name}-admin")
  expect scenes.set_role(cast.admin, admin, "admin").status() == 204

  Customer {
    people: [cast.customer, cast.merchant],
    staff: [cast.admin, admin.client, arbitrator],
    staff_only: [
      "POST /orders",
      "PUT /orders/:id/addresses",
      "POST /orders/:id/refunds",
      "PUT /policies/:complaint",
      "/members/*",
      "/docket",
      "/disputes/:id/ruling",
    ],
    leavers: [(spare, spare.new_request("POST", "/logout", ""))],
  }
}

test "each route keeps customers apart" with scenarios {
  set_time_limit(5m)
  access_test.run(with_server, set_up_customer)
}

// This sends thousands of generated requests, and fails if one breaks a rule in rules/, causes
// a panic or gets a 500.
test "no sequence of requests breaks a rule" (seed: request_search.Seed) with scenarios {
  set_time_limit(5m)
  request_search.run(with_server, seed, set_up_customer)
}

// This runs in two worlds, and Ann disputes her order in only one. Then the outsiders try every
// route, and the test fails if they're sent anything different.
test "strangers and arbitrators can't tell that a dispute was opened" with scenarios {
  set_time_limit(2m)
  two_worlds.run(with_server, worlds => {
    (cast, others) = (new_cast("ann"), new_cast("bo"))
    arbitrator = cast.appoint_arbitrator("cy").client
    outsiders = [others.customer, others.merchant, arbitrator, anonymous()]
    opened = worlds.secretly(owner: cast.customer, outsiders, () => cast.try_to_dispute(6_000))
    for outsider in outsiders {
      _ = outsider.post("{path_of(opened)}/rebuttal", scenes.argument([]))
      _ = outsider.post("{path_of(opened)}/withdrawal", "")
    }
  })
}

// Here the secret is a whole case. An arbitrator is an outsider too, unless it's referred.
test "outsiders can't tell that a case was argued and ruled on" with scenarios {
  set_time_limit(5m)
  is_referred = each(false, true)
  two_worlds.run(with_server, worlds => {
    (cast, others) = (new_cast("ann"), new_cast("bo"))
    arbitrator = cast.appoint_arbitrator("cy").client
    var outsiders: List<TestClient> = [others.customer, others.merchant]
    if not is_referred { outsiders.push(arbitrator) }

    // The outsiders have a case on each side of the secret one, so their lists have cursors.
    _ = others.referred_dispute(100)
    ruled = worlds.secretly(owner: cast.customer, outsiders, () => {
      expect cast.refund(500).status() == 201
      case = cast.dispute(6_000)
      expect cast.concede(case, 1_000).status() == 200
      expect cast.contest(case, [misaddressed(:signed_receipt)]).status() == 200
      if not is_referred { return cast.rebut(case, [sound(:carrier_statement)]) }
      expect cast.rebut(case, []).status() == 200
      send_ruling(arbitrator, case, 2_000, 3_000)
    })

    for outsider in outsiders { _ = outsider.post("{path_of(ruled)}/withdrawal", "") }

    _ = others.referred_dispute(200)
    worlds.also_get(["/disputes?limit=1", "/docket?limit=1", "/orders?limit=1"])
  })
}

// Bo buys from Ann's merchant too, so an order of Ann's differs from his only in its customer.
test "naming or listing originals tells another customer nothing" with scenarios {
  set_time_limit(2m)
  two_worlds.run(with_server, worlds => {
    (cast, others) = (new_cast("ann"), new_cast("bo"))
    purchase = Purchase { ..cast.purchase, customer: others.purchase.customer }
    first = others.with_order(Purchase { ..purchase, reference: "first" })
    duplicate = cast.again("duplicate")
    outsiders = [others.customer, others.merchant]
    opened =
      worlds.secretly(owner: cast.customer, outsiders, () => duplicate.try_to_name(cast.order))
    for outsider in outsiders {
      _ = outsider.post("{path_of(opened)}/rebuttal", scenes.argument([]))
      _ = outsider.post("{path_of(opened)}/withdrawal", "")
    }

    for id in [cast.order, duplicate.order] { _ = first.try_to_name(id) }
    for number in 0..2 {
      _ = others.with_order(Purchase { ..purchase, reference: "{number}" })
    }

    worlds.also_get(["/orders/{first.order}/originals?limit=1", "/orders/{cast.order}/originals"])
  })
}

// Three changes to one order, each under an idempotency key of its own.
fn send_change(cast: scenes.Cast, conceded: Str, contested: Str, number: Int) -> Reply {
  keyed = scenes.Cast {
    ..cast,
    customer: cast.customer.with_header("idempotency-key", "key-{number}"),
    merchant: cast.merchant.with_header("idempotency-key", "key-{number}"),
  }

  match number {
    0 => keyed.concede(conceded, 400)
    1 => keyed.rebut(contested, [])
    else => keyed.try_to_dispute(3_000)
  }
}

// This runs many times, each with a different fault inside `simulate`: a crash, a power loss, a
// full disk or a failed sync.
test "whatever fails, an acknowledged change is kept, and a retry doesn't repeat it"
    with scenarios {
  set_time_limit(2m)
  with_server(() => {
    cast = new_cast()
    (conceded, contested) = (cast.dispute(1_000), cast.dispute(2_000))
    expect cast.contest(contested, [sound(:signed_receipt)]).status() == 200
    replies = simulate(() => tasks.map_index(3, i => send_change(cast, conceded, contested, i)))

    if replies[0].end is :status(200) {
      expect cast.customer.get(conceded).int_at("conceded") == 400
    }

    if replies[1].end is :status(200) {
      expect cast.customer.get(contested).int_at("lost") == 2_000
    }

    if replies[2].end is :status(201) {
      expect cast.customer.get(path_of(replies[2])).int_at("open") == 3_000
    }

    // A client that got no reply can't tell if its change was saved, so it tries again.
    retries = tasks.map_index(3, i => send_change(cast, conceded, contested, i).status())
    expect retries == [200, 200, 201]
    expect parts(cast.customer.get(conceded)) == [400, 0, 0, 600]
    expect parts(cast.customer.get(contested)) == [0, 0, 2_000, 0]
    order = cast.fetch()
    expect order.int_at("disputed") == 6_000 and order.int_at("refundable") == 6_000
  })
}

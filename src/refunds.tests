// Refunds, and the disputes that they name or leave alone.
import tasks
import server/scenarios
import ./hundreds { carriers_word, order_of_100 }
import ./order { Purchase }
import ./scenes { Cast, id_of, new_cast, parts, refusal, restart, send_ruling, with_server }

// The order's refunded, refundable and disputable money.
fn Cast.totals(self) -> List<Int> {
  order = @fetch()
  ["refunded", "refundable", "disputable"].map(total => order.int_at(total))
}

fn Cast.withdrawn_dispute(self, amount: Int) -> Text {
  case = @dispute(amount)
  expect @withdraw(case).status() == 200
  case
}

test "a refund comes out of the open part of the dispute that it names" with scenarios {
  with_server(() => {
    cast = order_of_100()
    case = cast.dispute(100)
    deadline = cast.customer.get(case).text_at("deadline")
    expect refusal(cast.refund(30)) == "409 not_refundable"
    expect cast.refund_for(case, 30).status() == 201

    file = cast.customer.get(case)
    expect parts(file) == [30, 0, 0, 70] and file.int_at("refunded") == 30
    expect file.text_at("stage") == "awaiting_merchant" and file.text_at("deadline") == deadline
    expect cast.merchant.get("/disputes").int_at("items.0.refunded") == 30
    expect cast.totals() == [30, 0, 0]

    expect cast.concede(case, 20).status() == 200
    ended = cast.withdraw(case)
    expect parts(ended) == [50, 0, 50, 0] and ended.int_at("refunded") == 30
    expect cast.totals() == [30, 50, 0]
  })
}

test "a refund of all that's open closes the dispute, even in arbitration" with scenarios {
  with_server(() => {
    cast = order_of_100()
    case = cast.referred_dispute(60)
    expect refusal(cast.refund_for(case, 61)) == "409 more_than_open"
    expect cast.refund_for(case, 60).status() == 201
    if each(false, true) { restart() }
    file = cast.customer.get(case)
    expect file.text_at("stage") == "closed" and file.text_at("ruling.basis") == "refunded"
    expect parts(file) == [60, 0, 0, 0] and file.int_at("refunded") == 60
    expect cast.admin.get("/docket").int_at("items.size") == 0
    expect cast.totals() == [60, 40, 40]
  })
}

test "paying back lost money leaves the rest of the order to be disputed" with scenarios {
  with_server(() => {
    cast = order_of_100()
    case = cast.withdrawn_dispute(60)
    before = cast.customer.get(case)
    expect parts(before) == [0, 0, 60, 0]
    expect cast.refund_for(case, 60).status() == 201
    expect cast.customer.get(case).body == before.body and before.int_at("refunded") == 0

    expect refusal(cast.refund_for(case, 1, "second")) == "409 not_refundable"
    expect cast.refund_for(cast.again("other").dispute(60), 1, "second").status() == 400
    expect refusal(cast.try_to_dispute(41)) == "409 not_disputable"
    expect cast.try_to_dispute(40).status() == 201
  })
}

test "lost money that an earlier refund reached isn't paid back again" with scenarios {
  with_server(() => {
    cast = order_of_100()
    case = cast.withdrawn_dispute(60)
    expect cast.refund(70).status() == 201
    expect cast.totals() == [70, 30, 0]
    expect refusal(cast.refund_for(case, 31, "second")) == "409 not_refundable"
    expect cast.refund_for(case, 30, "second").status() == 201
  })
}

test "a refund shows the dispute that it names, which has to be one of its order's" with scenarios {
  with_server(() => {
    cast = new_cast()
    case = cast.dispute(6_000)
    expect cast.refund_for(each("", "nothing", cast.order[..]), 1).status() == 400
    expect cast.refund(100, "first").json_at("refunds.0.dispute") == "null"
    expect cast.refund_for(case, 6_000).text_at("refunds.1.dispute") == id_of(case)

    // Sending it again doesn't look like a second refund that didn't fit.
    expect refusal(cast.refund_for(case, 6_000)) == "409 reference_taken"
  })
}

test "a refund that's refused leaves the dispute as it was" with scenarios {
  with_server(() => {
    cast = new_cast()
    case = cast.dispute(6_000)
    for number in 0..100 { expect cast.refund_for(case, 1, "{number}").status() == 201 }
    expect refusal(cast.refund_for(case, 1, "0")) == "409 reference_taken"
    expect refusal(cast.refund_for(case, 1, "100")) == "409 too_many"
    expect parts(cast.customer.get(case)) == [100, 0, 0, 5_900]
  })
}

test "recording the payment of a concession doesn't concede it again" with scenarios {
  with_server(() => {
    cast = order_of_100()
    case = cast.dispute(100)
    expect cast.concede(case, 30).status() == 200
    reply = cast.refund_for(case, 30)
    expect parts(cast.customer.get(case)) == [30, 0, 0, 70]
    expect refusal(reply) == "409 already_owed"
    expect reply.text_at("message")
      .contains("paying conceded or won money isn't recorded as a refund")
    expect refusal(cast.refund_for(case, 30, additional: false)) == "409 already_owed"
    expect refusal(cast.refund_for(case, 80)) == "409 more_than_open"
    expect cast.fetch().json_at("refunds") == "[]"

    expect cast.refund_for(case, 30, additional: true).status() == 201
    file = cast.customer.get(case)
    expect parts(file) == [60, 0, 0, 40] and file.int_at("refunded") == 30
    expect refusal(cast.refund_for(case, 1)) == "409 reference_taken"
    expect refusal(cast.refund_for(case, 1, "second")) == "409 already_owed"
  })
}

test "a refund needn't be additional if nothing is owed, and then that makes no difference"
    with scenarios {
  additional: Bool? = each(none, some(false), some(true))
  with_server(() => {
    cast = order_of_100()
    case = cast.dispute(100)
    for reference in ["first", "second"] {
      reply = cast.refund_for(case, 10, reference, additional)
      expect reply.status() == 201 and not reply.contains("additional")
    }

    expect parts(cast.customer.get(case)) == [20, 0, 0, 80] and cast.totals() == [20, 0, 0]
  })
}

test "won money is owed too, so paying back the lost part has to be additional" with scenarios {
  with_server(() => {
    cast = order_of_100()
    case = cast.referred_dispute(100)
    ruled = send_ruling(cast.admin, case, 60, 40)
    expect refusal(cast.refund_for(case, 10)) == "409 already_owed"
    expect refusal(cast.refund_for(case, 60)) == "409 not_refundable"
    expect cast.refund_for(case, 10, additional: true).status() == 201
    expect cast.customer.get(case).body == ruled.body and cast.totals() == [10, 30, 0]
  })
}

test "a refund that names no dispute is accepted whatever is owed" with scenarios {
  with_server(() => {
    cast = order_of_100()
    expect cast.concede(cast.dispute(60), 30).status() == 200
    expect cast.refund(30).status() == 201
    body = `{"reference":"second","amount":10,"additional":true}`
    expect cast.admin.post("/orders/{cast.order}/refunds", body).int_at("refunded") == 40
  })
}

test "a refund that doesn't name an open dispute leaves it to be won" with scenarios {
  with_server(() => {
    cast = order_of_100()
    case = cast.dispute(40)
    expect cast.refund(40).status() == 201
    expect parts(cast.contest(case, [])) == [0, 0, 0, 40]
    expect parts(cast.rebut(case, [carriers_word()])) == [0, 40, 0, 0]
    expect cast.totals() == [40, 20, 20]
  })
}

test "money that the customer has won can't be refunded" with scenarios {
  with_server(() => {
    cast = order_of_100()
    case = cast.dispute(100)
    expect cast.contest(case, []).status() == 200
    expect parts(cast.rebut(case, [carriers_word()])) == [0, 100, 0, 0]
    expect refusal(cast.refund(30)) == "409 not_refundable"
    expect refusal(cast.refund_for(case, 30)) == "409 not_refundable"
    expect refusal(cast.refund_for(case, 30, additional: true)) == "409 not_refundable"
  })
}

test "`additional` can't be null" with scenarios {
  with_server(() => {
    cast = order_of_100()
    body = `{"reference":"refund","amount":30,"additional":null}`
    expect cast.admin.post("/orders/{cast.order}/refunds", body).status() == 400
    expect cast.totals() == [0, 100, 100]
  })
}

test "the references of orders, and of an order's refunds, are compared exactly" with scenarios {
  with_server(() => {
    cast = order_of_100()
    for reference in ["R1", "r1", "R1 "] {
      expect cast.record(Purchase { ..cast.purchase, reference }).status() == 201
      expect cast.refund(10, reference).status() == 201
    }

    expect refusal(cast.record(Purchase { ..cast.purchase, reference: "R1" }))
      == "409 reference_taken"
    expect cast.totals() == [30, 70, 70]
  })
}

test "when a refund, a concession and a ruling race, the money is paid once" with scenarios {
  with_server(() => {
    cast = order_of_100()
    (cy, case) = (cast.appoint_arbitrator("cy"), cast.referred_dispute(100))
    statuses = simulate(only: [], () => tasks.map_index(3, i => match i {
      0 => cast.refund_for(case, 60).status()
      1 => cast.concede(case, 100).status()
      else => send_ruling(cy.client, case, 100, 0).status()
    }))

    expect statuses.count(status => status == 409) == 2
    file = cast.customer.get(case)
    refunded = if statuses[0] == 201 { 60 } else { 0 }
    expect parts(file) == match statuses {
      [201, _, _] => [60, 0, 0, 40]
      [_, 200, _] => [100, 0, 0, 0]
      else => [0, 100, 0, 0]
    }

    expect file.int_at("refunded") == refunded and cast.totals() == [refunded, 0, 0]
  })
}

import time
import server/scenarios
import ./scenes { log_in, new_cast, refusal, with_server }

test "an administrator records a purchase once" with scenarios {
  with_server(() => {
    cast = new_cast()
    second = Purchase { ..cast.purchase, reference: "another" }
    reply = cast.record(second)
    expect reply.status() == 201 and reply.json_at("purchase") == json.encode(second)
    expect refusal(cast.record(second)) == "409 reference_taken"
  })
}

test "neither party records an order, even if they're an administrator" with scenarios {
  with_server(() => {
    cast = new_cast()
    second = Purchase { ..cast.purchase, reference: "another" }
    expect cast.merchant.post("/orders", json.encode(second)).status() == 403
    own = Purchase { ..second, customer: log_in("boss").id }
    expect refusal(cast.record(own)) == "403 conflict_of_interest"
  })
}

test "an order that makes no sense is refused" with scenarios {
  with_server(() => {
    cast = new_cast()
    good = Purchase { ..cast.purchase, reference: "another" }
    expect cast.record(Purchase { ..good, customer: "nobody" }).status() == 400
    expect cast.record(Purchase { ..good, merchant: "nobody" }).status() == 400
    expect cast.record(Purchase { ..good, merchant: good.customer }).status() == 400
    expect cast.record(Purchase { ..good, placed_at: good.placed_at + 700h }).status() == 400
    for (right, wrong) in [(":10000,", ":0,"), (":10000,", ":1.5,"), ("USD", "usd")] {
      expect cast.admin.post("/orders", json.encode(good).replace(right, wrong)).status() == 400
    }
  })
}

test "an order is shown to its parties and to administrators, and to nobody else" with scenarios {
  with_server(() => {
    (cast, others) = (new_cast("ann"), new_cast("bo"))
    for client in [cast.customer, cast.merchant, cast.admin] {
      expect client.get("/orders/{cast.order}").json_at("purchase") == json.encode(cast.purchase)
    }

    expect others.merchant.get("/orders/{cast.order}").status() == 404
    expect others.merchant.get("/orders").int_at("items.size") == 1
    expect cast.admin.get("/orders").int_at("items.size") == 2
  })
}

test "orders are listed a page at a time, newest first" with scenarios {
  with_server(() => {
    cast = new_cast()
    newer = cast.record(Purchase { ..cast.purchase, reference: "another" }).text_at("id")
    first = cast.customer.get("/orders?limit=1")
    second = cast.customer.get("/orders?limit=1&from={first.text_at("next")}")
    expect first.text_at("items.0.id") == newer and second.text_at("items.0.id") == cast.order
    expect second.json_at("next") == "null"
  })
}

test "a refund is recorded once, and only by the processor" with scenarios {
  with_server(() => {
    cast = new_cast()
    expect cast.refund(2_500).int_at("refundable") == 7_500
    expect refusal(cast.refund(2_500)) == "409 reference_taken"
    expect refusal(cast.refund(7_501, "second")) == "409 not_refundable"

    body = `{"reference":"mine","amount":1}`
    expect cast.merchant.post("/orders/{cast.order}/refunds", body).status() == 403
    order = cast.fetch()
    expect order.int_at("refunded") == 2_500 and order.text_at("refunds.0.reference") == "refund"
    expect order.text_at("refunds.0.at").starts_with("2027-03-01T09:00")
  })
}

test "an order can't be dated before the years that RFC 3339 can write" with scenarios {
  with_server(() => {
    cast = new_cast()
    good = json.encode(Purchase { ..cast.purchase, reference: "another" })
    ancient = good.replace(time.format(cast.purchase.placed_at), "0000-01-01T00:00:00+01:00")
    expect cast.admin.post("/orders", ancient).status() == 400
  })
}

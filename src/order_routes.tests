import server/scenarios
import ./scenes { log_in, new_cast, refusal, with_server }

test "an administrator records a purchase once" with scenarios {
  with_server(() => {
    cast = new_cast()
    second = Purchase { ..cast.purchase, reference: "another" }
    reply = cast.record(second)
    expect reply.status() == 201 and reply.json_at("purchase") == json.encode(second)
    expect refusal(cast.record(second)) == "409 reference_taken"
  })
}

test "neither party records an order, even if they're an administrator" with scenarios {
  with_server(() => {
    cast = new_cast()
    second = Purchase { ..cast.purchase, reference: "another" }
    expect cast.merchant.post("/orders", json.encode(second)).status() == 403
    own = Purchase { ..second, customer: log_in("boss").id }
    expect refusal(cast.record(own)) == "403 conflict_of_interest"
  })
}

test "an order that makes no sense is refused" with scenarios {
  with_server(() => {
    cast = new_cast()
    good = Purchase { ..cast.purchase, reference: "another" }
    expect cast.record(Purchase { ..good, customer: "nobody" }).status() == 400
    expect cast.record(Purchase { ..good, merchant: "nobody" }).status() == 400
    expect cast.record(Purchase { ..good, merchant: good.customer }).status() == 400
    expect cast.record(Purchase { ..good, placed_at: good.placed_at + 700h }).status() == 400
    for (right, wrong) in [(":10000,", ":0,"), (":10000,", ":1.5,"), ("USD", "usd")] {
      expect cast.admin.post("/orders", json.encode(good).replace(right, wrong)).status() == 400
    }
  })
}

// A write that ignores its query string does something other than what its caller meant.
import json
import server/scenarios
import ./policy { Policy }
import ./samples
import ./scenes { new_cast, with_server }

test "a write with a query parameter changes nothing, and a read still takes one" with scenarios {
  with_server(() => {
    cast = new_cast()
    (order, case) = ("/orders/{cast.order}", cast.dispute(40))
    paths = [copy order, copy case, "/policies/not_received"]
    before = paths.map(path => cast.admin.get(path).body)

    expect cast.customer.post("{case}/withdrawal?amount=5", "").status() == 400
    refund = `{"reference":"refund","amount":40}`
    id = case.trim_prefix("/disputes/")
    expect cast.admin.post("{order}/refunds?dispute={id}", refund).status() == 400
    expect cast.merchant.post("{case}/concessions?amount=1", `{"amount":5}`).status() == 400
    policy = json.encode(Policy { ..samples.policy(), days_to_respond: 7 })
    expect cast.admin.put("/policies/not_received?days_to_respond=5", policy).status() == 400

    expect paths.map(path => cast.admin.get(path).body) == before
    expect cast.customer.get("/disputes?limit=1").status() == 200
    expect cast.customer.get("{case}?amount=5").status() == 200
  })
}

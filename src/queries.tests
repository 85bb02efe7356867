// A write that ignores its query string does something other than what its caller meant.
import json
import server/scenarios { anonymous, fill_in_path, served_routes, stored_rows }
import ./policy { Policy }
import ./samples
import ./scenes { Cast, id_of, new_cast, sign_up, with_server }
import ./writes { bodies_for, open_each_stage }

test "a write with a query parameter changes nothing, and a read still takes one" with scenarios {
  with_server(() => {
    cast = new_cast()
    (order, case) = ("/orders/{cast.order}", cast.dispute(40))
    paths = [copy order, copy case, "/policies/not_received"]
    before = paths.map(path => cast.admin.get(path).body)

    expect cast.customer.post("{case}/withdrawal?amount=5", "").status() == 400
    refund = `{"reference":"refund","amount":40}`
    expect cast.admin.post("{order}/refunds?dispute={id_of(case)}", refund).status() == 400
    expect cast.merchant.post("{case}/concessions?amount=1", `{"amount":5}`).status() == 400
    policy = json.encode(Policy { ..samples.policy(), days_to_respond: 7 })
    expect cast.admin.put("/policies/not_received?days_to_respond=5", policy).status() == 400

    expect paths.map(path => cast.admin.get(path).body) == before
    expect cast.customer.get("/disputes?limit=1").status() == 200
    expect cast.customer.get("{case}?amount=5").status() == 200
  })
}

test "an empty query has no parameter" with scenarios {
  with_server(() => {
    cast = new_cast()
    expect cast.customer.post("{cast.dispute(40)}/withdrawal{each("?", "?&")}", "").status() == 200
  })
}

test "a query is refused after the caller is checked, and before the order is looked for"
    with scenarios {
  with_server(() => {
    cast = new_cast()
    (path, refund) = ("/orders/nothing/refunds", `{"reference":"refund","amount":10}`)
    callers = [anonymous(), cast.customer, cast.admin]
    expect callers.map(caller => caller.post("{path}?a=1", refund).status()) == [401, 403, 400]
    expect cast.admin.post(path, refund).status() == 404
  })
}

test "a change of role ignores its query" with scenarios {
  with_server(() => {
    (chief, cy) = (scenes.log_in("boss"), sign_up("cy"))
    expect chief.client.put("/members/{cy.id}/role?a=1", `{"role":"arbitrator"}`).status() == 204
    expect cy.client.get("/docket").status() == 200
  })
}

test "a repeat with a query parameter is refused too, and a refusal doesn't use up its key"
    with scenarios {
  with_server(() => {
    cast = new_cast()
    (keyed, case) = (cast.customer.with_header("idempotency-key", "key"), cast.dispute(40))
    statuses =
      ["?a=1", "", "?a=1", ""].map(query => keyed.post("{case}/withdrawal{query}", "").status())
    expect statuses == [400, 200, 400, 200]
  })
}

// Sends each request with some queries, and then with none, until the route accepts one.
fn expect_refuses_queries(cast: Cast, method: Str, pattern: Str) {
  ids = open_each_stage(cast) + ["unauthorized"]
  before = stored_rows()
  for path in fill_in_path(pattern, ids) {
    for caller in [cast.customer, cast.merchant, cast.admin] {
      for body in bodies_for(cast) {
        statuses = ["amount=1", "amount=", "a", "=1", "&a=1", "%ff"].map(query => {
          caller.call(method, "{path}?{query}", body).status()
        })

        expect stored_rows() == before

        if caller.call(method, path, body).status() < 400 {
          expect statuses.all(status => status == 400)
          return
        }
      }
    }
  }

  panic("no request suits this route")
}

// This finds the routes by itself, and leaves out those for accounts.
test "every write refuses any query parameter, and changes nothing" with scenarios {
  with_server(() => {
    cast = new_cast()
    for (method, pattern) in served_routes() {
      is_for_accounts =
        pattern is "/join" | "/login" | "/logout" | "/password" | "/members/:id/role"
      if method != "GET" and not is_for_accounts { expect_refuses_queries(cast, method, pattern) }
    }
  })
}

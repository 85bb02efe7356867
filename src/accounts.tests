import tasks
import server/scenarios { Reply, TestClient, anonymous, as_user, start }
import ./order { Purchase }
import ./scenes { Cast, new_cast, refusal, restart, send_ruling, sign_up, with_server }

test "only an administrator gives a role, and it applies at once" with scenarios {
  with_server(() => {
    (cast, cy) = (new_cast(), sign_up("cy"))
    expect scenes.set_role(cy.client, cy, "arbitrator").status() == 403
    expect scenes.set_role(cast.admin, cy, "arbitrator").status() == 204
    expect scenes.set_role(cy.client, cy, "admin").status() == 403
    expect cy.client.get("/orders/{cast.order}").status() == 404

    expect scenes.set_role(cast.admin, cy, "admin").status() == 204
    expect cy.client.get("/orders/{cast.order}").status() == 200
    expect scenes.set_role(cy.client, scenes.log_in("boss"), "member").status() == 403
    expect cast.admin.put("/members/nobody/role", `{"role":"member"}`).status() == 404
  })
}

test "only a chief lowers an administrator, and no route makes or lowers a chief" with scenarios {
  with_server(() => {
    cast = new_cast()
    (chief, first, second) = (scenes.log_in("boss"), sign_up("first"), sign_up("second"))
    for person in [first, second] {
      expect scenes.set_role(chief.client, person, "admin").status() == 204
    }

    case = cast.referred_dispute(100)
    expect second.client.get(case).status() == 200
    for role in ["member", "arbitrator", "admin"] {
      expect scenes.set_role(first.client, second, role).status() == 403
      expect scenes.set_role(first.client, chief, role).status() == 403
      expect scenes.set_role(chief.client, chief, role).status() == 403
    }

    expect scenes.set_role(each(chief, first).client, second, "chief").status() == 400
    expect scenes.set_role(chief.client, second, "member").status() == 204

    another = json.encode(Purchase { ..cast.purchase, reference: "another" })
    expect second.client.post("/orders", another).status() == 403
    expect second.client.get(case).status() == 404
    expect second.client.get("/disputes").int_at("items.size") == 0
    expect first.client.post("/orders", another).status() == 201
  })
}

test "a lowered administrator can't read an order by repeating a refund" with scenarios {
  with_server(() => {
    (cast, cy) = (new_cast(), sign_up("cy"))
    expect scenes.set_role(cast.admin, cy, "admin").status() == 204
    keyed = Cast { ..cast, admin: cy.client.with_header("idempotency-key", "refund") }
    for _ in 0..2 { expect keyed.refund(100).status() == 201 }

    expect scenes.set_role(cast.admin, cy, each("member", "arbitrator")).status() == 204
    expect keyed.refund(100).status() == 403
  })
}

test "a chief can't referee a purchase of their own" with scenarios {
  with_server(() => {
    (people, chief, cy) = (new_cast(), scenes.log_in("boss"), sign_up("cy"))
    expect scenes.set_role(chief.client, cy, "admin").status() == 204
    own = Purchase { ..people.purchase, reference: "own", customer: chief.id }
    cast = Cast { ..people, admin: cy.client, customer: chief.client }.with_order(own)
    case = cast.referred_dispute(100)

    by_chief = Cast { ..cast, admin: chief.client }
    expect refusal(by_chief.refund_for(case, 1)) == "403 conflict_of_interest"
    expect refusal(send_ruling(chief.client, case, 100, 0)) == "403 conflict_of_interest"
    expect cast.refund_for(case, 1).status() == 201
  })
}

// An administrator is what ADMIN_NAME's account was, in older data.
test "a new ADMIN_NAME adds a chief, and one that's in use promotes nobody" with scenarios {
  with_server(() => {
    (cy, di) = (sign_up("cy"), sign_up("di"))
    boss = scenes.log_in("boss")
    for person in [cy, di] {
      expect scenes.set_role(boss.client, person, "admin").status() == 204
    }

    start(["ADMIN_NAME=cy", "ADMIN_PASSWORD=cy password"])
    expect scenes.set_role(cy.client, di, "member").status() == 403

    start(["ADMIN_NAME=head", "ADMIN_PASSWORD=head password"])
    head = scenes.log_in("head")
    expect scenes.set_role(head.client, di, "member").status() == 204
    expect scenes.set_role(head.client, boss, "member").status() == 403
  })
}

fn try_password(name: Str, password: Str) -> Reply {
  anonymous().post("/login", json.object().put("name", name).put("password", password).finish())
}

fn statuses_of(clients: [TestClient]) -> List<Int> {
  clients.map(client => Int(client.get("/orders").status()))
}

test "logging out ends just that session" with scenarios {
  with_server(() => {
    sessions = [sign_up("cy").client, scenes.log_in("cy").client]
    expect sessions[0].post("/logout", "").status() == 204
    expect statuses_of(sessions) == [401, 200]
    restart()
    expect statuses_of(sessions) == [401, 200]
  })
}

test "a new password ends all of that member's sessions, and nobody else's" with scenarios {
  with_server(() => {
    (cy, di) = (sign_up("cy"), sign_up("di"))
    sessions = [cy.client, scenes.log_in("cy").client]
    expect scenes.change_password(anonymous(), "cy password", "another secret").status() == 401
    expect refusal(
      scenes.change_password(cy.client, each("a wrong guess", "di password"), "another secret")
    ) == "403 bad_password"
    expect scenes.change_password(cy.client, "cy password", "short").status() == 400
    expect cy.client.post("/password", `{"new_password":"another secret"}`).status() == 400
    expect statuses_of(sessions) == [200, 200]
    expect try_password("cy", "another secret").status() == 401

    changed = scenes.change_password(cy.client, "cy password", "another secret")
    expect changed.status() == 200
    if each(false, true) { restart() }
    expect statuses_of(sessions) == [401, 401]
    expect statuses_of([as_user("cy").with_login(changed), di.client]) == [200, 200]
    expect try_password("cy", "cy password").status() == 401
    login = try_password("cy", "another secret")
    expect changed.body.replace(changed.text_at("token"), login.text_at("token")) == login.body
  })
}

test "a restart doesn't bring back the chief's first password" with scenarios {
  with_server(() => {
    boss = scenes.log_in("boss")
    expect scenes.change_password(boss.client, "boss password", "another secret").status() == 200
    start([])
    expect try_password("boss", "boss password").status() == 401
    chief = as_user("boss").with_login(try_password("boss", "another secret"))
    expect chief.get("/docket").status() == 200
  })
}

test "a thief who logs in as the password changes is shut out too" with scenarios {
  with_server(() => {
    cy = sign_up("cy")
    replies = simulate(only: [], () => tasks.map_index(2, i => match i {
      0 => scenes.change_password(cy.client, "cy password", "another secret")
      else => try_password("cy", "cy password")
    }))

    expect replies[0].status() == 200
    if replies[1].status() == 200 {
      expect as_user("thief").with_login(replies[1]).get("/orders").status() == 401
    }
  })
}

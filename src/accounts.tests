import server/scenarios
import ./scenes { new_cast, sign_up, with_server }

test "only an administrator gives a role, and it applies at once" with scenarios {
  with_server(() => {
    (cast, cy) = (new_cast(), sign_up("cy"))
    expect scenes.set_role(cy.client, cy, "arbitrator").status() == 403
    expect scenes.set_role(cast.admin, cy, "arbitrator").status() == 204
    expect scenes.set_role(cy.client, cy, "admin").status() == 403
    expect cy.client.get("/orders/{cast.order}").status() == 404

    expect scenes.set_role(cast.admin, cy, "admin").status() == 204
    expect cy.client.get("/orders/{cast.order}").status() == 200
    expect scenes.set_role(cy.client, scenes.log_in("boss"), "member").status() == 403
    expect cast.admin.put("/members/nobody/role", `{"role":"member"}`).status() == 404
  })
}

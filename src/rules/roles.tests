import server/members

test "only an administrator sets a policy" {
  expect broken_rule(State {}, "boss", :admin, put_policy) == ""
  expect broken_rule(State {}, "shop", :member, put_policy) == "only an administrator sets a policy"
}

test "nobody is promoted to chief" {
  role = each(Role.all)
  var tx = saved_state.fake_tx("boss", opened_at(), Role.chief.rank), after = State {}
  member = members.add_account(edit tx, "cy", members.no_password(), database)
  members.set_role(edit tx, member.id, role.rank, members.allowed_by_app(), database)
  saved_state.run_rules(State {}, after, edit tx)
  expect tx.broken_rule.map(rule => "{rule.text()}")
    == if role == :chief { "nobody is promoted to chief" } else { none }
}

// The rules about who sets a policy, and which roles can be given.
part of state

fn role_rules(before: State, after: State, edit tx: Tx) {
  set_by_admin = tx.keeps_rule(
    "only an administrator sets a policy",
    after.policies.all_changes(before.policies, (_, _, _) => tx.role >= Role.admin.rank),
  )
  proved require set_by_admin

  // A proof can't tell that a change starts with no new roles, so this one is only checked.
  gives_no_chief = tx.members.new_roles().all(given => given.role < Role.chief.rank)
  tx.guard_rule("nobody is promoted to chief", gives_no_chief)
}

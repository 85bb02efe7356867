// Signing up, logging in and out, passwords and roles. An account can't be deleted, since orders
// name it.
import error
import json { Json }
import server/account { Password }
import server/http { Anyone, NoLimit, Request, Response, SignedIn, Staff }
import server/members
import server/verbs { Verbs }
import ./state { Role, database }

pub fn add_routes(edit router: http.Router<Text>) {
  router.write("POST /logout", log_out)
  router.write("PUT /members/:id/role", set_role)

  // These hash a password, so they get a longer time limit.
  router.with(members.slow, group => {
    group.write("POST /join", join)
    group.write("POST /login", log_in)
    group.write("POST /password", change_password)
  })
}

// server/members limits the rate of these two itself.
fn join(_: Anyone<NoLimit>, request: Request) -> Response {
  members.sign_up_by_name(request, database)
}

fn log_in(_: Anyone<NoLimit>, request: Request) -> Response {
  members.log_in_by_name(request, database)
}

fn log_out(caller: SignedIn<Text>, request: Request) -> Response {
  members.log_out(request, caller, database)
}

data PasswordChange is Json { old_password: Password, new_password: Password }

// This ends all of the caller's sessions, and adds a new one's token to the reply.
fn change_password(caller: SignedIn<Text>, request: Request, change: PasswordChange) -> Response {
  members.new_password(
    request,
    caller,
    change.old_password,
    change.new_password,
    database,
    (_, member) => member.to_response(),
  )
}

// A chief comes only from ADMIN_NAME.
table GivenRole | rank: Int {
  member        | Role.member.rank
  arbitrator    | Role.arbitrator.rank
  admin         | Role.admin.rank
}

data NewRole is Json { role: GivenRole }

// server/members changes only a role that's lower than the caller's. So only a chief can lower an
// administrator, and nobody can lower a chief.
fn set_role(caller: Staff<Text>, request: Request, id: Str, new: NewRole) -> Response {
  database.write(request, caller, (_, tx) => {
    member = error.found(tx.members.get(id))

    // Otherwise they could read a case again by repeating a request under its idempotency key.
    if new.role.rank < member.role { tx.withhold_stored_responses(id) }

    members.set_role(edit tx, id, new.role.rank, members.as_staff(caller), database)
    http.empty(204)
  })
}

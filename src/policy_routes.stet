// The routes for each complaint's policy.
import server/http { Request, Response, SignedIn, Staff }
import server/verbs { Verbs }
import ./policy { Complaint, Policy }
import ./queries { NoQuery }
import ./state { database }

pub fn add_routes(edit router: http.Router<Text>) {
  router.read("GET /policies/:complaint", show)

  // allow(mass-assignment): every field of a policy is the administrator's to set
  router.write("PUT /policies/:complaint", define)
}

fn show(_: SignedIn<Text>, request: Request, complaint: Complaint) -> Policy {
  database.read(request, state => state.policy(complaint))
}

fn define(
  caller: Staff<Text>,
  request: Request,
  _: NoQuery,
  complaint: Complaint,
  policy: Policy,
) -> Response {
  database.write(request, caller, (state, tx) => {
    state.set_policy(tx, complaint, policy)
    http.json_of(200, policy)
  })
}

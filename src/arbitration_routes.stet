// The routes for arbitrators.
import json { Json }
import server/http { Request, Response }
import server/verbs { Verbs }
import ./dispute { Award, Notes }
import ./dispute_views { Summary, case_file_of, summary_of }
import ./judging { Statement }
import ./money { AmountOrZero }
import ./paging { Listing, Wanted }
import ./queries { NoQuery }
import ./state { arbitrator_rank, database, viewer_for }

pub fn add_routes(edit router: http.Router<Text>) {
  router.read("GET /docket", list)
  router.write("POST /disputes/:id/ruling", rule)
}

type Arbitrator = verbs.HasRole<Text, arbitrator_rank>

fn list(by: Arbitrator, request: Request, wanted: Wanted) -> Listing<Summary> {
  database.read(request, state => {
    paging.listing(state.docket(viewer_for(by.caller), wanted, summary_of))
  })
}

data Decision is Json {
  won: AmountOrZero,
  lost: AmountOrZero,
  reason: Statement,
  customer_notes: Notes = [],
  merchant_notes: Notes = [],
}

fn rule(by: Arbitrator, request: Request, _: NoQuery, id: Str, decision: Decision) -> Response {
  database.write(request, by.caller, (state, tx) => {
    Decision { won, lost, reason, customer_notes, merchant_notes } = decision
    award = Award { arbitrator: tx.user_id, won, lost, reason, customer_notes, merchant_notes }
    http.json_of(200, case_file_of(id, state.arbitrate(tx, id, award)))
  })
}

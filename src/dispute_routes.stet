// The routes for disputes.
import json { Json }
import server/http { Created, Reply, Request, Response, SignedIn }
import server/verbs { Verbs }
import ./bodies { NoFields }
import ./dates { fits_rfc_3339 }
import ./dispute { Filing }
import ./dispute_views { CaseFile, Summary, case_file_of, summary_of }
import ./judging { Exhibits, Statement, Submission }
import ./money { Amount }
import ./order { Side }
import ./paging { Listing, Wanted }
import ./policy { Complaint }
import ./queries { NoQuery }
import ./state { database, viewer_for }

pub fn add_routes(edit router: http.Router<Text>) {
  router.write("POST /orders/:id/disputes", open)
  router.read("GET /disputes", list)
  router.read("GET /disputes/:id", show)
  router.write("POST /disputes/:id/concessions", concede)
  router.write("POST /disputes/:id/withdrawal", withdraw)

  // The longest submission fits in this, even if all of its text is escaped.
  router.with(http.Options { max_body: 512 << 10 }, group => {
    group.write("POST /disputes/:id/contest", contest)
    group.write("POST /disputes/:id/rebuttal", rebut)
  })
}

data NewDispute is Json {
  complaint: Complaint,
  amount: Amount,
  statement: Statement,
  original: Text? = none,
}

fn open(
  caller: SignedIn<Text>,
  request: Request,
  _: NoQuery,
  id: Str,
  new: NewDispute,
) -> Response {
  database.write(request, caller, (state, tx) => {
    dispute_id = tx.new_id()
    filing = Filing { complaint: new.complaint, statement: new.statement, at: tx.now }
    dispute = state.open_dispute(tx, dispute_id, order_id: id, filing, new.amount, new.original)
    Created(case_file_of(dispute_id, dispute)).respond()
  })
}

fn list(caller: SignedIn<Text>, request: Request, wanted: Wanted) -> Listing<Summary> {
  database.read(request, state => {
    paging.listing(state.list_disputes(viewer_for(caller), wanted, summary_of))
  })
}

fn show(caller: SignedIn<Text>, request: Request, id: Str) -> CaseFile {
  database.read(request, state => case_file_of(id, state.dispute(viewer_for(caller), id)))
}

data Concession is Json { amount: Amount }

fn concede(
  caller: SignedIn<Text>,
  request: Request,
  _: NoQuery,
  id: Str,
  new: Concession,
) -> Response {
  database.write(request, caller, (state, tx) => {
    dispute = state.act_as(tx, id, :merchant, case => case.concede(new.amount, tx.now))

    // There may be a concession for every cent, and each reply is kept for a day in case of a
    // retry.
    if dispute.parts.open > 0 { return http.json_of(200, summary_of(id, dispute)) }
    http.json_of(200, case_file_of(id, dispute))
  })
}

fn withdraw(
  caller: SignedIn<Text>,
  request: Request,
  _: NoQuery,
  id: Str,
  _: NoFields,
) -> Response {
  database.write(request, caller, (state, tx) => {
    dispute = state.act_as(tx, id, :customer, case => case.withdraw(tx.now))
    http.json_of(200, case_file_of(id, dispute))
  })
}

type NewExhibits = Exhibits
  where it.all(piece => fits_rfc_3339(piece.at)), "must be dated in the years 0 to 9999, in UTC"

data Argument is Json { statement: Statement, evidence: NewExhibits = [] }

fn contest(
  caller: SignedIn<Text>,
  request: Request,
  _: NoQuery,
  id: Str,
  new: Argument,
) -> Response {
  submit(caller, request, id, :merchant, new)
}

fn rebut(caller: SignedIn<Text>, request: Request, _: NoQuery, id: Str, new: Argument) -> Response {
  submit(caller, request, id, :customer, new)
}

fn submit(
  caller: SignedIn<Text>,
  request: Request,
  id: Str,
  side: Side,
  new: Argument,
) -> Response {
  database.write(request, caller, (state, tx) => {
    dispute = state.act_as(tx, id, side, case => {
      case.submit(side, Submission { statement: new.statement, evidence: new.evidence, at: tx.now })
    })

    http.json_of(200, case_file_of(id, dispute))
  })
}

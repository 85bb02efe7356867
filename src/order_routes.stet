// The routes for orders.
import json { Json }
import server/http { Created, Reply, Request, Response, SignedIn, Staff }
import server/verbs { Verbs }
import ./duplicate { Candidate }
import ./money { Amount }
import ./order { Addresses, Correction, Order, Purchase, Reference, Refund }
import ./paging { Listing, Wanted }
import ./queries { NoQuery }
import ./state { database, viewer_for }

pub fn add_routes(edit router: http.Router<Text>) {
  router.write("POST /orders", record)
  router.read("GET /orders", list)
  router.read("GET /orders/:id", show)
  router.read("GET /orders/:id/originals", list_originals)
  router.write("PUT /orders/:id/addresses", correct_addresses)
  router.write("POST /orders/:id/refunds", record_refund)
}

data OrderView is Json {
  id: Text,
  purchase: Purchase,
  corrections: List<Correction>,
  refunds: List<Refund>,
  refunded: Int,
  refundable: Int,
  disputed: Int,
  disputable: Int,
}

fn view_of(id: Str, order: Order) -> OrderView {
  // Between them, these have every address that the order has had.
  claim result.purchase == order.purchase and result.corrections == order.corrections

  OrderView {
    id,
    purchase: order.purchase,
    corrections: order.corrections,
    refunds: order.refunds,
    refunded: order.refunded(),
    refundable: order.refundable(),
    disputed: order.disputed,
    disputable: order.disputable(),
  }
}

fn record(caller: Staff<Text>, request: Request, _: NoQuery, purchase: Purchase) -> Response {
  database.write(request, caller, (state, tx) => {
    id = tx.new_id()
    Created(view_of(id, state.add_order(tx, id, purchase))).respond()
  })
}

fn list(caller: SignedIn<Text>, request: Request, wanted: Wanted) -> Listing<OrderView> {
  database.read(request, state => {
    paging.listing(state.list_orders(viewer_for(caller), wanted, view_of))
  })
}

fn show(caller: SignedIn<Text>, request: Request, id: Str) -> OrderView {
  database.read(request, state => view_of(id, state.order(viewer_for(caller), id)))
}

fn list_originals(
  caller: SignedIn<Text>,
  request: Request,
  id: Str,
  wanted: Wanted,
) -> Listing<Candidate> {
  database.read(request, state => {
    paging.listing(state.list_originals(viewer_for(caller), id, wanted))
  })
}

fn correct_addresses(
  caller: Staff<Text>,
  request: Request,
  _: NoQuery,
  id: Str,
  new: Addresses,
) -> Response {
  database.write(request, caller, (state, tx) => {
    http.json_of(200, view_of(id, state.correct_addresses(tx, id, new)))
  })
}

data NewRefund is Json {
  reference: Reference,
  amount: Amount,
  dispute: Text? = none,
  additional: Bool = false,
}

fn record_refund(
  caller: Staff<Text>,
  request: Request,
  _: NoQuery,
  id: Str,
  new: NewRefund,
) -> Response {
  database.write(request, caller, (state, tx) => {
    refund = Refund {
      reference: new.reference,
      amount: new.amount,
      at: tx.now,
      dispute: new.dispute,
    }

    Created(view_of(id, state.add_refund(tx, id, refund, new.additional))).respond()
  })
}

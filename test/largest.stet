// Takes the largest case that the limits allow through the built server, kills the server, and
// checks that the ruling is still there. Tests of behavior, races and failures are in src/.
//
// This runs in an empty folder, with the program's path in PROGRAM and its address in URL.
import exec
import json { Json }
import settings
import unix
import web
import /src/address { Address }
import /src/evidence { Evidence, Kind }
import /src/money { max_amount }
import /src/order { Addresses, Correction, Purchase, max_corrections, max_disputes, max_refunds }
import /src/policy { Combination, Policy }

data Login is Json { name: Text, password: Text }
data Session is Json { id: Text, token: Text }
data Row is Json { id: Text }
data Rows is Json { items: List<Row> }
data Standing is Json { stage: Text, refunded: Int, won: Int, lost: Int, open: Int }
data Doubted is Json { stage: Text, doubts: List<Text> }
data Moved is Json { corrected_addresses: Addresses, original_corrected_addresses: Addresses }
data Corrected is Json { corrections: List<Correction> }
data Person { id: Text, api: web.Client }

const password = "a long password"

// Starts the server, and waits until it says that it's ready.
fn start() -> exec.Child {
  program = settings.program("PROGRAM") else panic("PROGRAM isn't set")
  options = exec.Start {
    output: :pipe,
    error: :inherit,
    env: [
      exec.Variable { name: "ADMIN_NAME", value: "boss" },
      exec.Variable { name: "ADMIN_PASSWORD", value: password },
    ],
    overrides: exec.any_environment(),
  }

  :started(server) = exec.start(program, options) else panic("the server didn't start")
  if Exec.stream(server, :output)?.next() is none { panic("the server didn't start") }
  server
}

fn enter(path: Url, name: Str) -> Person {
  url = settings.url("URL") else panic("URL isn't set")
  var api = web.Client { site: web.site(url) }
  session = api.post_json<Session>(path, json.encode(Login { name, password }))
  api.auth = web.bearer_from_secret(copy session.token, url)
  Person { id: session.id, api }
}

// JSON takes six bytes for each of these characters.
fn longest(size: Size) -> Text { "\u{1}".repeat(size) }

fn longest_reference(number: Int) -> Text { longest(97) + number.zero_pad(3) }

fn longest_address() -> Address {
  Address { street: longest(200), city: longest(200), postal_code: longest(20), country: "US" }
}

fn define_largest_policy(admin: Person) {
  combinations = List.filled(50, Combination { name: longest(100), kinds: copy Kind.all })
  policy = Policy { merchant: combinations, customer: combinations, days_to_respond: 365 }
  request = web.Request { method: "PUT", body: :json(json.encode(policy)) }
  _ = admin.api.request("/policies/not_received", request)
  _ = admin.api.request("/policies/billed_twice", request)
}

fn record_largest_order(admin: Person, customer: Person, merchant: Person, number: Int) -> Text {
  purchase = Purchase {
    reference: longest_reference(number),
    customer: customer.id,
    merchant: merchant.id,
    amount: max_amount,
    currency: "USD",
    placed_at: Clock.now() - 1h,
    billing_address: longest_address(),
    shipping_address: longest_address(),
  }

  admin.api.post_json<Row>("/orders", json.encode(purchase)).id
}

fn record_most_refunds(admin: Person, order_id: Str, amount: Int, dispute: Text?) {
  for number in 0..max_refunds {
    refund = json.object().put("reference", longest_reference(number)).put("amount", amount)
    _ = admin.api.post_json<Row>(
      "/orders/{order_id}/refunds",
      refund.put("dispute", dispute).finish(),
    )
  }
}

fn make_most_corrections(admin: Person, order_id: Str) {
  for number in 0..max_corrections {
    // allow(slow-guard): a street has 200 bytes
    address = Address { ..longest_address(), street: longest(197) + number.zero_pad(3) }
    body = json.encode(Addresses { billing_address: address, shipping_address: address })
    _ = admin.api.request("/orders/{order_id}/addresses", web.Request {
      method: "PUT",
      body: :json(body),
    })
  }
}

fn open_dispute(customer: Person, order_id: Str, amount: Int, original: Text? = none) -> Text {
  complaint = if original is none { "not_received" } else { "billed_twice" }
  filing = json.object().put("complaint", complaint).put("amount", amount)
  body = filing.put("statement", longest(5_000)).put("original", original).finish()
  customer.api.post_json<Row>("/orders/{order_id}/disputes", body).id
}

fn largest_argument() -> Text {
  piece = Evidence {
    kind: :cardholder_authentication,
    at: Clock.now(),
    address: longest_address(),
    description: longest(1_000),
  }

  json.object().put("statement", longest(5_000)).put("evidence", List.filled(50, piece)).finish()
}

fn argue_longest(customer: Person, merchant: Person, id: Str) {
  _ = merchant.api.post_json<Row>("/disputes/{id}/contest", largest_argument())
  _ = customer.api.post_json<Row>("/disputes/{id}/rebuttal", largest_argument())
}

fn largest_decision(won: Int, lost: Int) -> Text {
  notes = List.filled(20, longest(200))
  decision = json.object().put("won", won).put("lost", lost).put("reason", longest(5_000))
  decision.put("customer_notes", notes).put("merchant_notes", notes).finish()
}

// Gives one original more long cases than a single change could write, and then disputes, refunds
// and corrects it. Returns the id of the last case, whose own order is corrected too.
fn refund_busy_original(admin: Person, customer: Person, merchant: Person) -> Text {
  orders =
    List.filled_by(205, number => record_largest_order(admin, customer, merchant, 100 + number))
  var id = ""
  for duplicate in orders[1..=5] {
    for _ in 0..max_disputes {
      id = open_dispute(customer, duplicate, 1, orders[0])
      argue_longest(customer, merchant, id)
    }
  }

  named_id = open_dispute(customer, orders[0], 1)
  if customer.api.get_json<Doubted>("/disputes/{named_id}").doubts != ["named_as_original"] {
    panic("an original's case isn't doubted")
  }

  record_most_refunds(admin, orders[0], 1, none)
  for order_id in [orders[0], orders[5]] { make_most_corrections(admin, order_id) }
  if customer.api.get_json<Rows>("/orders/{orders[1]}/originals?limit=200").items.size != 200 {
    panic("an original isn't listed")
  }

  id
}

fn main() {
  var server = start()
  admin = enter("/login", "boss")
  (customer, merchant) = (enter("/join", "ann"), enter("/join", "shop"))
  define_largest_policy(admin)
  order_id = record_largest_order(admin, customer, merchant, 1)
  record_most_refunds(admin, order_id, 1, none)

  for _ in 1..max_disputes { _ = open_dispute(customer, order_id, 1) }
  rest = max_amount - max_refunds - (max_disputes - 1)
  id = open_dispute(customer, order_id, rest)
  argue_longest(customer, merchant, id)
  make_most_corrections(admin, order_id)
  _ = admin.api.post_json<Row>("/disputes/{id}/ruling", largest_decision(won: 1, lost: rest - 1))

  // Another case as long is ended by refunds alone.
  second_order = record_largest_order(admin, customer, merchant, 2)
  refunded_id = open_dispute(customer, second_order, max_amount)
  argue_longest(customer, merchant, refunded_id)
  make_most_corrections(admin, second_order)
  record_most_refunds(admin, second_order, max_amount / max_refunds, refunded_id)
  duplicate_id = refund_busy_original(admin, enter("/join", "bo"), enter("/join", "stall"))

  _ = exec.stop(server, :kill, 0s)
  server = start()
  standing = merchant.api.get_json<Standing>("/disputes/{id}")
  if standing != Standing { stage: "closed", refunded: 0, won: 1, lost: rest - 1, open: 0 } {
    panic("the ruling is lost")
  }

  refunded = merchant.api.get_json<Standing>("/disputes/{refunded_id}")
  if refunded != Standing { stage: "closed", refunded: max_amount, won: 0, lost: 0, open: 0 } {
    panic("a refund is lost")
  }

  if merchant.api.get_json<Rows>("/disputes?limit=200").items.size != max_disputes + 1 {
    panic("a dispute is lost")
  }

  if merchant.api.get_json<Corrected>("/orders/{order_id}").corrections.size != max_corrections {
    panic("a correction is lost")
  }

  doubted = admin.api.get_json<Doubted>("/disputes/{duplicate_id}")
  if doubted
      != Doubted { stage: "in_arbitration", doubts: ["original_refunded", "original_disputed"] } {
    panic("a doubt is lost")
  }

  // This saves the longest case that there can be, with both orders' corrected addresses.
  moved = admin.api.post_json<Moved>("/disputes/{duplicate_id}/ruling", largest_decision(1, 0))
  for addresses in [moved.corrected_addresses, moved.original_corrected_addresses] {
    if not addresses.billing_address.street.ends_with("019") { panic("a case missed a correction") }
  }

  // On Windows, :term is a kill.
  stopped = exec.stop(server, :term, 10s)
  if stopped is not :exited(0) and Process.system() is not :windows {
    panic("the server didn't stop cleanly")
  }
}

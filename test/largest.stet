// Takes the largest case that the limits allow through the built server, kills the server, and
// checks that the ruling is still there. Tests of behavior, races and failures are in src/.
//
// This runs in an empty folder, with the program's path in PROGRAM and its address in URL.
import exec
import json { Json }
import settings
import unix
import web
import /src/address { Address }
import /src/evidence { Evidence, Kind }
import /src/money { max_amount }
import /src/order { Purchase, max_disputes, max_refunds }
import /src/policy { Combination, Policy }

data Login is Json { name: Text, password: Text }
data Session is Json { id: Text, token: Text }
data Row is Json { id: Text }
data Rows is Json { items: List<Row> }
data Standing is Json { stage: Text, won: Int, lost: Int, open: Int }
data Person { id: Text, api: web.Client }

const password = "a long password"

// Starts the server, and waits until it says that it's ready.
fn start() -> exec.Child {
  program = settings.program("PROGRAM") else panic("PROGRAM isn't set")
  options = exec.Start {
    output: :pipe,
    error: :inherit,
    env: [
      exec.Variable { name: "ADMIN_NAME", value: "boss" },
      exec.Variable { name: "ADMIN_PASSWORD", value: password },
    ],
    overrides: exec.any_environment(),
  }

  :started(server) = exec.start(program, options) else panic("the server didn't start")
  if Exec.stream(server, :output)?.next() is none { panic("the server didn't start") }
  server
}

fn enter(path: Url, name: Str) -> Person {
  url = settings.url("URL") else panic("URL isn't set")
  var api = web.Client { site: web.site(url) }
  session = api.post_json<Session>(path, json.encode(Login { name, password }))
  api.auth = web.bearer_from_secret(copy session.token, url)
  Person { id: session.id, api }
}

// JSON takes six bytes for each of these characters.
fn longest(size: Size) -> Text { "\u{1}".repeat(size) }

fn longest_address() -> Address {
  Address { street: longest(200), city: longest(200), postal_code: longest(20), country: "US" }
}

fn define_largest_policy(admin: Person) {
  combinations = List.filled(50, Combination { name: longest(100), kinds: copy Kind.all })
  policy = Policy { merchant: combinations, customer: combinations, days_to_respond: 365 }
  request = web.Request { method: "PUT", body: :json(json.encode(policy)) }
  _ = admin.api.request("/policies/not_received", request)
}

fn record_largest_order(admin: Person, customer: Person, merchant: Person) -> Text {
  purchase = Purchase {
    reference: longest(100),
    customer: customer.id,
    merchant: merchant.id,
    amount: max_amount,
    currency: "USD",
    placed_at: Clock.now() - 1h,
    billing_address: longest_address(),
    shipping_address: longest_address(),
  }

  id = admin.api.post_json<Row>("/orders", json.encode(purchase)).id
  for number in 0..max_refunds {
    refund = json.object().put("reference", longest(97) + number.zero_pad(3)).put("amount", 1)
    _ = admin.api.post_json<Row>("/orders/{id}/refunds", refund.finish())
  }

  id
}

fn open_dispute(customer: Person, order_id: Str, amount: Int) -> Text {
  filing = json.object().put("complaint", "not_received").put("amount", amount)
  body = filing.put("statement", longest(5_000)).finish()
  customer.api.post_json<Row>("/orders/{order_id}/disputes", body).id
}

fn largest_argument() -> Text {
  piece = Evidence {
    kind: :cardholder_authentication,
    at: Clock.now(),
    address: longest_address(),
    description: longest(1_000),
  }

  json.object().put("statement", longest(5_000)).put("evidence", List.filled(50, piece)).finish()
}

fn largest_decision(won: Int, lost: Int) -> Text {
  notes = List.filled(20, longest(200))
  decision = json.object().put("won", won).put("lost", lost).put("reason", longest(5_000))
  decision.put("customer_notes", notes).put("merchant_notes", notes).finish()
}

fn main() {
  var server = start()
  admin = enter("/login", "boss")
  (customer, merchant) = (enter("/join", "ann"), enter("/join", "shop"))
  define_largest_policy(admin)
  order_id = record_largest_order(admin, customer, merchant)

  for _ in 1..max_disputes { _ = open_dispute(customer, order_id, 1) }
  rest = max_amount - max_refunds - (max_disputes - 1)
  id = open_dispute(customer, order_id, rest)
  _ = merchant.api.post_json<Row>("/disputes/{id}/contest", largest_argument())
  _ = customer.api.post_json<Row>("/disputes/{id}/rebuttal", largest_argument())
  _ = admin.api.post_json<Row>("/disputes/{id}/ruling", largest_decision(won: 1, lost: rest - 1))

  _ = exec.stop(server, :kill, 0s)
  server = start()
  standing = merchant.api.get_json<Standing>("/disputes/{id}")
  if standing != Standing { stage: "closed", won: 1, lost: rest - 1, open: 0 } {
    panic("the ruling is lost")
  }

  if merchant.api.get_json<Rows>("/disputes?limit=200").items.size != max_disputes {
    panic("a dispute is lost")
  }

  // On Windows, :term is a kill.
  stopped = exec.stop(server, :term, 10s)
  if stopped is not :exited(0) and Process.system() is not :windows {
    panic("the server didn't stop cleanly")
  }
}

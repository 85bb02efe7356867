// Steps for the tests that run the real server on a simulated network, disk and clock.
import json
import server/scenarios { Reply, TestClient, anonymous, as_user, kill, start }
import ./address { Address }
import ./evidence { Evidence }
import ./main
import ./order { Addresses, Purchase }
import ./policy { Policy }
import ./samples

pub fn with_server(scene: fn()) {
  scenarios.run(main.main, settings: ["ADMIN_NAME=boss", "ADMIN_PASSWORD=boss password"], scene)
}

// Kills the server, and starts it again on the same data.
pub fn restart() {
  kill()
  start([])
}

pub data Person { id: Text, client: TestClient }

fn enter(path: Str, name: Str) -> Person {
  reply = anonymous().post(path, "name={name}&password={name}+password", :form)
  Person { id: reply.text_at("id"), client: as_user(name).with_login(reply) }
}

pub fn sign_up(name: Str) -> Person { enter("/join", name) }
pub fn log_in(name: Str) -> Person { enter("/login", name) }

pub fn change_password(by: TestClient, from: Str, to: Str) -> Reply {
  by.post("/password", json.object().put("old_password", from).put("new_password", to).finish())
}

pub fn set_role(by: TestClient, person: Person, role: Str) -> Reply {
  by.put("/members/{person.id}/role", json.object().put("role", role).finish())
}

// The path of the dispute that a reply shows. These steps know a dispute by its path.
pub fn path_of(reply: Reply) -> Text { "/disputes/{reply.text_at("id")}" }

pub fn id_of(case: Str) -> Text { case.trim_prefix("/disputes/") }

// The people in a case, and the id of the order that it's about.
pub data Cast {
  admin: TestClient,
  customer: TestClient,
  merchant: TestClient,
  purchase: Purchase,
  order: Text,
}

// Signs up a customer and a merchant, and records a purchase like this one between them.
pub fn cast_for(name: Str, sample: Purchase) -> Cast {
  (admin, customer, merchant) = (log_in("boss"), sign_up(name), sign_up("{name}-shop"))
  purchase = Purchase {
    ..sample,
    reference: "{name}-1",
    customer: customer.id,
    merchant: merchant.id,
  }

  Cast {
    admin: admin.client,
    customer: customer.client,
    merchant: merchant.client,
    purchase,
    order: admin.client.post("/orders", json.encode(purchase)).text_at("id"),
  }
}

// A cast with the sample purchase, for 100.00, and the sample policy.
pub fn new_cast(name: Str = "ann") -> Cast {
  cast = cast_for(name, samples.purchase())
  cast.define_policy("not_received", samples.policy())
  cast
}

pub fn Cast.define_policy(self, complaint: Str, policy: Policy) {
  expect @admin.put("/policies/{complaint}", json.encode(policy)).status() == 200
}

pub fn Cast.record(self, purchase: Purchase) -> Reply {
  @admin.post("/orders", json.encode(purchase))
}

// The same people, with another order between them.
pub fn Cast.with_order(self, purchase: Purchase) -> Cast {
  Cast { ..self, purchase, order: @record(purchase).text_at("id") }
}

// Records another order like this one, but for the change.
pub fn Cast.altered(self, reference: Str, change: fn(edit Purchase)) -> Cast {
  var purchase = Purchase { ..@purchase, reference }
  change(edit purchase)
  @with_order(purchase)
}

pub fn Cast.again(self, reference: Str) -> Cast {
  @altered(reference, _ => {})
}

pub fn Cast.fetch(self) -> Reply { @customer.get("/orders/{@order}") }

pub fn Cast.correct(self, billing_address: Address, shipping_address: Address?) -> Reply {
  body = json.encode(Addresses { billing_address, shipping_address })
  @admin.put("/orders/{@order}/addresses", body)
}

pub fn Cast.refund(self, amount: Int, reference: Str = "refund") -> Reply {
  body = json.object().put("reference", reference).put("amount", amount).finish()
  @admin.post("/orders/{@order}/refunds", body)
}

// A refund that names the dispute at this path.
pub fn Cast.refund_for(
  self,
  case: Str,
  amount: Int,
  reference: Str = "refund",
  additional: Bool? = none,
) -> Reply {
  var body = json.object().put("reference", reference).put("amount", amount)
  if additional is some(sent) { body = body.put("additional", sent) }
  @admin.post("/orders/{@order}/refunds", body.put("dispute", id_of(case)).finish())
}

pub fn filing(amount: Int, complaint: Str = "not_received") -> Text {
  json.object().put("complaint", complaint).put("amount", amount).put("statement", "Help").finish()
}

pub fn Cast.try_to_dispute(self, amount: Int) -> Reply {
  @customer.post("/orders/{@order}/disputes", filing(amount))
}

// Opens a dispute, and returns its path.
pub fn Cast.dispute(self, amount: Int) -> Text { path_of(@try_to_dispute(amount)) }

// Disputes this order as `billed_twice`.
pub fn Cast.try_to_name(self, original: Str, amount: Int = 100) -> Reply {
  body = json.object().put("complaint", "billed_twice").put("original", original)
  @customer.post(
    "/orders/{@order}/disputes",
    body.put("amount", amount).put("statement", "Help").finish(),
  )
}

// The same, which returns the dispute's path.
pub fn Cast.name(self, original: Cast, amount: Int = 100) -> Text {
  path_of(@try_to_name(original.order, amount))
}

pub fn Cast.concede(self, case: Str, amount: Int) -> Reply {
  @merchant.post("{case}/concessions", json.object().put("amount", amount).finish())
}

pub fn Cast.withdraw(self, case: Str) -> Reply { @customer.post("{case}/withdrawal", "") }

pub fn argument(evidence: [Evidence]) -> Text {
  json.object().put("statement", "See the evidence").put("evidence", copy evidence).finish()
}

pub fn Cast.contest(self, case: Str, evidence: [Evidence]) -> Reply {
  @merchant.post("{case}/contest", argument(evidence))
}

pub fn Cast.rebut(self, case: Str, evidence: [Evidence]) -> Reply {
  @customer.post("{case}/rebuttal", argument(evidence))
}

// Opens a dispute that neither side has evidence for, takes it to arbitration and returns its path.
pub fn Cast.referred_dispute(self, amount: Int) -> Text {
  case = @dispute(amount)
  expect @contest(case, []).status() == 200
  expect @rebut(case, []).text_at("stage") == "in_arbitration"
  case
}

pub fn Cast.appoint_arbitrator(self, name: Str) -> Person {
  person = sign_up(name)
  expect set_role(@admin, person, "arbitrator").status() == 204
  person
}

pub fn send_ruling(by: TestClient, case: Str, won: Int, lost: Int) -> Reply {
  decision = json.object().put("won", won).put("lost", lost).put("reason", "On balance")
  by.post("{case}/ruling", decision.put("merchant_notes", ["A photo of the door"]).finish())
}

// The conceded, won, lost and open parts in a reply.
pub fn parts(reply: Reply) -> List<Int> {
  ["conceded", "won", "lost", "open"].map(part => reply.int_at(part))
}

// A refusal's status and code, as in "409 too_late".
pub fn refusal(reply: Reply) -> Text { "{reply.status()} {reply.text_at("error")}" }

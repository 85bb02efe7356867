// Disputes that name an original. Unless a test says otherwise, its orders are all alike.
import json
import tasks
import server/scenarios { Reply, wait }
import ./hundreds {
  card_statement, carriers_word, delivery, nine_o_clock, on, order_of_100, two_sales,
}
import ./order { Addresses, Purchase }
import ./samples { home, office }
import ./scenes { Cast, filing, parts, path_of, refusal, restart, send_ruling, with_server }

data Listed is json.Json { id: Text, purchase: Purchase, doubts: List<Text> }

fn Cast.listed(self, take doubts: List<Text> = []) -> Listed {
  Listed { id: @order, purchase: @purchase, doubts }
}

fn items(page: Reply) -> List<Listed> { json.decode_strict<List<Listed>>(page.json_at("items")) }
fn Cast.originals(self) -> List<Listed> { items(@customer.get("/orders/{@order}/originals")) }

fn doubts(file: Reply) -> List<Text> { json.decode<List<Text>>(file.json_at("doubts")) }

test "billed_twice needs an original, and no other complaint takes one" with scenarios {
  with_server(() => {
    a = order_of_100()
    b = a.again("b")
    path = "/orders/{b.order}/disputes"
    expect b.customer.post(path, filing(100, "billed_twice")).status() == 400

    body = json.object().put("complaint", each("not_received", "unauthorized")).put("amount", 100)
    named = body.put("statement", "Help").put("original", each(a.order[..], "")).finish()
    expect b.customer.post(path, named).status() == 400
    expect b.fetch().int_at("disputable") == 100
  })
}

test "every id but a like order's gets one and the same refusal" with scenarios {
  with_server(() => {
    (a, strangers) = (order_of_100(), order_of_100("bo"))
    b = a.again("b")
    other_customer = a.altered("c", it => it.customer = strangers.purchase.customer)
    other_merchant = a.altered("d", it => it.merchant = strangers.purchase.merchant)
    in_euros = a.altered("e", it => it.currency = "EUR")
    swapped = a.altered("f", it => swap(edit it.customer, edit it.merchant))

    // A stranger's order isn't given away by the disputes that it has had, either.
    _ = strangers.name(strangers.again("g"))
    if each(false, true) { _ = a.name(b) }

    unknown = b.try_to_name("nothing")
    expect refusal(unknown) == "400 wrong_original"
    orders = [b, strangers, other_customer, other_merchant, in_euros, swapped]
    for id in orders.map(cast => cast.order) + ["", "x".repeat(100_000)] {
      reply = b.try_to_name(id)
      expect reply.status() == 400 and reply.body == unknown.body
    }

    expect b.fetch().int_at("disputable") == 100
  })
}

test "a duplicate shows its original, whose amounts don't change" with scenarios {
  with_server(() => {
    a = order_of_100()
    before = a.fetch()
    file = a.again("b").try_to_name(a.order)
    expect file.status() == 201 and file.text_at("original") == a.order and doubts(file) == []
    expect file.json_at("original_purchase") == before.json_at("purchase")
    expect a.merchant.get("/disputes").text_at("items.0.original") == a.order
    expect a.fetch().body == before.body
    expect before.int_at("disputable") == 100 and before.int_at("refundable") == 100

    other = a.try_to_dispute(100)
    expect other.status() == 201 and doubts(other) == ["named_as_original"]
    expect other.json_at("original") == "null" and other.json_at("original_purchase") == "null"
    expect a.merchant.get("/disputes").json_at("items.0.original") == "null"
  })
}

test "the two orders are compared as the dispute opens" with scenarios {
  with_server(() => {
    b = order_of_100()
    a = b.altered("a", it => {
      it.amount = 90
      it.placed_at -= 72h + 1s
      it.shipping_address = office()
    })

    expect a.refund(10).status() == 201
    four: List<Text> = ["different_amount", "far_apart", "different_address", "original_refunded"]
    expect doubts(b.try_to_name(a.order, 50)) == four
    expect a.try_to_dispute(10).status() == 201
    expect doubts(b.try_to_name(a.order, 50)) == four + ["original_disputed"]

    d = b.altered("d", it => it.shipping_address = on("1 ELM ST"))
    c = b.altered("c", it => {
      it.placed_at += 72h
      it.shipping_address = on("1 Elm Street")
    })

    expect doubts(d.try_to_name(c.order)) == []

    e = b.altered("e", it => it.shipping_address = none)
    expect doubts(e.try_to_name(b.again("f").order)) == ["different_address"]
  })
}

test "the orders are compared by their corrected addresses" with scenarios {
  with_server(() => {
    b = order_of_100()
    var a = b.altered("a", it => it.shipping_address = on("1 Elk St"))
    expect b.originals() == [a.listed(["different_address"])]

    expect a.correct(home(), home()).status() == 200
    a.purchase.shipping_address = home()
    expect b.originals() == [a.listed()]
    file = b.try_to_name(a.order)
    expect doubts(file) == []
    expect file.text_at("original_purchase.shipping_address.street") == "1 Elm St"
  })
}

test "correcting either order neither adds nor drops a doubt in a case that's open" with scenarios {
  (was_doubted, corrects_original) = (each(false, true), each(false, true))
  with_server(() => {
    b = order_of_100()
    a = b.altered("a", it => if was_doubted { it.shipping_address = office() })
    case = b.name(a)
    before = b.contest(case, [])
    expect doubts(before).size == if was_doubted { 1 } else { 0 }

    // This makes the two agree if they didn't, and differ if they did.
    corrected = if corrects_original { a } else { b }
    address = if was_doubted and corrects_original { home() } else { office() }
    expect corrected.correct(office(), address).status() == 200
    field = if corrects_original {
      `"original_corrected_addresses":`
    } else {
      `"corrected_addresses":`
    }

    addresses = json.encode(Addresses { billing_address: office(), shipping_address: address })
    expect b.customer.get(case).body == before.body.replace("{field}null", field + addresses)
    expect parts(b.rebut(case, [card_statement()])) == [0, 0, 0, 100]
  })
}

test "neither side wins on the evidence while the original has other addresses" with scenarios {
  is_defended = each(false, true)
  with_server(() => {
    a = order_of_100()
    b = a.again("b")
    case = b.name(a)
    elk = on("1 Elk St")
    expect a.correct(home(), elk).status() == 200
    file = b.customer.get(case)
    expect file.text_at("original_corrected_addresses.shipping_address.street") == "1 Elk St"
    expect file.text_at("original_purchase.shipping_address.street") == "1 Elm St"
    expect file.json_at("corrected_addresses") == "null" and doubts(file) == []

    expect b.contest(case, if is_defended { two_sales() } else { [] }).status() == 200
    referred = b.rebut(case, if is_defended { [] } else { [card_statement()] })
    expect referred.text_at("stage") == "in_arbitration"

    withdrawn = b.withdraw(case)
    expect withdrawn.contains("1 Elk St") and a.correct(home(), home()).status() == 200
    expect b.customer.get(case).body == withdrawn.body
  })
}

test "no order is both an original and a duplicate, but duplicates share an original"
    with scenarios {
  with_server(() => {
    a = order_of_100()
    (b, c, d) = (a.again("b"), a.again("c"), a.again("d"))
    case = b.name(a)
    expect b.contest(case, []).status() == 200
    file = b.rebut(case, [card_statement()])
    expect parts(file) == [0, 100, 0, 0] and file.text_at("ruling.basis") == "evidence"

    expect refusal(a.try_to_name(each(b.order, d.order))) == "409 is_original"
    expect refusal(d.try_to_name(b.order)) == "409 is_duplicate"
    expect c.try_to_name(a.order).status() == 201

    other = a.try_to_dispute(100)
    expect other.status() == 201 and other.json_at("original") == "null"
    expect d.try_to_name(a.order).status() == 201
  })
}

fn Cast.file_with_null_original(self, complaint: Str) -> Reply {
  body = json.object().put("complaint", complaint).put("amount", 100).put("statement", "Help")
  @customer.post("/orders/{@order}/disputes", body.finish().trim_suffix("}") + `,"original":null}`)
}

test "an order's disputes may name different originals, and a null one is none" with scenarios {
  with_server(() => {
    a = order_of_100()
    (b, c) = (a.again("b"), a.again("c"))
    for original in [a, b] {
      file = c.try_to_name(original.order, 50)
      expect file.status() == 201 and file.text_at("original") == original.order
      expect doubts(file) == []
    }

    for original in [a, b] {
      file = original.file_with_null_original("not_received")
      expect file.status() == 201 and doubts(file) == ["named_as_original"]
    }

    expect a.again("d").file_with_null_original("billed_twice").status() == 400
  })
}

test "an original stays one after the dispute is withdrawn, and after a restart" with scenarios {
  with_server(() => {
    a = order_of_100()
    b = a.again("b")
    expect b.withdraw(b.name(a, 60)).status() == 200
    if each(false, true) { restart() }
    expect refusal(a.try_to_name(b.order)) == "409 is_original"
    expect refusal(a.again("c").try_to_name(b.order)) == "409 is_duplicate"
    expect b.try_to_name(a.order, 40).status() == 201
  })
}

test "when two orders name each other at once, only one is the duplicate" with scenarios {
  with_server(() => {
    a = order_of_100()
    pair = [a.again("b"), a.again("c")]
    statuses = simulate(
      only: [],
      () => tasks.map_index(2, i => pair[i].try_to_name(pair[1 - i].order).status()),
    )

    expect statuses.sorted() == [201, 409]
    for i, cast in pair {
      expect cast.fetch().int_at("disputable") == if statuses[i] == 201 { 0 } else { 100 }
    }
  })
}

test "with a doubt, it takes an arbitrator to rule for the customer" with scenarios {
  with_server(() => {
    b = order_of_100()
    (a, cy) = (b.altered("a", it => it.amount = 90), b.appoint_arbitrator("cy").client)
    case = b.name(a)
    expect b.contest(case, []).status() == 200
    expect cy.get(case).status() == 404
    referred = b.rebut(case, [card_statement()])
    expect referred.text_at("stage") == "in_arbitration" and parts(referred) == [0, 0, 0, 100]

    file = cy.get(case)
    expect file.json_at("original_purchase") == json.encode(a.purchase)
    expect doubts(file) == ["different_amount"]
    expect cy.get("/docket").text_at("items.0.original") == a.order
    expect cy.get("/orders/{each(a.order, b.order)}").status() == 404

    expect refusal(send_ruling(cy, case, 90, 10)) == "400 notes_needed"
    award = `{"won":90,"lost":10,"reason":"One was dearer","customer_notes":["A charge of 100"]}`
    ruled = cy.post("{case}/ruling", award)
    expect ruled.status() == 200 and parts(ruled) == [0, 90, 10, 0]
  })
}

test "with a doubt, a merchant still wins on the evidence, and loses by silence" with scenarios {
  with_server(() => {
    b = order_of_100()
    (a, c) = (b.altered("a", it => it.amount = 90), b.again("c"))
    (ignored, contested) = (b.name(a), c.name(a))
    expect c.contest(contested, two_sales()).status() == 200
    file = c.rebut(contested, [])
    expect parts(file) == [0, 0, 100, 0] and file.text_at("ruling.basis") == "evidence"

    wait(721h)
    unanswered = scenes.log_in("ann").client.get(ignored)
    expect parts(unanswered) == [0, 100, 0, 0]
      and unanswered.text_at("ruling.basis") == "unanswered"
  })
}

test "a refund of the original adds a doubt to the duplicates that haven't closed" with scenarios {
  with_server(() => {
    a = order_of_100()
    (b, c) = (a.again("b"), a.again("c"))
    (closed, open) = (b.name(a), c.name(a))
    expect b.contest(closed, []).status() == 200 and c.contest(open, []).status() == 200
    won = b.rebut(closed, [card_statement()])
    expect parts(won) == [0, 100, 0, 0] and doubts(c.customer.get(open)) == []

    expect a.refund(100).status() == 201
    if each(false, true) { restart() }
    expect b.customer.get(closed).body == won.body
    expect doubts(c.customer.get(open)) == ["original_refunded"]
    referred = c.rebut(open, [card_statement()])
    expect referred.text_at("stage") == "in_arbitration"
    expect doubts(referred) == ["original_refunded"]
  })
}

test "a customer who got the original back can't win its duplicate without an arbitrator"
    with scenarios {
  with_server(() => {
    a = order_of_100()
    b = a.again("b")
    stolen = a.customer.post("/orders/{a.order}/disputes", filing(100, "unauthorized"))
    expect a.concede(path_of(stolen), 100).text_at("stage") == "closed"
    expect b.originals() == [a.listed(["original_disputed"])]

    case = b.name(a)
    expect b.contest(case, []).status() == 200
    file = b.rebut(case, [card_statement()])
    expect file.text_at("stage") == "in_arbitration" and parts(file) == [0, 0, 0, 100]
    expect doubts(file) == ["original_disputed"]
  })
}

test "a customer who won the duplicate can't win its original without an arbitrator"
    with scenarios {
  with_server(() => {
    a = order_of_100()
    b = a.again("b")
    duplicate = b.name(a)
    expect b.contest(duplicate, []).status() == 200
    expect parts(b.rebut(duplicate, [card_statement()])) == [0, 100, 0, 0]

    case = a.dispute(60)
    expect doubts(a.contest(case, [])) == ["named_as_original"]
    file = a.rebut(case, [carriers_word()])
    expect parts(file) == [0, 0, 0, 60] and file.text_at("stage") == "in_arbitration"
    expect doubts(a.appoint_arbitrator("cy").client.get(case)) == ["named_as_original"]

    // The merchant can still win on the evidence.
    rest = a.dispute(40)
    expect doubts(a.contest(rest, [delivery()])) == ["named_as_original"]
    lost = a.rebut(rest, [])
    expect parts(lost) == [0, 0, 40, 0] and lost.text_at("ruling.basis") == "evidence"
  })
}

test "naming an order adds a doubt to its cases that haven't closed, however the duplicate ends"
    with scenarios {
  with_server(() => {
    a = order_of_100()
    b = a.again("b")
    closed = a.dispute(10)
    withdrawn = a.withdraw(closed)
    (open, ignored) = (a.dispute(10), a.dispute(10))
    expect doubts(withdrawn) == [] and doubts(a.contest(open, [])) == []

    duplicate = b.name(a)
    expect doubts(b.customer.get(duplicate)) == ["original_disputed"]
    if each(false, true) { expect b.withdraw(duplicate).status() == 200 }
    if each(false, true) { restart() }
    expect doubts(a.customer.get(open)) == ["named_as_original"]
    expect a.customer.get(closed).body == withdrawn.body
    expect a.rebut(open, [carriers_word()]).text_at("stage") == "in_arbitration"

    // A silent merchant still loses.
    wait(721h)
    file = scenes.log_in("ann").client.get(ignored)
    expect parts(file) == [0, 10, 0, 0] and doubts(file) == ["named_as_original"]
  })
}

test "when naming an order races its rebuttal, only an undoubted case is won" with scenarios {
  with_server(() => {
    a = order_of_100()
    (b, case) = (a.again("b"), a.dispute(100))
    expect a.contest(case, []).status() == 200
    replies = simulate(only: [], () => tasks.map_index(2, i => {
      if i == 0 { a.rebut(case, [carriers_word()]) } else { b.try_to_name(a.order) }
    }))

    expect doubts(replies[1]) == ["original_disputed"]
    file = a.customer.get(case)
    expect file.body == replies[0].body
    expect (file.text_at("stage"), doubts(file).size) is ("closed", 0) | ("in_arbitration", 1)
  })
}

test "a dispute of the original adds a doubt to the open duplicates, and it stays last"
    with scenarios {
  with_server(() => {
    a = order_of_100()
    (b, c) = (a.again("b"), a.again("c"))
    (closed, open) = (b.name(a), c.name(a))
    expect doubts(b.contest(closed, [])) == [] and doubts(c.contest(open, [])) == []
    won = b.rebut(closed, [card_statement()])
    expect parts(won) == [0, 100, 0, 0]

    expect a.withdraw(a.dispute(10)).status() == 200
    expect doubts(c.customer.get(open)) == ["original_disputed"]
    expect c.rebut(open, [card_statement()]).text_at("stage") == "in_arbitration"

    expect a.refund(5).status() == 201
    if each(false, true) { restart() }
    expect doubts(c.customer.get(open)) == ["original_refunded", "original_disputed"]
    expect doubts(c.withdraw(open)) == ["original_refunded", "original_disputed"]
    expect b.customer.get(closed).body == won.body
  })
}

type Ending = conceded | withdrawn | unanswered | evidence | arbitration | refunded

test "however a case ends, it keeps the doubts that arose before then, and gains none after"
    with scenarios {
  (ending, is_in_time) = (each(Ending.all), each(false, true))
  with_server(() => {
    b = order_of_100()
    a = b.altered("a", it => it.amount = 90)
    case = b.name(a)
    if ending is :evidence | :arbitration { expect b.contest(case, two_sales()).status() == 200 }
    if ending == :arbitration { expect b.rebut(case, [card_statement()]).status() == 200 }

    // This one names a dispute of the original's own.
    if is_in_time { expect a.refund_for(a.dispute(10), 1).status() == 201 }
    match ending {
      :conceded => expect b.concede(case, 100).status() == 200
      :withdrawn => expect b.withdraw(case).status() == 200
      :unanswered | :evidence => wait(721h)
      :arbitration => expect send_ruling(b.admin, case, 100, 0).status() == 200
      :refunded => expect b.refund_for(case, 100).status() == 201
    }

    later = Cast { ..a, admin: scenes.log_in("boss").client }
    expect later.refund(1, "later").status() == 201
    expect Cast { ..a, customer: scenes.log_in("ann").client }.try_to_dispute(1).status() == 201
    file = later.admin.get(case)
    expect file.text_at("ruling.basis") == ending.name
    expect doubts(file)
      == if is_in_time {
        ["different_amount", "original_refunded", "original_disputed"]
      } else {
        ["different_amount"]
      }
  })
}

test "when a refund or a dispute of the original races a rebuttal, only an undoubted case is won"
    with scenarios {
  is_refund = each(true, false)
  with_server(() => {
    a = order_of_100()
    b = a.again("b")
    case = b.name(a)
    expect b.contest(case, []).status() == 200
    replies = simulate(only: [], () => tasks.map_index(2, i => {
      if i == 0 { return b.rebut(case, [card_statement()]) }
      if is_refund { a.refund(100) } else { a.try_to_dispute(100) }
    }))

    expect replies.map(reply => reply.status()) == [200, 201]
    file = b.customer.get(case)
    expect file.body == replies[0].body
    expect (file.text_at("stage"), doubts(file).size) is ("closed", 0) | ("in_arbitration", 1)
  })
}

test "a card statement has to be late enough to show both charges" with scenarios {
  with_server(() => {
    b = order_of_100()
    a = b.altered("a", it => it.placed_at += 1h)
    (early, late) = (card_statement(nine_o_clock() + 30m), card_statement(nine_o_clock() + 1h))
    (first, second) = (b.name(a, 50), b.name(a, 50))
    contested = b.contest(first, [copy early, copy late])
    expect contested.json_at("contest.evidence.0.flaws") == `["too_early"]`
    expect contested.json_at("contest.evidence.1.flaws") == "[]"

    referred = b.rebut(first, [copy early])
    expect referred.json_at("rebuttal.evidence.0.flaws") == `["too_early"]`
    expect referred.text_at("stage") == "in_arbitration"
    expect b.withdraw(first).json_at("ruling.customer.lacked.0.flawed") == `["card_statement"]`

    expect b.contest(second, []).status() == 200
    expect parts(b.rebut(second, [late])) == [0, 50, 0, 0]

    c = b.again("c")
    never_came = c.dispute(100)
    expect c.contest(never_came, []).status() == 200
    expect c.rebut(never_came, [early]).json_at("rebuttal.evidence.0.flaws") == "[]"
  })
}

test "an order lists the originals that it could name, to those who may fetch it" with scenarios {
  with_server(() => {
    (a, stall) = (order_of_100(), scenes.sign_up("stall"))
    (b, c) = (a.again("b"), a.again("c"))
    d = a.altered("d", it => it.placed_at += 720h)
    _ = a.altered("e", it => it.merchant = stall.id)
    expect b.originals() == [d.listed(["far_apart"]), c.listed(), a.listed()]

    _ = c.name(a)
    expect b.originals() == [d.listed(["far_apart"]), a.listed()] and a.originals() == []

    // Nothing is left of C to dispute.
    expect c.originals() == [d.listed(["far_apart"]), b.listed(), a.listed()]

    arbitrator = a.appoint_arbitrator("cy").client
    unknown = stall.client.get("/orders/nothing/originals")
    for cast in [a, b] {
      path = "/orders/{cast.order}/originals"
      for reader in [a.merchant, a.admin] {
        expect reader.get(path).body == a.customer.get(path).body
      }

      for stranger in [stall.client, arbitrator] {
        expect stranger.get(path).status() == 404 and stranger.get(path).body == unknown.body
      }
    }
  })
}

test "the originals come a page at a time, past the orders that can't be named" with scenarios {
  with_server(() => {
    // The oldest order is in another currency than A's, so A's page has to be the last.
    a = order_of_100().altered("a", it => it.currency = "CAD")
    b = a.again("b")
    _ = a.again("c").name(a)
    d = a.again("d")
    _ = a.altered("e", it => it.currency = "EUR")
    f = a.again("f")

    path = "/orders/{d.order}/originals"
    first = a.customer.get("{path}?limit=2")
    last = a.customer.get("{path}?limit=1&from={first.text_at("next")}")
    expect items(first) == [f.listed(), b.listed()]
    expect items(last) == [a.listed()] and last.json_at("next") == "null"
    expect a.customer.get("{path}?limit={each(0, 201)}").status() == 400
  })
}

type Pick = Int where 0 <= it < 4
type Step = name(Pick, Pick) | withdraw_last | refund(Pick)
type Steps = List<Step> where it.size <= 12

// The model is a list of who has named whom, and follows the words of README.md.
test "in any order of steps, just the listed originals can be named, and one charge stands" (
  steps: Steps,
) with scenarios {
  set_time_limit(2m)
  with_server(() => {
    a = order_of_100()
    orders = [copy a, a.again("b"), a.again("c"), a.again("d")]
    var namings = List<(Int, Int)>(), refunded = Set<Int>(), last_case: Text? = none
    for number, step in steps {
      match step {
        :name(duplicate, original) => {
          allowed = [3, 2, 1, 0].filter(
            other => other != duplicate
              and namings.all(((by, named)) => named != duplicate and by != other)
          )
          expect orders[duplicate].originals() == allowed.map(other => {
            orders[other].listed(if refunded.has(other) { ["original_refunded"] } else { [] })
          })

          reply = orders[duplicate].try_to_name(orders[original].order, 1)
          expect reply.status()
            == if allowed.has(original) { 201 } else if original == duplicate { 400 } else { 409 }
          if reply.status() == 201 {
            namings.push((duplicate, original))
            last_case = path_of(reply)
          }
        }
        :withdraw_last => if last_case.take() is some(case) {
          expect a.withdraw(case).status() == 200
        }
        :refund(pick) => {
          expect orders[pick].refund(1, "{number}").status() == 201
          refunded.add(pick)
        }
      }
    }

    disputed = orders.count(order => order.fetch().int_at("disputed") > 0)
    expect disputed < orders.size
  })
}

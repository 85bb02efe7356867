// Follows where an order's money really is, through generated requests. Whatever could really have
// been paid has to be recorded, no money is paid twice, and the rest stays open to dispute.
import server/scenarios { Reply }
import ./order { Purchase }
import ./samples { sound }
import ./scenes { Cast, new_cast, parts, path_of, with_server }

const price = 10

type Sum = Int where 1 <= it <= 6
type Action = refund(Sum) | concede(Sum) | withdraw | win
type Step = refund(Sum) | open(Sum) | act(Action) | act_on_first(Action)
type Steps = List<Step> where it.size <= 30

data Case {
  path: Text,
  open: Int,
  conceded: Int = 0,
  refunded: Int = 0,
  won: Int = 0,
  lost: Int = 0,
  paid_back: Int = 0,
}

fn Case.owed(self) -> Int { @conceded - @refunded + @won }

// The merchant holds the money that's `untouched`, and what they `kept` from disputes that ended.
// The rest is open in one of the cases, or has gone back to the customer.
data Ledger { untouched: Int = price, kept: Int = 0, refunded: Int = 0, cases: List<Case> = [] }

// Returns whether the step should be accepted. Money is only ever moved out of where it is.
fn Ledger.apply(edit self, step: Step) -> Bool {
  match step {
    :refund(sum) if sum <= @untouched + @kept => {
      from_untouched = min(sum, @untouched)
      @untouched -= from_untouched
      @kept -= sum - from_untouched
      @refunded += sum
    }
    :open(sum) if sum <= @untouched => @untouched -= sum
    :act(action) => return @act(@cases.size - 1, action)
    :act_on_first(action) => return @act(0, action)
    else => return false
  }

  true
}

fn Ledger.act(edit self, at: Int, action: Action) -> Bool {
  edit case = @cases[at]
  match action {
    :refund(sum) if sum <= case.open => {
      case.open -= sum
      case.conceded += sum
      case.refunded += sum
      @refunded += sum
    }
    :refund(sum) if sum <= case.lost - case.paid_back and sum <= @kept => {
      case.paid_back += sum
      @kept -= sum
      @refunded += sum
    }
    :concede(sum) if sum <= case.open => {
      case.open -= sum
      case.conceded += sum
    }
    :withdraw if case.open > 0 => {
      case.lost = replace(edit case.open, 0)
      @kept += case.lost
    }
    :win if case.open > 0 => case.won = replace(edit case.open, 0)
    else => return false
  }

  true
}

fn send(cast: Cast, cases: [Case], step: Step, reference: Str) -> Reply {
  match step {
    :refund(sum) => cast.refund(sum, reference)
    :open(sum) => cast.try_to_dispute(sum)
    :act(action) => send_action(cast, cases[cases.size - 1], action, reference)
    :act_on_first(action) => send_action(cast, cases[0], action, reference)
  }
}

fn send_action(cast: Cast, books: Case, action: Action, reference: Str) -> Reply {
  case = books.path
  match action {
    :refund(sum) => cast.refund_for(case, sum, reference, additional: books.owed() > 0)
    :concede(sum) => cast.concede(case, sum)
    :withdraw => cast.withdraw(case)
    :win => {
      _ = cast.contest(case, [])
      cast.rebut(case, [sound(:carrier_statement)])
    }
  }
}

// The merchant pays what a case has made them owe, in part or in full. That's not new money, so an
// administrator who tries to record it mustn't change the books.
fn try_to_record_debts(cast: Cast, ledger: Ledger) {
  for case in ledger.cases {
    for sum in 1..=case.owed() {
      expect cast.refund_for(case.path, sum, "debt").status() == 409
    }
  }
}

fn expect_books_agree(cast: Cast, ledger: Ledger) {
  order = cast.merchant.get("/orders/{cast.order}")
  expect order.int_at("refunded") == ledger.refunded
  expect order.int_at("disputable") == ledger.untouched
  expect order.int_at("refundable") == ledger.untouched + ledger.kept

  // This is what the merchant would give back if the customer disputed and won all that they could.
  var at_worst = order.int_at("refunded") + order.int_at("disputable")
  for case in ledger.cases {
    file = cast.merchant.get(case.path)
    expect parts(file) == [case.conceded, case.won, case.lost, case.open]
    expect file.int_at("refunded") == case.refunded
    at_worst += case.conceded - case.refunded + case.won + case.open
  }

  expect at_worst <= price
}

test "the books follow the money, in whatever order it's disputed and paid" (steps: Steps)
    with scenarios {
  set_time_limit(2m)
  with_server(() => {
    people = new_cast()
    cast = people.with_order(Purchase { ..people.purchase, reference: "small", amount: price })
    var ledger = Ledger {}
    for number, step in steps {
      if ledger.cases.is_empty() and step is :act(_) | :act_on_first(_) { continue }

      reply = send(cast, ledger.cases, step, reference: "{number}")
      if ledger.apply(step) {
        expect reply.status() is 200 | 201
      } else {
        expect reply.status() == 409
      }

      if step is :open(sum) and reply.status() == 201 {
        ledger.cases.push(Case { path: path_of(reply), open: sum })
      }

      if step is :act(_) | :act_on_first(_) { try_to_record_debts(cast, ledger) }
    }

    expect_books_agree(cast, ledger)
  })
}

import ./judging { Exhibits }
import ./samples { misaddressed, sound, submission }

fn day(n: Int) -> Moment { samples.dispute().filing.at + 24h * n }

fn Dispute.amounts(self) -> List<Int> { [@parts.conceded, @parts.won, @parts.lost, @parts.open] }

test "a merchant concedes in parts, and the last one ends the dispute" {
  var case = samples.dispute(6_000)
  case.concede(1_000, day(1))
  expect case.amounts() == [1_000, 0, 0, 5_000] and case.ruling() is none
  expect case.concede(5_001, day(1)) fails e and e.client_code() == "more_than_open"
  case.concede(5_000, day(2))
  expect case.amounts() == [6_000, 0, 0, 0] and case.ruling()?.basis == :conceded
  expect case.withdraw(day(3)) fails e and e.client_code() == "closed"
}

test "a customer who withdraws keeps what was conceded" {
  var case = samples.dispute(6_000)
  case.concede(1_000, day(1))
  case.withdraw(day(2))
  expect case.amounts() == [1_000, 0, 5_000, 0] and case.ruling()?.basis == :withdrawn
  expect case.concede(1, day(3)) fails e and e.client_code() == "closed"
}

// A dispute of 60.00, of which 10.00 is conceded, once both sides have had their turn.
fn argued(take merchants: Exhibits, take customers: Exhibits) -> Dispute {
  var case = samples.dispute(6_000)
  case.concede(1_000, day(1))
  case.add_contest(submission(merchants, day(2)))
  case.add_rebuttal(submission(customers, day(3)))
  case
}

test "a side wins the open part if only it has made its case" {
  for_merchant = argued([sound(:signed_receipt)], [misaddressed(:carrier_statement)])
  expect for_merchant.amounts() == [1_000, 0, 5_000, 0]
  expect for_merchant.ruling() == Ruling {
    basis: :evidence,
    at: day(3),
    customer_lacked: [
      Shortfall { combination: "lost in transit", missing: [], flawed: [:carrier_statement] },
    ],
    merchant_lacked: [],
  }

  for_customer = argued([misaddressed(:signed_receipt)], [sound(:carrier_statement)])
  expect for_customer.amounts() == [1_000, 5_000, 0, 0]
}

test "if both sides or neither have made their case, it goes to arbitration" {
  expect argued([sound(:signed_receipt)], [sound(:carrier_statement)]).stage == :in_arbitration
  expect argued([misaddressed(:signed_receipt)], []).stage == :in_arbitration
}

test "each side has one turn, and the merchant's is first" {
  var case = samples.dispute()
  expect case.add_rebuttal(submission([])) fails e and e.client_code() == "not_your_turn"
  case.add_contest(submission([]))
  expect case.add_contest(submission([])) fails e and e.client_code() == "not_your_turn"
  case.add_rebuttal(submission([]))
  expect case.add_rebuttal(submission([])) fails e and e.client_code() == "not_your_turn"
}

fn award(won: AmountOrZero, lost: AmountOrZero, take notes: Notes = []) -> Award {
  Award {
    arbitrator: "cy",
    won,
    lost,
    reason: "Half came",
    customer_notes: notes,
    merchant_notes: [],
  }
}

test "an arbitrator divides exactly the open part, once" {
  var case = argued([], [])
  case.refund(1_000, day(4))
  expect case.arbitrate(award(2_000, 3_000), day(5)) fails e and e.client_code() == "wrong_total"
  expect case.arbitrate(award(2_000, 1_999), day(5)) fails e and e.client_code() == "wrong_total"
  case.arbitrate(award(1_500, 2_500), day(5))
  expect case.amounts() == [2_000, 1_500, 2_500, 0]
  expect case.arbitrate(award(0, 0), day(6)) fails e and e.client_code() == "closed"
}

test "an arbitrator can't rule before both sides have had their turn" {
  var case = samples.dispute(6_000)
  if each(false, true) { case.add_contest(submission([])) }
  expect case.arbitrate(award(6_000, 0), day(1)) fails e and e.client_code() == "not_your_turn"
}

test "a side that loses with a complete combination is told what it lacked" {
  var case = argued([sound(:signed_receipt)], [sound(:carrier_statement)])
  expect case.arbitrate(award(0, 5_000), day(4)) fails e and e.client_code() == "notes_needed"
  notes: Notes = ["A statement that names this parcel"]
  expect case.arbitrate(award(1, 4_999, notes), day(4)) fails e
    and e.client_code() == "notes_needed"
  case.arbitrate(award(0, 5_000, notes), day(4))
  expect case.amounts() == [1_000, 0, 5_000, 0]
}

test "a merchant who doesn't answer in time loses the open part" {
  var case = samples.dispute(6_000)
  case.concede(1_000, day(29))
  case.expire(day(30) - 1ms)
  expect case.deadline() == day(30)
  expect case.add_contest(submission([], day(30))) fails e and e.client_code() == "too_late"
  case.expire(day(30))
  expect case.amounts() == [1_000, 5_000, 0, 0] and case.ruling()?.basis == :unanswered
}

test "a silent customer loses only to a complete defense" {
  is_complete = each(true, false)
  receipt = if is_complete { sound(:signed_receipt) } else { misaddressed(:signed_receipt) }
  var case = samples.dispute(6_000)
  case.add_contest(submission([receipt], day(5)))
  expect case.add_rebuttal(submission([], day(35))) fails e and e.client_code() == "too_late"
  case.expire(day(35))
  expect case.amounts() == if is_complete { [0, 0, 6_000, 0] } else { [0, 0, 0, 6_000] }
  expect case.deadline() is none
}

import ./samples

fn day(n: Int) -> Moment { samples.dispute().filing.at + 24h * n }

fn Dispute.amounts(self) -> List<Int> { [@parts.conceded, @parts.won, @parts.lost, @parts.open] }

test "a merchant concedes in parts, and the last one ends the dispute" {
  var case = samples.dispute(6_000)
  case.concede(1_000, day(1))
  expect case.amounts() == [1_000, 0, 0, 5_000] and case.ruling() is none
  expect case.concede(5_001, day(1)) fails e and e.client_code() == "more_than_open"
  case.concede(5_000, day(2))
  expect case.amounts() == [6_000, 0, 0, 0] and case.ruling()?.basis == :conceded
  expect case.withdraw(day(3)) fails e and e.client_code() == "closed"
}

test "a customer who withdraws keeps what was conceded" {
  var case = samples.dispute(6_000)
  case.concede(1_000, day(1))
  case.withdraw(day(2))
  expect case.amounts() == [1_000, 0, 5_000, 0] and case.ruling()?.basis == :withdrawn
  expect case.concede(1, day(3)) fails e and e.client_code() == "closed"
}

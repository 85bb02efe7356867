import ./samples { misaddressed, sound, submission }

fn wins(take evidence: Exhibits) -> Bool {
  makes_case(submission(evidence), samples.policy().merchant, samples.charges())
}

fn lacked(take evidence: Exhibits) -> List<Shortfall> {
  shortfalls(submission(evidence), samples.policy().merchant, samples.charges())
}

test "a case takes all of any one combination" {
  expect wins([sound(:signed_receipt)])
  expect wins([sound(:delivery_confirmation), sound(:usage_log), sound(:shipment)])
  expect not wins([sound(:shipment), sound(:shipment), sound(:carrier_statement)])
  expect not wins([])
  expect not makes_case(submission([sound(:signed_receipt)]), [], samples.charges())
}

test "flawed evidence doesn't count, and doesn't spoil a sound piece of its kind" {
  expect not wins([sound(:shipment), misaddressed(:delivery_confirmation)])
  expect wins([misaddressed(:signed_receipt), sound(:signed_receipt)])
}

test "a case is told what was missing and what was flawed, unless it was complete" {
  expect lacked([sound(:shipment), misaddressed(:delivery_confirmation)]) == [
    Shortfall { combination: "tracked", missing: [], flawed: [:delivery_confirmation] },
    Shortfall { combination: "signed for", missing: [:signed_receipt], flawed: [] },
  ]
  expect lacked([sound(:signed_receipt)]) == []
  expect shortfalls(none, samples.policy().merchant, samples.charges()) == lacked([])
}

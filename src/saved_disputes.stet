// How a dispute is saved, and how to read one that an earlier release saved.
part of dispute

pub Dispute is store.Row {
  version = 2

  fn upgrade(take old: DisputeV1) -> Dispute {
    var doubts: List<Doubt> = old.original?.doubts else []
    if old.is_named_as_original { doubts.push(:named_as_original) }
    Dispute {
      order_id: take old.order_id,
      purchase: take old.purchase,
      policy: take old.policy,
      filing: take old.filing,
      parts: old.parts,
      stage: take old.stage,
      contest: take old.contest,
      rebuttal: take old.rebuttal,
      was_referred: old.was_referred,
      original: old.original.map(it => Original {
        id: it.id,
        purchase: it.purchase,
        corrected_addresses: it.corrected_addresses,
      }),
      corrected_addresses: take old.corrected_addresses,
      doubts,
    }
  }
}

// This kept one doubt in a field of its own, and the others in its original.
type DisputeV1 {
  order_id: Text,
  purchase: Purchase,
  policy: Policy,
  filing: Filing,
  parts: Parts,
  stage: Stage,
  contest: Submission? = none,
  rebuttal: Submission? = none,
  was_referred: Bool = false,
  original: OriginalV1? = none,
  corrected_addresses: Addresses? = none,
  is_named_as_original: Bool = false,
}
  claim (@stage is :closed(_)) == (@parts.open == 0)

pub DisputeV1 is store.Row

data OriginalV1 {
  id: Text,
  purchase: Purchase,
  doubts: List<Doubt>,
  corrected_addresses: Addresses? = none,
}

// Lets tests make the disputes that a bug might, and that no method of Dispute would.

// The fields of a dispute that change as it goes on.
pub data Forgery {
  parts: Parts,
  stage: Stage,
  contest: Submission?,
  rebuttal: Submission?,
  was_referred: Bool,
}

pub fn forged(original: Dispute, change: fn(edit Forgery)) -> Dispute {
  Dispute { parts, stage, contest, rebuttal, was_referred, .. } = original
  var forgery = Forgery { parts, stage, contest, rebuttal, was_referred }
  change(edit forgery)
  if (forgery.stage is :closed(_)) != (forgery.parts.open == 0) {
    panic("not even a bug could break Dispute's own claim")
  }

  Dispute {
    ..original,
    parts: forgery.parts,
    stage: forgery.stage,
    contest: forgery.contest,
    rebuttal: forgery.rebuttal,
    was_referred: forgery.was_referred,
  }
}

pub fn with_doubts(dispute: Dispute, take doubts: List<Doubt>) -> Dispute {
  Dispute { ..dispute, doubts }
}

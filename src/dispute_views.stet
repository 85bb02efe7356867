// What clients are sent about a dispute. These have their own types, so that a field that's added
// to the stored row isn't sent by accident.
import format
import json { Json }
import ./dispute { Award, Dispute, Ruling }
import ./duplicate { Doubt }
import ./evidence { Charges, Evidence, Flaw, is_sound }
import ./judging { Shortfall, Submission }
import ./order { Addresses, Purchase }
import ./policy { Complaint, Policy }

// A list shows this much of each dispute.
pub data Summary {
  id: Text,
  order: Text,
  complaint: Complaint,
  original: Text?,
  opened_at: Moment,
  stage: Text,
  deadline: Moment?,
  currency: Text,
  disputed: Int,
  conceded: Int,
  refunded: Int,  // how much of `conceded` refunds have already paid
  won: Int,
  lost: Int,
  open: Int,
}

pub Summary is Json { writes_null = true }

pub fn summary_of(id: Str, dispute: Dispute) -> Summary {
  claim result.conceded + result.won + result.lost + result.open == result.disputed

  // Each part is shown under its own name.
  claim result.conceded == dispute.parts.conceded
    and result.refunded == dispute.parts.refunded
    and result.won == dispute.parts.won
    and result.lost == dispute.parts.lost
    and result.open == dispute.parts.open

  Summary {
    id,
    order: dispute.order_id,
    complaint: dispute.filing.complaint,
    original: dispute.original?.id,
    opened_at: dispute.filing.at,
    stage: match dispute.stage {
      :awaiting(side, _) => "awaiting_{side.name}"
      :in_arbitration => "in_arbitration"
      :closed(_) => "closed"
    },
    deadline: dispute.deadline(),
    currency: dispute.purchase.currency,
    disputed: dispute.parts.disputed,
    conceded: dispute.parts.conceded,
    refunded: dispute.parts.refunded,
    won: dispute.parts.won,
    lost: dispute.parts.lost,
    open: dispute.parts.open,
  }
}

// A piece of evidence, with what the service found wrong with it.
pub data Exhibit { evidence: format.Flat<Evidence>, flaws: List<Flaw> }
pub data SubmissionView { statement: Text, at: Moment, evidence: List<Exhibit> }

fn submission_view_of(submission: Submission, charges: Charges) -> SubmissionView {
  evidence = submission.evidence.map(piece => Exhibit {
    evidence: format.Flat(piece),
    flaws: piece.flaws(charges, submission.at),
  })

  SubmissionView { statement: submission.statement, at: submission.at, evidence }
}

// What a ruling means for one side. `notes` is what an arbitrator found lacking.
pub data Outcome { amount: Int, lacked: List<Shortfall>, notes: List<Text> }

pub data RulingView {
  basis: Text,
  at: Moment,
  arbitrator: Text?,
  reason: Text?,
  customer: Outcome,
  merchant: Outcome,
}

pub RulingView is Json { writes_null = true }

fn ruling_view_of(dispute: Dispute, ruling: Ruling) -> RulingView {
  award: Award? = if ruling.basis is :arbitration(made) { made } else { none }
  RulingView {
    basis: match ruling.basis {
      :conceded => "conceded"
      :refunded => "refunded"
      :withdrawn => "withdrawn"
      :unanswered => "unanswered"
      :evidence => "evidence"
      :arbitration(_) => "arbitration"
    },
    at: ruling.at,
    arbitrator: award?.arbitrator,
    reason: award?.reason,
    customer: Outcome {
      amount: dispute.parts.conceded + dispute.parts.won,
      lacked: ruling.customer_lacked,
      notes: award?.customer_notes else [],
    },
    merchant: Outcome {
      amount: dispute.parts.lost,
      lacked: ruling.merchant_lacked,
      notes: award?.merchant_notes else [],
    },
  }
}

pub data CaseFile {
  summary: format.Flat<Summary>,
  statement: Text,
  purchase: Purchase,
  corrected_addresses: Addresses?,
  original_purchase: Purchase?,
  original_corrected_addresses: Addresses?,
  doubts: List<Doubt>,
  policy: Policy,
  contest: SubmissionView?,
  rebuttal: SubmissionView?,
  ruling: RulingView?,
}

pub CaseFile is Json { writes_null = true }

pub fn case_file_of(id: Str, dispute: Dispute) -> CaseFile {
  // Once no money is open there's a ruling, which accounts for all of it.
  claim (result.ruling is not none) == (dispute.parts.open == 0)
  claim if result.ruling is some(told) {
    told.merchant.amount == dispute.parts.lost
      and told.customer.amount + told.merchant.amount == dispute.parts.disputed
  }

  // Each side is told what its own case lacked.
  claim if dispute.stage is :closed(ruling) and result.ruling is some(told) {
    told.customer.lacked == ruling.customer_lacked
      and told.merchant.lacked == ruling.merchant_lacked
  }

  // After an award, the arbitrator's notes may be all that a side is told.
  claim if dispute.stage is :closed(ruling)
      and ruling.basis is :arbitration(award)
      and result.ruling is some(told) {
    told.customer.notes == award.customer_notes and told.merchant.notes == award.merchant_notes
  }

  // An arbitrator can't fetch the order or the original, and has only this to go by.
  claim result.purchase == dispute.purchase
    and result.corrected_addresses == dispute.corrected_addresses
    and result.original_corrected_addresses == dispute.original?.corrected_addresses
  claim match dispute.original {
    some(original) =>
      result.summary.value.original == original.id and result.original_purchase == original.purchase
    none => result.summary.value.original is none and result.original_purchase is none
  }

  claim result.doubts == dispute.doubts

  claim shows_what_counted(result.contest, dispute.contest, dispute.charges())
  claim shows_what_counted(result.rebuttal, dispute.rebuttal, dispute.charges())

  charges = dispute.charges()
  CaseFile {
    summary: format.Flat(summary_of(id, dispute)),
    statement: dispute.filing.statement,
    purchase: dispute.purchase,
    corrected_addresses: dispute.corrected_addresses,
    original_purchase: dispute.original?.purchase,
    original_corrected_addresses: dispute.original?.corrected_addresses,
    doubts: dispute.doubts,
    policy: dispute.policy,
    contest: dispute.contest.map(contest => submission_view_of(contest, charges)),
    rebuttal: dispute.rebuttal.map(rebuttal => submission_view_of(rebuttal, charges)),
    ruling: dispute.ruling().map(ruling => ruling_view_of(dispute, ruling)),
  }
}

// ## Terms for the claims

// Every piece is shown, and it's shown without flaws just if it could count toward a ruling.
spec fn shows_what_counted(
  view: SubmissionView?,
  submission: Submission?,
  charges: Charges,
) -> Bool {
  sent = submission else return view is none
  shown = view else return false
  shown.evidence.size == sent.evidence.size and every i in 0..sent.evidence.size {
    shown.evidence[i].evidence.value == sent.evidence[i]
      and shown.evidence[i].flaws.is_empty() == is_sound(sent.evidence[i], charges, sent.at)
  }
}

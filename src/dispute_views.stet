// What clients are sent about a dispute. These have their own types, so that a field that's added
// to the stored row isn't sent by accident.
import format
import json { Json }
import ./dispute { Dispute, Ruling }
import ./order { Purchase }
import ./policy { Complaint, Policy }

// A list shows this much of each dispute.
pub data Summary {
  id: Text,
  order: Text,
  complaint: Complaint,
  opened_at: Moment,
  stage: Text,
  currency: Text,
  disputed: Int,
  conceded: Int,
  won: Int,
  lost: Int,
  open: Int,
}

pub Summary is Json { writes_null = true }

pub fn summary_of(id: Str, dispute: Dispute) -> Summary {
  Summary {
    id,
    order: dispute.order_id,
    complaint: dispute.filing.complaint,
    opened_at: dispute.filing.at,
    stage: match dispute.stage {
      :awaiting_merchant => "awaiting_merchant"
      :closed(_) => "closed"
    },
    currency: dispute.purchase.currency,
    disputed: dispute.parts.disputed,
    conceded: dispute.parts.conceded,
    won: dispute.parts.won,
    lost: dispute.parts.lost,
    open: dispute.parts.open,
  }
}

pub data RulingView { basis: Text, at: Moment, to_customer: Int, to_merchant: Int }
pub RulingView is Json { writes_null = true }

fn ruling_view_of(dispute: Dispute, ruling: Ruling) -> RulingView {
  RulingView {
    basis: match ruling.basis {
      :conceded => "conceded"
      :withdrawn => "withdrawn"
    },
    at: ruling.at,
    to_customer: dispute.parts.conceded + dispute.parts.won,
    to_merchant: dispute.parts.lost,
  }
}

pub data CaseFile {
  summary: format.Flat<Summary>,
  statement: Text,
  purchase: Purchase,
  policy: Policy,
  ruling: RulingView?,
}

pub CaseFile is Json { writes_null = true }

pub fn case_file_of(id: Str, dispute: Dispute) -> CaseFile {
  CaseFile {
    summary: format.Flat(summary_of(id, dispute)),
    statement: dispute.filing.statement,
    purchase: dispute.purchase,
    policy: dispute.policy,
    ruling: dispute.ruling().map(ruling => ruling_view_of(dispute, ruling)),
  }
}

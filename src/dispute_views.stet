// What clients are sent about a dispute. These have their own types, so that a field that's added
// to the stored row isn't sent by accident.
import format
import json { Json }
import ./dispute { Complaint, Dispute }
import ./order { Purchase }

// A list shows this much of each dispute.
pub data Summary {
  id: Text,
  order: Text,
  complaint: Complaint,
  opened_at: Moment,
  currency: Text,
  disputed: Int,
  conceded: Int,
  won: Int,
  lost: Int,
  open: Int,
}

pub Summary is Json { writes_null = true }

pub fn summary_of(id: Str, dispute: Dispute) -> Summary {
  Summary {
    id,
    order: dispute.order_id,
    complaint: dispute.filing.complaint,
    opened_at: dispute.filing.at,
    currency: dispute.purchase.currency,
    disputed: dispute.parts.disputed,
    conceded: dispute.parts.conceded,
    won: dispute.parts.won,
    lost: dispute.parts.lost,
    open: dispute.parts.open,
  }
}

pub data CaseFile { summary: format.Flat<Summary>, statement: Text, purchase: Purchase }
pub CaseFile is Json { writes_null = true }

pub fn case_file_of(id: Str, dispute: Dispute) -> CaseFile {
  CaseFile {
    summary: format.Flat(summary_of(id, dispute)),
    statement: dispute.filing.statement,
    purchase: dispute.purchase,
  }
}

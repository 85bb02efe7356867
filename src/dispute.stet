// One dispute, from the customer's complaint to the ruling.
import server/store
import ./money { Amount, Parts }
import ./order { Purchase }

pub type Complaint = not_received | billed_twice | unauthorized

pub type Statement = Text
  where not it.is_blank() and it.size <= 5_000, "must have 1 to 5,000 bytes of text"

// What the customer says is wrong.
pub data Filing { complaint: Complaint, statement: Statement, at: Moment }

// It has its own copy of the purchase, so that it can be judged with no other row.
pub type Dispute {
  pub readonly order_id: Text,
  pub readonly purchase: Purchase,
  pub readonly filing: Filing,
  pub readonly parts: Parts,
}

pub Dispute is store.Row

pub fn Dispute.new(
  order_id: Str,
  take purchase: Purchase,
  take filing: Filing,
  amount: Amount,
) -> Dispute {
  Dispute { order_id, purchase, filing, parts: Parts(amount) }
}

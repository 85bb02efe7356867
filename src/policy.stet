// What administrators define for each complaint: the combinations of evidence that make each side's
// case.
import json { Json }
import ./evidence { Kind }

pub type Complaint = not_received | billed_twice | unauthorized
pub Complaint is Json

pub type Name = Text where not it.is_blank() and it.size <= 100, "must have 1 to 100 bytes of text"

// An empty combination would win a case with no evidence at all.
pub type Kinds = List<Kind>
  where it.size >= 1 and Set.of(it).size == it.size, "must list at least one kind, and none twice"

// It takes sound evidence of every one of these kinds.
pub data Combination { name: Name, kinds: Kinds }

pub type Combinations = List<Combination> where it.size <= 50, "must have at most 50 combinations"
pub type Days = Int where 1 <= it <= 365

// Any one of a side's combinations makes its case. If only one side had any, the other could never
// answer it.
pub data Policy { merchant: Combinations, customer: Combinations, days_to_respond: Days = 30 }
  where merchant.is_empty() == customer.is_empty(), "both sides need a combination, or neither"

pub Policy is Json

// With no combinations, only an arbitrator can decide a contested case.
pub fn Policy.undefined() -> Policy { Policy { merchant: [], customer: [] } }

// When a turn that begins at `start` runs out.
pub fn Policy.deadline(self, start: Moment) -> Moment { start + 24h * @days_to_respond }

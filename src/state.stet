// The stored data, and the rules that every change has to follow. The tables are private, so other
// modules read rows only through access.stet, and change them only through changes.stet.
part access, changes, privacy
part rules/common
part rules/roles
part rules/orders
part rules/money
part rules/disputes
part rules/duplicates
part rules/addresses
part rules/turns

import error
import server/http
import server/jobs
import server/saved_state { Tx }
import server/store
import ./dates { fits_rfc_3339 }
import ./dispute { Award, Dispute, Filing, differs_only_in_being_named, follows_orders }
import ./duplicate { Doubt, Original, with_later_doubts }
import ./judging { Submission }
import ./money { Amount, Parts }
import ./order {
  max_disputes, Side, Addresses, Correction, Order, Purchase, Refund, has_addresses, has_room_for,
  total_naming,
}
import ./paging { Wanted }
import ./policy { Complaint, Policy }

pub data OrderIndexes {
  reference: store.Index<Text>,
  party: store.Index<Text>,
  both_parties: store.Index<(Text, Text)>,  // the customer, and then the merchant
}

pub OrderIndexes is store.Indexes<Text, Order> {
  fn add_keys(edit self, _id: Text, order: Order) {
    // A purchase that was recorded twice could be disputed twice.
    @reference.add_unique(order.purchase.reference)
    @party.add(order.purchase.customer)
    @party.add(order.purchase.merchant)
    @both_parties.add((order.purchase.customer, order.purchase.merchant))
  }
}

pub data DisputeIndexes {
  order: store.Index<Text>,
  duplicate: store.Index<Text>,  // the `billed_twice` ones, by their order
  original: store.Index<Text>,
  party: store.Index<Text>,
  docket: store.Index<Moment>,  // those in arbitration, by when they were opened
  deadline: store.Due,
}

pub DisputeIndexes is store.Indexes<Text, Dispute> {
  fn add_keys(edit self, _id: Text, dispute: Dispute) {
    @order.add(dispute.order_id)
    if dispute.filing.complaint == :billed_twice { @duplicate.add(dispute.order_id) }
    if dispute.original is some(original) { @original.add(original.id) }
    @party.add(dispute.purchase.customer)
    @party.add(dispute.purchase.merchant)
    if dispute.stage == :in_arbitration { @docket.add(dispute.filing.at) }
    @deadline.add(dispute.deadline())
  }
}

pub type State {
  orders: store.Table<Text, Order, store.InMemory, OrderIndexes> = store.Table(),
  disputes: store.Table<Text, Dispute, store.InMemory, DisputeIndexes> = store.Table(),
  policies: store.Table<Text, Policy> = store.Table(),  // by the complaint's name
}

pub State is store.Tables

pub const database = saved_state.Database<State>.new()

pub State is saved_state.Stored {
  keeps_members = true

  // This runs after every change, whichever route or job made it. If a rule is broken, nothing is
  // saved. All but one are also proved for every change, and state.tests breaks each one on
  // purpose.
  fn rules(before: State, after: State, edit tx: Tx) {
    State { orders, disputes, policies: _ } = after  // A new table won't compile until it's listed.

    role_rules(before, after, edit tx)
    order_rules(before, after, edit tx)
    money_rules(before, after, edit tx)
    dispute_rules(before, after, edit tx)
    duplicate_rules(before, after, edit tx)
    address_rules(before, after, edit tx)
    turn_rules(before, after, edit tx)

    evidence_decides = disputes.all_changes(before.disputes, (_, old_dispute, new_dispute) => {
      was = old_dispute else return true
      dispute = new_dispute else return true
      follows_saved_evidence(was, dispute)
    })

    kept_evidence_decides =
      tx.keeps_rule("a ruling or a referral follows the saved evidence", evidence_decides)
    proved require kept_evidence_decides

    lacks_are_listed = disputes.all_changes(before.disputes, (_, _, new_dispute) => {
      dispute = new_dispute else return true
      lists_what_each_lacked(dispute)
    })

    kept_lacks_are_listed = tx.keeps_rule("a ruling lists what each side lacked", lacks_are_listed)
    proved require kept_lacks_are_listed

    losers_are_told = disputes.all_changes(before.disputes, (_, _, new_dispute) => {
      dispute = new_dispute else return true
      tells_losers_why(dispute)
    })

    kept_losers_are_told = tx.keeps_rule("an award tells whoever loses money why", losers_are_told)
    proved require kept_losers_are_told

    money_follows_ruling = disputes.all_changes(before.disputes, (_, old_dispute, new_dispute) => {
      was = old_dispute else return true
      dispute = new_dispute else return true
      pays_as_ruled(was, dispute)
    })

    kept_money_follows_ruling =
      tx.keeps_rule("money goes where it was conceded or ruled to", money_follows_ruling)
    proved require kept_money_follows_ruling

    // An award has to match the open part, so a party who could keep changing that could stop it.
    awards_stay_valid = disputes.all_changes(before.disputes, (_, old_dispute, new_dispute) => {
      was = old_dispute else return true
      dispute = new_dispute else return true
      was.stage != :in_arbitration
        or dispute.parts.open == was.parts.open
        or dispute.parts.open == 0
        or is_by_impartial_admin(was.purchase, tx)
    })

    kept_awards_stay_valid =
      tx.keeps_rule("no party changes part of what's in arbitration", awards_stay_valid)
    proved require kept_awards_stay_valid

    // The rule above that keeps originals and duplicates apart trusts the indexes. This doesn't.
    if not tx.skips_proof {
      proved require if keeps_a_charge(before) { keeps_a_charge(after) }
    }

    // The rules about doubts go by an order's total. This shows that it misses no dispute.
    if not tx.skips_proof {
      proved require if remembers_disputes(before) { remembers_disputes(after) }
    }

    // This is the harm that doubts are there to prevent, whichever of the two cases ends first.
    if not tx.skips_proof {
      proof index_has_every_naming(before)

      // It follows from these rules. Without this step, the proof is at the limit of the search.
      prove if remembers_disputes(after)
          and disputes_start_undecided(before, after)
          and terms_are_fixed(before, after)
          and rulings_are_final(before, after)
          and doubts_are_heard(before, after)
          and namings_keep_up(before, after)
          and evidence_decides {
        every a: Text, b: Text {
          if wins_both(after, a, b) { wins_both(before, a, b) }
        }
      }

      proved require if remembers_disputes(before) {
        every a: Text, b: Text {
          if wins_both(after, a, b) { wins_both(before, a, b) }
        }
      }
    }
  }
}

fn has_doubt(dispute: Dispute) -> Bool {
  dispute.is_named_as_original or (dispute.original is some(original) and original.doubts.size > 0)
}

// The claim on `makes_case` says that only sound evidence counts.
fn follows_saved_evidence(was: Dispute, dispute: Dispute) -> Bool {
  is_on_evidence = dispute.stage is :closed(ruling) and ruling.basis == :evidence
  if not is_referral(was, dispute) and not is_on_evidence { return true }

  if dispute.corrected_addresses is not none or dispute.original?.corrected_addresses is not none {
    return is_referral(was, dispute)
  }

  for_customer = judging.makes_case(dispute.rebuttal, dispute.policy.customer, dispute.charges())
  for_merchant = judging.makes_case(dispute.contest, dispute.policy.merchant, dispute.charges())
  match (for_customer, for_merchant) {
    (true, false) if has_doubt(dispute) => is_referral(was, dispute)
    (true, false) => is_on_evidence and dispute.parts.won == was.parts.won + was.parts.open
    (false, true) => is_on_evidence and dispute.parts.lost == was.parts.lost + was.parts.open
    (true, true) | (false, false) => is_referral(was, dispute)
  }
}

fn lists_what_each_lacked(dispute: Dispute) -> Bool {
  Dispute { stage, contest, rebuttal, policy, .. } = dispute
  :closed(ruling) = stage else return true
  ruling.customer_lacked == judging.shortfalls(rebuttal, policy.customer, dispute.charges())
    and ruling.merchant_lacked == judging.shortfalls(contest, policy.merchant, dispute.charges())
}

fn tells_losers_why(dispute: Dispute) -> Bool {
  :closed(ruling) = dispute.stage else return true
  :arbitration(award) = ruling.basis else return true
  (award.lost == 0 or ruling.customer_lacked.size + award.customer_notes.size > 0)
    and (award.won == 0 or ruling.merchant_lacked.size + award.merchant_notes.size > 0)
}

// Parts' own claim says that whatever these three gain comes out of the open part.
fn pays_as_ruled(was: Dispute, dispute: Dispute) -> Bool {
  conceded = dispute.parts.conceded - was.parts.conceded
  refunded = dispute.parts.refunded - was.parts.refunded
  if not (0 <= refunded <= conceded) { return false }

  won = dispute.parts.won - was.parts.won
  lost = dispute.parts.lost - was.parts.lost
  :closed(ruling) = dispute.stage else return won == 0 and lost == 0
  match ruling.basis {
    :conceded => refunded == 0 and won == 0 and lost == 0
    :refunded => refunded == conceded and won == 0 and lost == 0
    :withdrawn => conceded == 0 and won == 0
    :unanswered => conceded == 0 and lost == 0
    :evidence => conceded == 0
    :arbitration(award) => conceded == 0 and won == award.won and lost == award.lost
  }
}

// ## Terms for the claims

// No order that's named as an original has a `billed_twice` dispute. That's also true of data from
// before originals were named.
spec fn keeps_a_charge(state: State) -> Bool {
  every a: Text, b: Text {
    if state.disputes.row(a) is some(naming)
        and naming.original is some(original)
        and state.disputes.row(b) is some(other)
        and other.filing.complaint == :billed_twice {
      other.order_id != original.id
    }
  }
}

pub proof fn new_state_keeps_a_charge() { claim keeps_a_charge(State {}) }

// Every order that has had a dispute, however that ended, counts as disputed.
spec fn remembers_disputes(state: State) -> Bool {
  every id: Text {
    if state.disputes.row(id) is some(dispute) {
      state.orders.row(dispute.order_id) is some(order) and order.disputed > 0
    }
  }
}

pub proof fn new_state_remembers_disputes() { claim remembers_disputes(State {}) }

// Whether these are a duplicate's case and its original's, and the customer won both on the
// evidence.
spec fn wins_both(state: State, a: Text, b: Text) -> Bool {
  state.disputes.row(a) is some(duplicate)
    and state.disputes.row(b) is some(other)
    and duplicate.original?.id == other.order_id
    and merchant_lost_on_evidence(duplicate)
    and merchant_lost_on_evidence(other)
}

spec fn merchant_lost_on_evidence(dispute: Dispute) -> Bool {
  dispute.stage is :closed(ruling) and ruling.basis == :evidence and dispute.parts.lost == 0
}

proof fn index_has_every_naming(state: State) {
  claim every id: Text {
    if state.disputes.row(id) is some(dispute) and dispute.original is some(original) {
      state.disputes.count_by(it => it.original, original.id) > 0
    }
  }
}

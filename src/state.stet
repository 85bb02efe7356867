// The stored data, and the rules that every change has to follow. The tables are private, so other
// modules read rows only through access.stet, and change them only through changes.stet.
part access, changes, privacy
part rules/common
part rules/roles
part rules/orders
part rules/money
part rules/disputes
part rules/duplicates
part rules/addresses
part rules/turns
part rules/rulings

import error
import server/http
import server/jobs
import server/saved_state { Tx }
import server/store
import ./dates { fits_rfc_3339 }
import ./dispute { Award, Dispute, Filing, differs_only_in_being_named, follows_orders }
import ./duplicate { Doubt, Original, with_later_doubts }
import ./judging { Submission }
import ./money { Amount, Parts }
import ./order {
  max_disputes, Side, Addresses, Correction, Order, Purchase, Refund, has_addresses, has_room_for,
  total_naming,
}
import ./paging { Wanted }
import ./policy { Complaint, Policy }

pub data OrderIndexes {
  reference: store.Index<Text>,
  party: store.Index<Text>,
  both_parties: store.Index<(Text, Text)>,  // the customer, and then the merchant
}

pub OrderIndexes is store.Indexes<Text, Order> {
  fn add_keys(edit self, _id: Text, order: Order) {
    // A purchase that was recorded twice could be disputed twice.
    @reference.add_unique(order.purchase.reference)
    @party.add(order.purchase.customer)
    @party.add(order.purchase.merchant)
    @both_parties.add((order.purchase.customer, order.purchase.merchant))
  }
}

pub data DisputeIndexes {
  order: store.Index<Text>,
  duplicate: store.Index<Text>,  // the `billed_twice` ones, by their order
  original: store.Index<Text>,
  party: store.Index<Text>,
  docket: store.Index<Moment>,  // those in arbitration, by when they were opened
  deadline: store.Due,
}

pub DisputeIndexes is store.Indexes<Text, Dispute> {
  fn add_keys(edit self, _id: Text, dispute: Dispute) {
    @order.add(dispute.order_id)
    if dispute.filing.complaint == :billed_twice { @duplicate.add(dispute.order_id) }
    if dispute.original is some(original) { @original.add(original.id) }
    @party.add(dispute.purchase.customer)
    @party.add(dispute.purchase.merchant)
    if dispute.stage == :in_arbitration { @docket.add(dispute.filing.at) }
    @deadline.add(dispute.deadline())
  }
}

pub type State {
  orders: store.Table<Text, Order, store.InMemory, OrderIndexes> = store.Table(),
  disputes: store.Table<Text, Dispute, store.InMemory, DisputeIndexes> = store.Table(),
  policies: store.Table<Text, Policy> = store.Table(),  // by the complaint's name
}

pub State is store.Tables

pub const database = saved_state.Database<State>.new()

pub State is saved_state.Stored {
  keeps_members = true

  // This runs after every change, whichever route or job made it. If a rule is broken, nothing is
  // saved. All but one are also proved for every change. Each topic has a file in rules/, and tests
  // beside it that break its rules on purpose, in the same order.
  fn rules(before: State, after: State, edit tx: Tx) {
    // A new table won't compile until it's listed here, as a reminder to give it rules.
    State { orders: _, disputes: _, policies: _ } = after

    role_rules(before, after, edit tx)
    order_rules(before, after, edit tx)
    money_rules(before, after, edit tx)
    dispute_rules(before, after, edit tx)
    duplicate_rules(before, after, edit tx)
    address_rules(before, after, edit tx)
    turn_rules(before, after, edit tx)
    ruling_rules(before, after, edit tx)

    // The rule above that keeps originals and duplicates apart trusts the indexes. This doesn't.
    if not tx.skips_proof {
      proved require if keeps_a_charge(before) { keeps_a_charge(after) }
    }

    // The rules about doubts go by an order's total. This shows that it misses no dispute.
    if not tx.skips_proof {
      proved require if remembers_disputes(before) { remembers_disputes(after) }
    }

    // This is the harm that doubts are there to prevent, whichever of the two cases ends first.
    if not tx.skips_proof {
      proof index_has_every_naming(before)

      // It follows from these rules. Without this step, the proof is at the limit of the search.
      prove if remembers_disputes(after)
          and disputes_start_undecided(before, after)
          and terms_are_fixed(before, after)
          and rulings_are_final(before, after)
          and doubts_are_heard(before, after)
          and namings_keep_up(before, after)
          and evidence_decides(before, after) {
        every a: Text, b: Text {
          if wins_both(after, a, b) { wins_both(before, a, b) }
        }
      }

      proved require if remembers_disputes(before) {
        every a: Text, b: Text {
          if wins_both(after, a, b) { wins_both(before, a, b) }
        }
      }
    }
  }
}

// ## Terms for the claims

// No order that's named as an original has a `billed_twice` dispute. That's also true of data from
// before originals were named.
spec fn keeps_a_charge(state: State) -> Bool {
  every a: Text, b: Text {
    if state.disputes.row(a) is some(naming)
        and naming.original is some(original)
        and state.disputes.row(b) is some(other)
        and other.filing.complaint == :billed_twice {
      other.order_id != original.id
    }
  }
}

pub proof fn new_state_keeps_a_charge() { claim keeps_a_charge(State {}) }

// Every order that has had a dispute, however that ended, counts as disputed.
spec fn remembers_disputes(state: State) -> Bool {
  every id: Text {
    if state.disputes.row(id) is some(dispute) {
      state.orders.row(dispute.order_id) is some(order) and order.disputed > 0
    }
  }
}

pub proof fn new_state_remembers_disputes() { claim remembers_disputes(State {}) }

// Whether these are a duplicate's case and its original's, and the customer won both on the
// evidence.
spec fn wins_both(state: State, a: Text, b: Text) -> Bool {
  state.disputes.row(a) is some(duplicate)
    and state.disputes.row(b) is some(other)
    and duplicate.original?.id == other.order_id
    and merchant_lost_on_evidence(duplicate)
    and merchant_lost_on_evidence(other)
}

spec fn merchant_lost_on_evidence(dispute: Dispute) -> Bool {
  dispute.stage is :closed(ruling) and ruling.basis == :evidence and dispute.parts.lost == 0
}

proof fn index_has_every_naming(state: State) {
  claim every id: Text {
    if state.disputes.row(id) is some(dispute) and dispute.original is some(original) {
      state.disputes.count_by(it => it.original, original.id) > 0
    }
  }
}

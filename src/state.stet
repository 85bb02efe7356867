// The stored data, and the rules that every change has to follow. The tables are private, so other
// modules read rows only through access.stet, and change them only through changes.stet.
part access, changes, privacy
part rules/common
part rules/roles
part rules/orders
part rules/money
part rules/disputes
part rules/duplicates
part rules/addresses
part rules/turns
part rules/rulings
part rules/both_charges

import error
import server/http
import server/jobs
import server/saved_state { Tx }
import server/store
import ./dates { fits_rfc_3339 }
import ./dispute { Award, Dispute, Filing, differs_only_in_being_named, is_caught_up }
import ./duplicate { Candidate, Doubt, Original, doubts_after, opening_doubts }
import ./judging { Submission }
import ./money { Amount, Parts }
import ./order {
  max_disputes, Side, Addresses, Correction, Order, Purchase, Refund, has_addresses, has_room_for,
  total_naming,
}
import ./paging { Wanted }
import ./policy { Complaint, Policy }

pub data OrderIndexes {
  reference: store.Index<Text>,
  party: store.Index<Text>,
  both_parties: store.Index<(Text, Text)>,  // the customer, and then the merchant
}

pub OrderIndexes is store.Indexes<Text, Order> {
  fn add_keys(edit self, _id: Text, order: Order) {
    // A purchase that was recorded twice could be disputed twice.
    @reference.add_unique(order.purchase.reference)
    @party.add(order.purchase.customer)
    @party.add(order.purchase.merchant)
    @both_parties.add((order.purchase.customer, order.purchase.merchant))
  }
}

pub data DisputeIndexes {
  order: store.Index<Text>,
  duplicate: store.Index<Text>,  // the `billed_twice` ones, by their order
  original: store.Index<Text>,
  party: store.Index<Text>,
  docket: store.Index<Moment>,  // those in arbitration, by when they were opened
  deadline: store.Due,
}

pub DisputeIndexes is store.Indexes<Text, Dispute> {
  fn add_keys(edit self, _id: Text, dispute: Dispute) {
    @order.add(dispute.order_id)
    if dispute.filing.complaint == :billed_twice { @duplicate.add(dispute.order_id) }
    if dispute.original is some(original) { @original.add(original.id) }
    @party.add(dispute.purchase.customer)
    @party.add(dispute.purchase.merchant)
    if dispute.stage == :in_arbitration { @docket.add(dispute.filing.at) }
    @deadline.add(dispute.deadline())
  }
}

pub type State {
  orders: store.Table<Text, Order, store.InMemory, OrderIndexes> = store.Table(),
  disputes: store.Table<Text, Dispute, store.InMemory, DisputeIndexes> = store.Table(),
  policies: store.Table<Text, Policy> = store.Table(),  // by the complaint's name
}

pub State is store.Tables

pub const database = saved_state.Database<State>.new()

pub State is saved_state.Stored {
  keeps_members = true

  // This runs after every change, whichever route or job made it. If a rule is broken, nothing is
  // saved. All but one are also proved for every change. Each topic has a file in rules/, and tests
  // beside it that break its rules on purpose, in the same order.
  fn rules(before: State, after: State, edit tx: Tx) {
    // A new table won't compile until it's listed here, as a reminder to give it rules.
    State { orders: _, disputes: _, policies: _ } = after

    role_rules(before, after, edit tx)
    order_rules(before, after, edit tx)
    money_rules(before, after, edit tx)
    dispute_rules(before, after, edit tx)
    duplicate_rules(before, after, edit tx)
    address_rules(before, after, edit tx)
    turn_rules(before, after, edit tx)
    ruling_rules(before, after, edit tx)

    // Keep a `proved require` in this function itself. Without one, those in the topics would have
    // to hold of any two states, and not just of the changes that routes and jobs make.
    if not tx.skips_proof {
      proved require if remembers_disputes(before) { remembers_disputes(after) }
    }

    prove_both_charges_arent_lost(before, after, tx)
  }
}

// Every order that has had a dispute, however that ended, counts as disputed. The rules about
// doubts go by an order's total, and this shows that it misses no dispute.
spec fn remembers_disputes(state: State) -> Bool {
  every id: Text {
    if state.disputes.row(id) is some(dispute) {
      state.orders.row(dispute.order_id) is some(order) and order.disputed > 0
    }
  }
}

pub proof fn new_state_remembers_disputes() { claim remembers_disputes(State {}) }

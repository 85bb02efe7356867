// Compares an order and its disputes with a slow model, over generated sequences of steps. The
// model is written from the words of README.md, and calls nothing of the real code's.
import error
import ./dispute { Award, Dispute }
import ./evidence { Evidence }
import ./money { Amount }
import ./order { Order, Purchase, Refund }
import ./samples { misaddressed, sound, submission }

// The sample policy asks a merchant for a shipment and a delivery, or else a signature. It asks a
// customer for a carrier's statement.
type Paper = shipment | delivery | signature | carriers_word
type Defect = misdelivered | predated
data Piece { paper: Paper, defect: Defect? }

type Share = Int where 1 <= it <= 6  // in tenths of the purchase

type Action =
  | concede(Share)
  | refund(Share)
  | contest(List<Piece>)
  | rebut(List<Piece>)
  | refund_original
  | dispute_original
  | name_as_original
  | ship_to(is_elsewhere: Bool)
  | ship_original_to(is_elsewhere: Bool)
  | withdraw
  | award(Share)
  | wait_two_weeks

// A dispute is about a parcel, or about a charge that's like its original or far apart from it.
type Subject = parcel | like_charge | distant_charge

type Step = refund(Share) | open(Share, Subject) | act(Action) | act_on_first(Action)

type Turn = merchants | customers | arbitrators | nobodys

data ModelCase {
  parts: [Int; 4],     // conceded, won, lost and open
  refunded: Int = 0,   // how much of the conceded part was refunded
  paid_back: Int = 0,  // and how much of the lost part
  turn: Turn = :merchants,
  days_waited: Int = 0,
  is_defended: Bool = false,
  has_original: Bool,
  doubts: List<Text>,
  has_moved: Bool = false,  // whether its order now has other addresses
  has_original_moved: Bool = false,
}

fn has_sound(pieces: [Piece], paper: Paper) -> Bool { pieces.has(Piece { paper, defect: none }) }

fn ModelCase.end(edit self, won: Int) {
  @parts = [@parts[0], won, @parts[3] - won, 0]
  @turn = :nobodys
}

fn ModelCase.judge(edit self, is_rebutted: Bool) {
  if @has_moved
      or @has_original_moved
      or is_rebutted == @is_defended
      or (is_rebutted and @doubts.size > 0) {
    @turn = :arbitrators
  } else {
    @end(if is_rebutted { @parts[3] } else { 0 })
  }
}

// Returns whether the action is accepted.
fn ModelCase.apply(edit self, action: Action, refundable: Int) -> Bool {
  match action {
    :concede(share) if @turn == :arbitrators and share * 1_000 != @parts[3] => return false
    :concede(share) | :refund(share) if share * 1_000 <= @parts[3] => {
      @parts[0] += share * 1_000
      @parts[3] -= share * 1_000
      if action is :refund(_) { @refunded += share * 1_000 }
      if @parts[3] == 0 { @turn = :nobodys }
    }
    :refund(share) if share * 1_000 <= min(refundable, @parts[2] - @paid_back) => {
      @paid_back += share * 1_000
    }
    :contest(pieces) if @turn == :merchants => {
      @is_defended = has_sound(pieces, :signature)
        or (has_sound(pieces, :shipment) and has_sound(pieces, :delivery))
      @turn = :customers
      @days_waited = 0
    }
    :rebut(pieces) if @turn == :customers => @judge(has_sound(pieces, :carriers_word))
    :withdraw if @turn != :nobodys => @end(0)
    :award(share) if @turn == :arbitrators and share * 1_000 <= @parts[3] => @end(share * 1_000)
    :refund_original | :dispute_original => if @has_original and @turn != :nobodys {
      @doubts.push_unique(
        if action == :refund_original { "original_refunded" } else { "original_disputed" }
      )
      @doubts.sort_by(doubt => doubt == "original_disputed")  // That one is always last.
    }
    :name_as_original => if not @has_original and @turn != :nobodys {
      @doubts.push_unique("named_as_original")
    }
    :ship_to(is_elsewhere) => @has_moved = is_elsewhere
    :ship_original_to(is_elsewhere) => @has_original_moved = @has_original and is_elsewhere
    :wait_two_weeks => {
      @days_waited += 14
      if @days_waited >= 30 and @turn == :merchants { @end(@parts[3]) }
      if @days_waited >= 30 and @turn == :customers { @judge(false) }
    }
    else => return false
  }

  true
}

fn evidence_of(piece: Piece) -> Evidence {
  kind: evidence.Kind = match piece.paper {
    :shipment => :shipment
    :delivery => :delivery_confirmation
    :signature => :signed_receipt
    :carriers_word => :carrier_statement
  }

  match piece.defect {
    none => sound(kind)
    some(:misdelivered) => misaddressed(kind)
    some(:predated) => Evidence { ..sound(kind), at: samples.placed_at() - 1h }
  }
}

fn dispute_about(subject: Subject, amount: Amount) -> Dispute {
  match subject {
    :parcel => samples.dispute(amount)
    :like_charge => samples.duplicate(samples.original(), amount)
    :distant_charge => samples.duplicate(samples.distant_original(), amount)
  }
}

// Each dispute has a clock of its own, and an order that's its original if it has one. Its own
// order is corrected and named for it alone.
data RealCase {
  id: Text,
  dispute: Dispute,
  now: Moment,
  original: Order,
  has_moved: Bool = false,
  is_named: Bool = false,
}

fn RealCase.apply(edit self, action: Action, edit order: Order) {
  match action {
    :concede(share) => @dispute.concede(share * 1_000, @now)
    :refund(share) => {
      reference = "for-dispute-{order.refunds.size}"
      refund = Refund { reference, amount: share * 1_000, at: @now, dispute: @id }
      if @dispute.ruling() is none {
        order.refund_open_part(refund, @dispute.parts, is_additional: true)
        @dispute.refund(share * 1_000, @now)
      } else {
        order.refund_lost_part(refund, @dispute.parts, is_additional: true)
      }
    }
    :contest(pieces) => @dispute.add_contest(submission(exhibits(pieces), @now))
    :rebut(pieces) => @dispute.add_rebuttal(submission(exhibits(pieces), @now))
    :refund_original => {
      if @original.refunds.is_empty() {
        @original.add_refund(Refund { reference: "refund", amount: 1, at: @now })
      }

      @catch_up()
    }
    :dispute_original => {
      @original.add_disputed(1)
      @catch_up()
    }
    :name_as_original => {
      @is_named = @dispute.original is none  // A duplicate can't be named.
      @catch_up()
    }
    :ship_to(is_elsewhere) => {
      @has_moved = is_elsewhere
      @catch_up()
    }
    :ship_original_to(is_elsewhere) => {
      @original = Order(shipped(is_elsewhere))
      @catch_up()
    }
    :withdraw => @dispute.withdraw(@now)
    :award(share) => {
      award = Award {
        arbitrator: "cy",
        won: share * 1_000,
        lost: max(@dispute.parts.open - share * 1_000, 0),
        reason: "On balance",
        customer_notes: ["More"],
        merchant_notes: ["More"],
      }

      @dispute.arbitrate(award, @now)
    }
    :wait_two_weeks => {
      @now += 24h * 14
      @dispute.expire(@now)
    }
  }
}

fn RealCase.catch_up(edit self) {
  original_order: Order? = if @dispute.original is none { none } else { @original }
  @dispute.catch_up(Order(shipped(@has_moved)), original_order, @is_named)
}

fn shipped(is_elsewhere: Bool) -> Purchase {
  shipping_address = if is_elsewhere { samples.home() } else { samples.office() }
  Purchase { ..samples.purchase(), shipping_address }
}

fn exhibits(pieces: [Piece]) -> List<Evidence> {
  Set.of(pieces).keys().map(evidence_of)  // There are fewer than 50 different ones.
}

fn is_accepted(step: fn() fails error.Error) -> Bool {
  step() catch _ { return false }
  true
}

test "an order and its disputes agree with the model" (steps: List<Step>) {
  var order = Order(samples.purchase()), cases = List<RealCase>()
  var refunded = 0, models = List<ModelCase>()
  for number, step in steps {
    ever_disputed = models.sum(model => model.parts.sum())
    not_lost = ever_disputed - models.sum(model => model.parts[2])
    refundable = 10_000 - refunded - not_lost - models.sum(model => model.paid_back)
    expect order.refundable() == refundable
    match step {
      :refund(share) => {
        refund = Refund { reference: "{number}", amount: share * 1_000, at: samples.placed_at() }
        fits = refund.amount <= refundable
        expect is_accepted(() => order.add_refund(refund)) == fits
        if fits { refunded += refund.amount }
      }
      :open(share, subject) => {
        fits = refunded + ever_disputed + share * 1_000 <= 10_000
        expect is_accepted(() => order.add_disputed(share * 1_000)) == fits
        if not fits { continue }
        opened = dispute_about(subject, share * 1_000)
        original = Order(samples.purchase())
        cases.push(RealCase { id: "{number}", dispute: opened, now: opened.filing.at, original })
        models.push(ModelCase {
          parts: [0, 0, 0, share * 1_000],
          has_original: subject != :parcel,
          doubts: if subject == :distant_charge { ["far_apart"] } else { [] },
        })
      }
      :act(action) | :act_on_first(action) => {
        if cases.is_empty() { continue }
        at = if step is :act(_) { cases.size - 1 } else { 0 }
        lost_before = cases[at].dispute.parts.lost
        expect is_accepted(() => cases[at].apply(action, edit order))
          == models[at].apply(action, refundable)

        parts = cases[at].dispute.parts
        expect [parts.conceded, parts.won, parts.lost, parts.open] == models[at].parts
        expect parts.refunded == models[at].refunded
        expect (cases[at].dispute.stage == :in_arbitration) == (models[at].turn == :arbitrators)
        expect cases[at].dispute.doubts.map(doubt => copy doubt.name) == models[at].doubts
        order.add_lost(parts.lost - lost_before)
      }
    }
  }
}

// Sets one side's evidence beside the combinations that would make its case.
import json { Json }
import ./evidence { Charges, Evidence, Kind, is_sound }
import ./policy { Combination }

pub type Statement = Text
  where not it.is_blank() and it.size <= 5_000, "must have 1 to 5,000 bytes of text"

pub type Exhibits = List<Evidence> where it.size <= 50, "must have at most 50 pieces of evidence"

// A merchant's contest, or a customer's rebuttal.
pub data Submission { statement: Statement, evidence: Exhibits, at: Moment }

// What a case lacked for one combination. The `missing` kinds weren't submitted, and every piece of
// the `flawed` kinds failed its checks.
pub data Shortfall { combination: Text, missing: List<Kind>, flawed: List<Kind> }
pub Shortfall is Json

// A side that submitted nothing has `none`.
pub fn makes_case(submission: Submission?, combinations: [Combination], charges: Charges) -> Bool {
  claim result == is_complete(submission, combinations, charges)

  sound = sound_kinds(submission, charges)
  combinations.any(combination => combination.kinds.all(kind => sound.has(kind)))
}

// Returns what each combination still needed, or nothing if one of them was complete.
pub fn shortfalls(
  submission: Submission?,
  combinations: [Combination],
  charges: Charges,
) -> List<Shortfall> {
  claim lists_what_lacked(result, submission, combinations, charges)

  if makes_case(submission, combinations, charges) { return [] }

  sound = sound_kinds(submission, charges)
  combinations.map(combination => Shortfall {
    combination: combination.name,
    missing: combination.kinds.filter(kind => not offers(submission, kind)),
    flawed: combination.kinds.filter(kind => offers(submission, kind) and not sound.has(kind)),
  })
}

fn offers(submission: Submission?, kind: Kind) -> Bool {
  submission is some(sent) and sent.evidence.any(piece => piece.kind == kind)
}

fn sound_kinds(submission: Submission?, charges: Charges) -> List<Kind> {
  claim every kind: Kind { result.has(kind) == has_sound(submission, kind, charges) }

  sent = submission else return []
  var sound = List<Kind>()
  for piece in sent.evidence {
    if piece.flaws(charges, sent.at).is_empty() { sound.push(piece.kind) }
  }

  sound
}

// ## Terms for the claims

spec fn has_any(submission: Submission?, kind: Kind) -> Bool {
  submission is some(sent) and any piece in sent.evidence { piece.kind == kind }
}

spec fn has_sound(submission: Submission?, kind: Kind, charges: Charges) -> Bool {
  submission is some(sent)
    and any piece in sent.evidence { piece.kind == kind and is_sound(piece, charges, sent.at) }
}

// Whether evidence that agrees with the order completes a combination by itself.
pub spec fn is_complete(
  submission: Submission?,
  combinations: [Combination],
  charges: Charges,
) -> Bool {
  any combination in combinations {
    every kind in combination.kinds { has_sound(submission, kind, charges) }
  }
}

// A complete case lacks nothing. Any other is told just which kinds each combination still needed.
pub spec fn lists_what_lacked(
  lacked: [Shortfall],
  submission: Submission?,
  combinations: [Combination],
  charges: Charges,
) -> Bool {
  if is_complete(submission, combinations, charges) { return lacked.is_empty() }

  lacked.size == combinations.size
    and every i in 0..lacked.size { describes(lacked[i], combinations[i], submission, charges) }
}

spec fn describes(
  shortfall: Shortfall,
  combination: Combination,
  submission: Submission?,
  charges: Charges,
) -> Bool {
  shortfall.combination == combination.name and every kind: Kind {
    is_needed = combination.kinds.has(kind) and not has_sound(submission, kind, charges)
    shortfall.missing.has(kind) == (is_needed and not has_any(submission, kind))
      and shortfall.flawed.has(kind) == (is_needed and has_any(submission, kind))
  }
}

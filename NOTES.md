# Notes

## Open questions
SPEC.md is a short brief. These are the decisions that its owner should look at.

- **Should a silent merchant lose both a duplicate and its original?** They do, with no arbitrator, since
  a doubt stops only a win on the evidence.
- **Should a duplicate's order be doubted under its other complaints?** It isn't. So a customer who has won
  the original as `not_received` can win the other charge as `not_received` too, on the evidence, even if
  they once disputed part of it as a duplicate.

## Rules that must always hold
1. The conceded, won, lost and open parts of my dispute add up to the amount that I disputed.
2. Money that was refunded, or that has been disputed once, can't be disputed or won again. As a
   merchant, I never give back more than the purchase cost, by refunds and disputes together.
3. Evidence that contradicts the order never counts toward an automatic ruling. Nor, then, does a
   delivery to another house number, street or five-digit ZIP code. The order is as in rule 4.
4. My case is judged by the order and the combinations as they stood when it was opened, and a
   ruling is final. The one exception is that, until it closes, a new doubt or a corrected address can
   send it to an arbitrator.
5. When my case ends, I'm told the ruling and what my case lacked.
6. Only I can act for my side, nobody referees their own purchase, and strangers can't see my case.
   This rests on the administrators' honesty.
7. A role that's been lowered is gone from the next request. Once I change my password, neither the
   old one nor an earlier token works. No route makes a chief or changes one's role.
8. As a merchant, I never lose every charge to `billed_twice`: no order is both an original and a
   duplicate, even if two filings arrive at once.
9. A duplicate with a doubt is never won on the evidence without an arbitrator.
10. Naming or listing originals tells nobody anything about an order that they can't fetch. An
    arbitrator reads the original's facts and the doubts only in a case that was referred.
11. Only an administrator changes an order's addresses, and nothing changes its other facts.
12. I can read every address that my order has had.
13. Once an original has been disputed, no duplicate of it is won on the evidence without an arbitrator.
14. My case is never won or lost on the evidence while its order, or its original, has other addresses
    than the case opened with.
15. As a merchant, I never lose both a duplicate and its original on the evidence without an arbitrator.
16. Once a case is in arbitration, its merchant can change the open part only by conceding all of it.

## Other rules
- Any member can be named as an order's customer or merchant, but not as both. Accounts can't be
  deleted, since orders name them.
- An administrator can also arbitrate, and may be a party. They can appoint another administrator, but
  only a chief can lower one. A chief is otherwise an administrator, under the same limits.
- Nobody lowers a chief, even one whose account was stolen. A second chief can be added.
- No route lists members. Lowering an administrator doesn't lower those whom they appointed, who are
  named only in the log.
- Changing a password takes the old one, and ends all of that member's sessions.
- "Won" and "lost" are the customer's. Conceded and won money goes back to the customer, and lost
  money stays with the merchant. It can't be disputed again, even under another complaint, and there's
  no appeal.
- Only administrators record orders and refunds. A merchant who could would be able to make any
  evidence fit the order, or block a dispute with a refund that was never paid.
- An order can be corrected whatever disputes it has had, and even if it's an original. A case keeps
  the addresses that it opened with, and its original's, so two cases of one order may show different ones.
  An administrator who's a party gets 403 for a correction, so another has to make it.
- A case that has been referred stays in arbitration, even if its order is then corrected back. A ruling's
  lists, and `different_address`, go by the addresses that the case opened with.
- Any change of spelling is a correction, even if the two addresses match, and so is going back to an
  earlier address. Sending the current ones isn't, but whoever may not correct the order still gets 403.
- In a correction, a null `shipping_address` is the same as none. An entry in `corrections`, and a case's
  corrected addresses, leave it out if there's none, as a `purchase` does.
- A ruling is automatic when exactly one side has a whole combination of sound evidence, unless that's
  the customer and there's a doubt, or the case has corrected addresses. Otherwise an arbitrator rules.
- Evidence is checked only against the order, and a card statement against the original's date too. So
  a party can make up a piece that fits, and win automatically if the other side can't answer.
- Each turn has a deadline. A silent merchant loses, and a silent customer is judged as if their
  rebuttal were empty. Turns aren't extended for the time that the service is down.
- Each order has its own reference, and so has each of an order's refunds. References are compared
  exactly, so "R1", "r1" and "R1 " are three. An order can't be dated in the future. There's no time
  limit on disputing one.
- No refund can take money that's conceded or won, and only one that names a dispute can take open
  money. An order's 101st refund is refused, whether or not it names one.
- Paying conceded or won money is never recorded, so once a dispute has some, every refund that names it
  needs `additional`, even one of lost money. `additional` is true or false, not null, and isn't kept.
- A refund that leaves money open changes neither the stage nor the deadline. An award that was
  drafted before it is refused.
- `billed_twice` is a complaint about the extra charge, and names the original, which should stand.
  One that was filed before that was required has no original and no doubts, and its order can't be
  named as an original.
- A filing's `original` is looked at only once the caller is known to be the order's customer, and its
  400 comes before any 409. A null one is the same as none.
- Each of an order's `billed_twice` disputes may name a different original. Its list of originals takes
  no account of what's left to dispute, or of its limit of 100 disputes.
- Any refund of the original is a doubt, however small, and even if it names one of the original's
  disputes. So is any dispute of it, even one that's still open, or that the customer withdrew or lost.
  Being named by another duplicate isn't. Two orders that both have no shipping address raise no doubt
  about it.
- `named_as_original` doesn't say which order is the duplicate. So it tells an arbitrator that there's
  such a dispute, which they can fetch only if it was referred too.
- A card statement has to be as late as both orders, whichever side submits it.
- A policy gives both sides a combination, or neither. Until a complaint has one, every contested
  case goes to an arbitrator. Two combinations may have the same name.
- Each side submits once, and all at once. At the deadline itself it's too late. Arbitration has no
  deadline.
- The merchant can concede, and the customer withdraw, at any time until the ruling, though in arbitration
  only all that's open. What was conceded stays conceded, and what's withdrawn counts as lost. Part of a
  dispute can't be withdrawn.
- An award's `won` and `lost` have to add up to the open part. If a side loses money and has nothing
  listed as lacking, the arbitrator has to give it a note.
- Every ending has a ruling with both lists, even if a side never had its turn.
- Addresses match if they have the same words, whatever their case and whichever spaces, commas and
  periods come between them. A postal code is one word, and its hyphens don't count. README.md lists
  the only abbreviations, which apply in every country. Accents count, but i, I, ı and İ are one
  letter. Only ASCII's comma, period, hyphen and digits are treated as such. Any other near miss, such
  as a missing postal code, makes a piece unsound.
- "E St" is "East St", and "Apt N" is "Apt North", even in a town that has both.
- Evidence's addresses are matched as they are today, even in an older case. A ruling or a referral
  that was made under stricter matching stands, with its lists, though its case file now shows the
  piece as sound.
- A write's query is refused where a bad body would be: after a 401, or a 403 for the caller's role, and
  before the order or the case is looked for. A bare `?` has no parameter. Writes to accounts and roles
  ignore a query.
- A time that isn't in the years 0 to 9999, in UTC, is refused.
- A `carrier_statement`'s address is where the parcel should have gone.
- Sizes: an amount is at most 10^12, and an order has at most 100 refunds, 100 disputes and 20
  corrections. A policy has at most 50 combinations for each side, and a turn lasts 1 to 365 days. A
  submission has at most 50 pieces of evidence, and an award 20 notes for each side.
- Text, in bytes: 5,000 for a statement or a reason, 1,000 for a description, 200 for a note, a street
  or a city, 100 for a reference or a combination's name, and 20 for a postal code.

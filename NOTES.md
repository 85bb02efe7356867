# Notes

## Rules that must always hold
1. The conceded, won, lost and open parts of my dispute add up to the amount that I disputed.
2. Money that was refunded, or that has been disputed once, can't be disputed or won again. As a
   merchant, I never give back more than the purchase cost, by refunds and disputes together.
3. Evidence that contradicts the order never counts toward an automatic ruling. Nor, then, does a
   delivery to another house number, street or five-digit ZIP code. The order is as in rule 4.
4. My case is judged by the order and the combinations as they stood when it was opened, and a ruling is
   final. But it's never won or lost on the evidence while its order, or its original, has other addresses
   than it opened with.
5. A case with a doubt is never won on the evidence without an arbitrator, even if the doubt arose after it
   opened, as one does when its original is disputed.
6. As a merchant, I never lose every charge to `billed_twice`: no order is both an original and a
   duplicate, even if two filings arrive at once. Nor do I lose both a duplicate and its original on the
   evidence without an arbitrator.
7. Once a case is in arbitration, its merchant can change the open part only by conceding all of it.
8. When my case ends, I'm told the ruling and what my case lacked.
9. Only an administrator changes an order's addresses, and I can read every address that my order has had.
   Nothing changes its other facts.
10. Only I can act for my side, and nobody referees their own purchase. This and the next rule rest on the
    administrators' honesty.
11. Strangers can't see my case, and naming or listing originals tells nobody anything about an order that
    they can't fetch. An arbitrator reads the original's facts and the doubts only in a case that was
    referred.
12. A role that's been lowered is gone from the next request. Once I change my password, neither the
    old one nor an earlier token works. No route makes a chief or changes one's role.

## Other rules
These are the ones that neither SPEC.md nor README.md gives.

### Orders and refunds
- Any member can be named as an order's customer or merchant, but not as both. Accounts can't be
  deleted, since orders name them.
- Each order has its own reference, and so has each of an order's refunds. References are compared
  exactly, so "R1", "r1" and "R1 " are three.
- A refund's `additional` is true or false, not null, and isn't kept.
- An order can be corrected whatever disputes it has had, and even if it's an original. Going back to an
  earlier address is a correction too. Whoever may not correct an order gets 403, even for the addresses
  that it has.
- In a correction, a null `shipping_address` is the same as none. An entry in `corrections`, and a case's
  corrected addresses, leave it out if there's none, as a `purchase` does.

### Disputes
- There's no time limit on disputing an order. Lost money can't be disputed again, even under another
  complaint, and there's no appeal.
- A policy gives both sides a combination, or neither. Until a complaint has one, every contested
  case goes to an arbitrator. Two combinations may have the same name.
- Each side submits once, and all at once. Arbitration has no deadline.
- The merchant can concede, and the customer withdraw, at any time until the ruling. What's withdrawn counts
  as lost.
- A case that has been referred stays in arbitration, even if its order is then corrected back.
- An award's `won` and `lost` have to add up to the open part, so one that was drafted before a refund is
  refused.
- Every ending has a ruling with both lists, even if a side never had its turn.

### Billed twice
- A filing's `original` is looked at only once the caller is known to be the order's customer, and its
  400 comes before any 409. A null one is the same as none.
- Each of an order's `billed_twice` disputes may name a different original. Its list of originals takes
  no account of its limit of 100 disputes.
- `named_as_original` doesn't say which order is the duplicate. So it tells an arbitrator that there's
  such a dispute, which they can fetch only if it was referred too.

### Evidence
- Addresses match if they have the same words, whatever their case and whichever spaces, commas and
  periods come between them. A postal code is one word, and its hyphens don't count. README.md lists
  the only abbreviations, which apply in every country. Accents count, but i, I, ı and İ are one
  letter. Only ASCII's comma, period, hyphen and digits are treated as such. Any other near miss, such
  as a missing postal code, makes a piece unsound.
- Evidence's addresses are matched as they are today, even in an older case. A ruling or a referral
  that was made under stricter matching stands, with its lists, though its case file now shows the
  piece as sound.
- A `carrier_statement`'s address is where the parcel should have gone.

### Requests
- A write's query is refused where a bad body would be: after a 401, or a 403 for the caller's role, and
  before the order or the case is looked for. A bare `?` has no parameter. Writes to accounts and roles
  ignore a query.
- Sizes: an amount is at most 10^12, and an order has at most 100 refunds, 100 disputes and 20
  corrections. A policy has at most 50 combinations for each side, and a turn lasts 1 to 365 days. A
  submission has at most 50 pieces of evidence, and an award 20 notes for each side.
- Text, in bytes: 5,000 for a statement or a reason, 1,000 for a description, 200 for a note, a street
  or a city, 100 for a reference or a combination's name, and 20 for a postal code.

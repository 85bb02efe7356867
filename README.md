# Card Dispute Casework

This is an HTTP service with which a payment processor referees disputed card purchases. A customer may
say that a purchase never arrived, was billed twice or wasn't theirs. The service hears both sides, decides
the clear cases itself and sends the others to an arbitrator. It keeps the books, and moves no money.

1. An administrator records an order and its refunds, and defines a policy for each complaint. A policy
   lists the combinations of evidence that make the merchant's case, and those that make the customer's.
2. The customer disputes some or all of what's left of the order.
3. The merchant concedes any part, and contests the rest with evidence. Then the customer rebuts.
4. The service checks each piece's date and address against the order. If only one side has a whole
   combination of sound evidence, that side wins. Otherwise an arbitrator divides the money. A case also
   goes to an arbitrator if [an address was corrected](#correcting-an-address), or if the customer would
   have won and there's [a doubt](#billed-twice).
5. Each side gets the ruling, and a list of what its case lacked.

Each turn has a deadline. A silent merchant loses, and a silent customer is judged as if their rebuttal
were empty.

A disputed amount has four parts. The `conceded` and `won` parts go back to the customer, the `lost` part
stays with the merchant, and the `open` part is still to be decided.

Read [the limits](#limits) and [what's proved](#whats-proved-and-whats-tested) before you rely on it.
NOTES.md has the finer rules.

## Run it
Build the server and start it, with no data/ folder yet:

    stet build
    ADMIN_NAME=boss ADMIN_PASSWORD='a long password' tmp/main

Then paste this into another shell, which needs curl and Python 3. Ann disputes a purchase of 100.00 that
never came. The shop concedes 15.00, and contests the rest with a delivery to the house next door.

```sh
api=http://127.0.0.1:8080
field() { python3 -c 'import json, sys; print(json.dumps(json.load(sys.stdin)[sys.argv[1]]).strip("\""))' "$1"; }
enter() { curl -s "$api/$1" --json '{"name": "'"$2"'", "password": "a long password"}'; }
call() { curl -s -X "$2" "$api$3" -H "Authorization: Bearer $(echo "$1" | field token)" --json "$4"; }
boss=$(enter login boss) ann=$(enter join ann) shop=$(enter join shop)
home='{"street": "1 Elm St", "city": "Springfield", "postal_code": "62701", "country": "US"}'
next_door='{"street": "3 Elm St", "city": "Springfield", "postal_code": "62701", "country": "US"}'

call "$boss" PUT /policies/not_received '{
  "merchant": [{"name": "tracked", "kinds": ["shipment", "delivery_confirmation"]}],
  "customer": [{"name": "lost in transit", "kinds": ["carrier_statement"]}]}' > /dev/null
order=$(call "$boss" POST /orders '{"reference": "txn-1", "amount": 10000, "currency": "USD",
  "customer": "'"$(echo "$ann" | field id)"'", "merchant": "'"$(echo "$shop" | field id)"'",
  "placed_at": "2026-12-01T09:00:00Z",
  "billing_address": '"$home"', "shipping_address": '"$home"'}' | field id)

case=/disputes/$(call "$ann" POST "/orders/$order/disputes" \
  '{"complaint": "not_received", "amount": 10000, "statement": "It never came."}' | field id)
call "$shop" POST "$case/concessions" '{"amount": 1500}' | field open
call "$shop" POST "$case/contest" '{"statement": "It was delivered.", "evidence": [
  {"kind": "delivery_confirmation", "at": "2026-12-04T15:00:00Z", "address": '"$next_door"',
   "description": "Left on the porch"}]}' | field stage
call "$ann" POST "$case/rebuttal" '{"statement": "Not to me.", "evidence": [
  {"kind": "carrier_statement", "at": "2026-12-09T10:00:00Z", "address": '"$home"',
   "description": "The carrier admits that it misdelivered the parcel"}]}' | field ruling
```

It prints `8500`, which is what's open after the concession, then `awaiting_customer`, and then the ruling.
Ann gets all 10000 back. The shop is told that its "tracked" combination was `missing` a shipment, and
that its delivery confirmation was `flawed`.

The server listens on 127.0.0.1:8080 and keeps its data in data/. Set HOST, PORT or DATA to change those.

The account that's created from ADMIN_NAME is a `chief`, which is the only role that can lower an
administrator's. No route gives that role. To add a chief, as you must if your data is older than the
role, start the server once with an ADMIN_PASSWORD and an ADMIN_NAME that no account has had. A name
that's in use is never promoted, so check that the new one can log in.

Back up the data before you upgrade. A new build opens older data, but an earlier build may refuse it
afterward.

## Routes
Bodies are JSON, amounts are whole numbers of the currency's smallest unit, and times are RFC 3339.
A field marked ? may be left out. Each role can do what the ones below it can, and they rise from member
through arbitrator and administrator to chief.

| Route | Who | Body |
|-|-|-|
| `POST /join`, `POST /login` | anyone | `name`, `password`. The reply has an `id` and a bearer `token` |
| `POST /logout` | any member | none. It ends just the session that sends it |
| `POST /password` | any member | `old_password`, `new_password`. It ends all of their sessions, and replies as a login does. A wrong old one gets 403 |
| `PUT /members/:id/role` | administrator, or a chief to change an administrator's | `role`: `member`, `arbitrator` or `admin` |
| `GET /policies/:complaint` | any member | |
| `PUT /policies/:complaint` | administrator | `merchant` and `customer`, each a list of `name` and `kinds`, and `days_to_respond`? (30) |
| `POST /orders` | administrator | `reference`, `customer`, `merchant`, `amount`, `currency`, `placed_at`, `billing_address`, `shipping_address`? |
| `PUT /orders/:id/addresses` | administrator | `billing_address`, `shipping_address`?. It replaces both, and replies with the order |
| `POST /orders/:id/refunds` | administrator | `reference`, `amount`, `dispute`?, `additional`? (false) |
| `GET /orders`, `GET /orders/:id` | its parties, administrator | |
| `GET /orders/:id/originals` | its parties, administrator | It lists the orders that this one could name, newest first |
| `POST /orders/:id/disputes` | customer | `complaint`, `amount`, `statement`, and `original` just for `billed_twice` |
| `GET /disputes`, `GET /disputes/:id` | its parties, administrator | An arbitrator can also fetch one that was referred |
| `POST /disputes/:id/concessions` | merchant | `amount`. In arbitration, less than the whole open part gets 409 `whole_only` |
| `POST /disputes/:id/contest` | merchant | `statement`, `evidence`? |
| `POST /disputes/:id/rebuttal` | customer | `statement`, `evidence`? |
| `POST /disputes/:id/withdrawal` | customer | none, or `{}`. Any other gets 400, since it gives up the whole open part |
| `GET /docket` | arbitrator | It lists the disputes in arbitration, oldest first |
| `POST /disputes/:id/ruling` | arbitrator | `won`, `lost`, `reason`, `customer_notes`?, `merchant_notes`? |
| `GET /healthz` | anyone | |

A complaint is `not_received`, `billed_twice` or `unauthorized`. A list takes `?limit=`, and `?from=`
with the last page's `next`. A write to an order, a dispute or a policy gets 400 if it has any query
parameter. A refusal has an `error` code and a `message`. To retry a write safely, send an
`idempotency-key` header. A write to a dispute is answered with its case file, except that a concession
which leaves money open gets only the summary that a list shows.

## Evidence
A piece has a `kind`, the time `at` which it happened, a `description` and an `address`?. Both sides
see it with its `flaws`: `too_early`, `too_late`, `dated_in_future`, `address_missing` or
`wrong_address`. It's sound if it has none. An arbitrator sees flawed evidence too, and may weigh it.

| Kind | Dated | Address |
|-|-|-|
| `shipment`, `delivery_confirmation`, `signed_receipt`, `carrier_statement` | at or after the order | shipping |
| `card_statement` | at or after the order, and the original if there is one | billing |
| `usage_log`, `correspondence` | at or after the order | either, or none |
| `address_verification` | within 24 hours of the order | billing |
| `cardholder_authentication`, `invoice` | within 24 hours of the order | either, or none |
| `prior_purchase` | before the order | billing |
| `separate_order`, `lost_card_report`, `police_report` | any time | either, or none |

Two addresses match whatever their case, spacing, commas and periods, and also in these ways:
- In a street, these are the same word: Street and St, Avenue and Ave, Road and Rd, Drive and Dr,
  Boulevard and Blvd, Lane and Ln, Court and Ct, Apartment and Apt, Suite and Ste, North and N, South
  and S, East and E, West and W. "P.O.", "P O" and "PO" are the same too.
- In the US, a postal code of nine digits is compared by its first five.

Nothing else is guessed, and accents count.

## Refunds
A refund may name one of its order's disputes. Any other id gets 400.

| It names | It comes out of | It gets 409 if it's more than |
|-|-|-|
| no dispute | what was never disputed, and then lost money | the order's `refundable` |
| a dispute that hasn't closed | its open part, and counts as conceded | the open part |
| a closed dispute | its lost money, and the dispute doesn't change | `refundable`, or the lost money that no refund naming it has paid back |

A refund that leaves nothing open closes its dispute, with the basis `refunded`. A dispute's
`refunded` is how much of `conceded` was paid this way. **Don't pay that again:** it's included in
`conceded`, and in the ruling's amount for the customer. A refund that names a dispute never lowers
the order's `disputable`.

**Paying conceded or won money isn't recorded as a refund.** The service can't tell such a payment from a
further refund. So if a dispute's `conceded` and `won` together are more than its `refunded`, a refund that
names it gets 409 `already_owed`, unless it has `"additional": true`. Every other refusal comes first, and
where `additional` isn't needed, it makes no difference. A refund that names no dispute gets no such check.

## Billed twice
A `billed_twice` dispute is about the duplicate charge, and its `original` is the id of the order whose
charge should stand. Either may be the earlier.

| It's refused if | With |
|-|-|
| `original` is missing, or is sent with another complaint | 400 |
| that isn't another order with the same customer, merchant and currency | 400 `wrong_original`, whether or not it exists |
| the disputed order has ever been named as an original | 409 `is_original` |
| the original has ever had a `billed_twice` dispute | 409 `is_duplicate` |

Several duplicates may name one original. Its amounts don't change, and it can still be refunded, or
disputed under another complaint.

The two orders are compared as the dispute opens, and its `doubts` lists those that apply, in this order:
- `different_amount`: their amounts differ.
- `far_apart`: they were placed more than 72 hours apart.
- `different_address`: their shipping addresses don't match, or only one has one.
- `original_refunded`: the original has any refund. A later refund adds this too, until the case closes.
- `original_disputed`: the original has ever had a dispute, however that ended. A later dispute adds
  this too, until the case closes.

A dispute of the original itself, under any complaint, has the doubt `named_as_original` if that order has
ever been named as one, however that case ended. Being named later adds it too, until the case closes.

With any doubt, a case that the customer would have won on the evidence goes to arbitration. The
merchant can still win on the evidence, and a silent merchant still loses.

A summary shows `original`. A case file also shows `original_purchase` and `doubts`, which is where an
arbitrator reads them. Without an original the first two are null, as in a `billed_twice`
dispute from before originals were named. `GET /orders/:id/originals` gives the `id`, `purchase` and
`doubts` of each order that could be named now, however much is left to dispute.

## Correcting an address
An administrator who isn't a party can replace an order's two addresses. Leaving out `shipping_address`
means that there's none. The order's `corrections` lists, oldest first, the time `at` of each one and the
`billing_address` and `shipping_address`? that it replaced. Sending the addresses that the order has,
letter for letter, gets 200 and adds none. Any other gets 409 `too_many` once there are 20.

Later disputes, and the list of originals, use the corrected addresses. A case that's already open keeps
its `purchase`, its evidence's flaws and its doubts. But **while its order's addresses, or its original's,
differ letter for letter from those that it opened with, neither side wins on the evidence.** It goes to
arbitration instead, after a rebuttal or when the customer's turn runs out. A silent merchant still loses.

The case file shows the present `billing_address` and `shipping_address`? as `corrected_addresses`, and the
original's as `original_corrected_addresses`. Each is null if there's no difference, and both are fixed
once the case closes. They're null in a case that closed before they were kept.

## Limits
**A merchant can lose more than they should.**
- A silent merchant loses both a duplicate and its original, with no arbitrator, since a doubt stops only
  a win on the evidence.
- A duplicate's order has no doubt under its other complaints. So a customer who has won the original as
  `not_received` can win the other charge that way too, even if they once disputed part of it as a duplicate.
  An older `billed_twice` dispute that named no original has no doubt either.
- A refund that doesn't name an open dispute leaves that dispute to be won, so the customer can get both.
- A refund can't be recorded once the customer has won that money.
- A refund that names no dispute isn't checked against what's owed. If it really paid conceded or won
  money, it still uses up the order's other money, and can't be taken back.

**The service sees only what a case is given.**
- Nothing checks that evidence is genuine. A party can make up a piece that fits the order, and win
  without an arbitrator if the other side can't answer it.
- Each dispute of an order is judged on its own evidence. Neither the evidence nor an arbitrator's finding
  in one of them reaches the next.
- With no shipping address, no shipping evidence is sound, so a policy needs another combination for each
  side.
- "E St" is taken to be "East St", and "Apt N" to be "Apt North". In a town that has both, a delivery to
  one counts for the other if the rest of the address agrees.
- Deadlines run on through a full disk, a wrong clock or a time when the server is down. A ruling that
  comes of that is final too.

**Accounts and administrators are trusted.**
- An administrator or a chief may be a party. They can't record, correct or rule on a purchase of their
  own, but they could win their case by changing the policy as they file, or by making a second account
  an arbitrator.
- Nobody can reset a stolen or forgotten password, and nobody lowers a chief, even one whose account was
  stolen.
- No route lists members, so a chief needs an administrator's id to lower them. That doesn't lower those
  whom they appointed, who are named only in the log.
- A reply's timing isn't hidden. A stranger who has a long case's id can tell that it exists, since its 404
  takes a little longer. So may the 400 for naming a stranger's order as an original.

## What's proved, and what's tested
The three rules of SPEC.md are proved of every route and job, including any that's added later:

1. **A dispute's conceded, won, lost and open parts always sum to the disputed amount.**
2. **Money that was refunded, or already disputed, can't be disputed again.**
3. **Evidence that contradicts the order never counts toward an automatic ruling.** A ruling on the
   evidence counts just the pieces that fit their row of the table under "Evidence", and that aren't
   dated after they were submitted. How two addresses' case, spacing and punctuation are made alike is
   only tested.

`stet prove` checks the proofs, and `stet test --scripts` runs the tests. The proofs take the store and
sign-in libraries on trust. Wherever they speak of a case's evidence or doubts, the addresses are those
that the case opened with.

### Also proved of every route and job
These are about each change, so they don't vouch for what was saved before a rule was added. Most are in
src/rules/, which has a file for each topic, and are checked on every write too.

**Roles and orders.** Only an administrator sets a policy, and only one who isn't a party records an order
or a refund. No order or refund is removed, and nothing in them changes but an order's addresses. The dates
that are given for an order and its evidence are in the years 0 to 9999, in UTC.

**Money.** An order's refunds and its conceded, won and open money never come to more than its amount,
where money that's both refunded and conceded counts once. A refund can name only a dispute of its own
order. If that's still open, all of the refund moves from its open part to `conceded` and `refunded`, and
nothing else adds to `refunded`. If it has closed, the refunds that name it come to no more than its
`refunded` and `lost` together.

**Disputes.** Only an order's customer disputes it. A dispute starts all open, with copies of its order's
facts and of its complaint's policy, and those never change. No dispute is removed, and a closed one doesn't
change at all.

**Duplicates.** Just a `billed_twice` dispute names an original, and every new one does. That's another
order with the same customer, merchant and currency, and the dispute keeps it. No order is both an original
and a duplicate. A filing and each later step save exactly the doubts that apply by then, and a case that
has one is never won on the evidence. A customer never wins both a duplicate and its original on the
evidence, though "Limits" has other ways to get both charges back.

**Addresses.** Only an administrator who isn't a party corrects an order, and its corrections list just the
addresses that it has had. No case is won or lost on the evidence while its order, or its original, has
other addresses than it opened with. Two addresses match just when their countries are the same, and so
are their streets, cities and postal codes once they're normalized and shortened as "Evidence" says.

**Turns.** Only the merchant concedes or contests, only the customer rebuts or withdraws, and only an
arbitrator who isn't a party makes an award. A filing, a submission and a ruling are each dated when they're
saved. A turn lasts as long as the policy says, and nothing is submitted at or after its deadline. The
merchant goes first, and nothing is referred or ruled on the evidence until the customer has answered or run
out of time.

**Rulings.** A case is ruled on the evidence or referred just as step 4 at the top says. Money moves only
as it was conceded, refunded or ruled, and a concession is never taken back. In arbitration, neither party
can change the open part but by giving up all of it. A ruling lists exactly the kinds of evidence that each
side's combinations lacked, which is none if one was complete. A side that loses money by an award gets a
list that isn't empty, or a note.

### Proved of the functions that the routes call
That a route calls the right one, with the real caller and the values that were sent, is only tested.

**Privacy.** Its parties and administrators can fetch an order or a dispute, and arbitrators can fetch a
dispute that was referred. Anyone else gets the same answer as if it didn't exist, and finds it in no list.
The check of a named original doesn't give a stranger's order away either. But a dispute that someone can't
fetch may add the doubt `named_as_original` to one that they can.

**What's accepted.** A filing, a refund and a correction are accepted in these cases, and in no others:
- A filing is accepted from the customer if that much is left, the order has fewer than 100 disputes, and
  the table under "Billed twice" allows it. Finding the earlier disputes that count is only tested.
- A refund is accepted from an administrator who isn't a party if it fits the table under "Refunds", it's
  `additional` if it has to be, its reference is new, and the order has fewer than 100. One that names a
  dispute doesn't lower `disputable`, and leaves the stage and the deadline alone unless it closes the case.
- A correction is accepted from such an administrator if the order has fewer than 20, or already has those
  addresses. It moves no money, and changes no other order.

A dispute accepts a submission in its turn, a withdrawal, and a concession of open money, which in
arbitration has to be all of it. There it also accepts any award that divides the open part and has a note
for each side. That the right party or arbitrator is never turned away is only tested.

**What's saved.** An order, a correction, a refund or an award is saved as it was given. After any other
step, the case that's returned is the one that was saved. When a turn runs out, a silent merchant loses the
open part, and a silent customer's case is judged as it would be after a rebuttal.

**What's shown.** An order is shown with its addresses and all of its corrections, and each original that
it lists is one that it could name. A dispute is shown as it was saved, but an open one also has its later
doubts and corrected addresses. Each part of the money is shown under its own name. Every piece of evidence
is shown, with no flaws just if it's sound. There's a ruling just when no money is open, and it gives each
side its own amount, list and notes.

### Only tested
- Normalizing an address follows NOTES.md, and is compared with a slow model. A street with another number
  or word, or another five-digit ZIP code, never matches.
- An unsound piece of evidence is given the right flaws, for all 14 kinds and at each boundary.
- An order's `refunded`, `refundable` and `disputable` agree with a ledger of where the money is.
- An order is recorded once, between two members, and isn't dated in the future.
- The lists of orders, disputes and originals, and the docket, are complete and in order. Each original
  comes with the doubts that it would raise.
- No cursor, count or refused write tells an outsider about a case.
- A write to an order, a dispute or a policy refuses any query parameter or unknown field.
- Only the right people change a role, and someone who's been dismissed can't read any more.
- A new password takes the old one and ends every session, and logging out ends one.
- A reply's other fields and its JSON are right, also from data that an earlier build saved.
- A write that leaves a case at its stage, and so can be sent again and again, stores little.
- The job that ends a turn runs on time, and races, crashes and retries lose nothing and repeat nothing.

### Checked as it runs
The sizes and formats in a request are checked as it's read. Every write is checked to promote nobody to
chief. A refund that names a dispute checks that the dispute has its order's parties, and is counted in
its order's totals.

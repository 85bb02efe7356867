# Card Dispute Casework

An HTTP service with which a payment processor referees disputed card purchases. It keeps the books
of each dispute, and moves no money itself.

1. An administrator records an order and its refunds, and defines a policy for each complaint: the
   combinations of evidence that make the merchant's case, and those that make the customer's.
2. The customer disputes some or all of what's left of the order.
3. The merchant concedes any part, and contests the rest with evidence. Then the customer rebuts.
4. The service checks each piece's date and address against the order. If only one side has a whole
   combination of sound evidence, it wins the open part, unless it's the customer and there's a
   doubt, or an address has since been corrected. Otherwise an arbitrator divides it.
5. Each side gets the ruling, and a list of what its case lacked.

Each turn has a deadline. A silent merchant loses, and a silent customer is judged as if their
rebuttal were empty. NOTES.md has the finer rules.

## Run it

    stet build
    ADMIN_NAME=boss ADMIN_PASSWORD='a long password' tmp/main

It listens on 127.0.0.1:8080 and keeps its data in data/. Set HOST, PORT or DATA to change those.

The account that's created from ADMIN_NAME is a `chief`, who can do what an administrator can, and can
also lower an administrator's role. No route gives that role, or changes a chief's.

**A service with older data has no chief,** since its first account stays an administrator. To get
one, start it once with an ADMIN_NAME that no account has had, and an ADMIN_PASSWORD. A name that's in
use is never promoted, so check that the new one can log in.

**Administrators are trusted,** and so is a chief. They may be parties. They can't record, correct or
rule on a purchase of their own, but nothing stops one from winning their own case by changing the
policy as they file, or by making a second account an arbitrator.

**It has four known limits:**
- A refund that names no dispute isn't checked against what's owed. If it really paid conceded or won
  money, it still uses up the order's other money, and can't be taken back.
- "E St" is taken to be "East St". In a town that has both, a delivery to one counts for the other if
  the number and the postal code agree too.
- Nobody lowers a chief, even one whose account was stolen.
- No route lists members. A chief needs an administrator's id to lower them, and only the log shows
  whom they appointed.

In another shell, this takes one case to its ruling:

```sh
api=http://127.0.0.1:8080
field() { python3 -c 'import json, sys; print(json.dumps(json.load(sys.stdin)[sys.argv[1]]).strip("\""))' "$1"; }
enter() { curl -s "$api/$1" --json '{"name": "'"$2"'", "password": "a long password"}'; }
call() { curl -s -X "$2" "$api$3" -H "Authorization: Bearer $(echo "$1" | field token)" --json "$4"; }
boss=$(enter login boss) ann=$(enter join ann) shop=$(enter join shop)
home='{"street": "1 Elm St", "city": "Springfield", "postal_code": "62701", "country": "US"}'
next_door='{"street": "3 Elm St", "city": "Springfield", "postal_code": "62701", "country": "US"}'

call "$boss" PUT /policies/not_received '{
  "merchant": [{"name": "tracked", "kinds": ["shipment", "delivery_confirmation"]}],
  "customer": [{"name": "lost in transit", "kinds": ["carrier_statement"]}]}' > /dev/null
order=$(call "$boss" POST /orders '{"reference": "txn-1", "amount": 10000, "currency": "USD",
  "customer": "'"$(echo "$ann" | field id)"'", "merchant": "'"$(echo "$shop" | field id)"'",
  "placed_at": "2026-12-01T09:00:00Z",
  "billing_address": '"$home"', "shipping_address": '"$home"'}' | field id)

case=/disputes/$(call "$ann" POST "/orders/$order/disputes" \
  '{"complaint": "not_received", "amount": 10000, "statement": "It never came."}' | field id)
call "$shop" POST "$case/concessions" '{"amount": 1500}' | field open
call "$shop" POST "$case/contest" '{"statement": "It was delivered.", "evidence": [
  {"kind": "delivery_confirmation", "at": "2026-12-04T15:00:00Z", "address": '"$next_door"',
   "description": "Left on the porch"}]}' | field stage
call "$ann" POST "$case/rebuttal" '{"statement": "Not to me.", "evidence": [
  {"kind": "carrier_statement", "at": "2026-12-09T10:00:00Z", "address": '"$home"',
   "description": "The carrier admits that it misdelivered the parcel"}]}' | field ruling
```

The customer gets all 10000. The merchant is told that "tracked" was `missing` a shipment, and that
its delivery confirmation was `flawed`.

## Routes
Bodies are JSON, amounts are whole numbers of the currency's smallest unit, and times are RFC 3339.
A field marked ? may be left out.

| Route | Who | Body |
|-|-|-|
| `POST /join`, `POST /login` | anyone | `name`, `password`. The reply has an `id` and a bearer `token` |
| `POST /logout` | any member | |
| `POST /password` | any member | `old_password`, `new_password`. It ends all of their sessions, and replies as a login does. A wrong old one gets 403 |
| `PUT /members/:id/role` | administrator, or a chief to change an administrator's | `role`: `member`, `arbitrator` or `admin` |
| `GET /policies/:complaint` | any member | |
| `PUT /policies/:complaint` | administrator | `merchant` and `customer`, each a list of `name` and `kinds`, and `days_to_respond`? (30) |
| `POST /orders` | administrator | `reference`, `customer`, `merchant`, `amount`, `currency`, `placed_at`, `billing_address`, `shipping_address`? |
| `PUT /orders/:id/addresses` | administrator | `billing_address`, `shipping_address`?. It replaces both, and replies with the order |
| `POST /orders/:id/refunds` | administrator | `reference`, `amount`, `dispute`?, `additional`? (false) |
| `GET /orders`, `GET /orders/:id` | its parties, administrator | |
| `GET /orders/:id/originals` | its parties, administrator | It lists the orders that this one could name, newest first |
| `POST /orders/:id/disputes` | customer | `complaint`, `amount`, `statement`, and `original` just for `billed_twice` |
| `GET /disputes`, `GET /disputes/:id` | its parties, administrator | An arbitrator can also fetch one that was referred |
| `POST /disputes/:id/concessions` | merchant | `amount`. In arbitration, less than the whole open part gets 409 `whole_only` |
| `POST /disputes/:id/contest` | merchant | `statement`, `evidence`? |
| `POST /disputes/:id/rebuttal` | customer | `statement`, `evidence`? |
| `POST /disputes/:id/withdrawal` | customer | none, or `{}`. Any other gets 400, since it gives up the whole open part |
| `GET /docket` | arbitrator | It lists the disputes in arbitration, oldest first |
| `POST /disputes/:id/ruling` | arbitrator | `won`, `lost`, `reason`, `customer_notes`?, `merchant_notes`? |
| `GET /healthz` | anyone | |

A complaint is `not_received`, `billed_twice` or `unauthorized`. A list takes `?limit=`, and `?from=`
with the last page's `next`. A write to an order, a dispute or a policy gets 400 if it has any query
parameter. A refusal has an `error` code and a `message`. To retry a write safely, send an
`idempotency-key` header. A write to a dispute is answered with its case file, except that a concession
which leaves money open gets only the summary that a list shows.

## Correcting an address
An administrator who isn't a party can replace an order's two addresses. Leaving out `shipping_address`
means that there's none. The order's `corrections` lists, oldest first, the time `at` of each one and the
`billing_address` and `shipping_address`? that it replaced. Sending the addresses that the order has,
letter for letter, gets 200 and adds none. Any other gets 409 `too_many` once there are 20.

Later disputes, and the list of originals, use the corrected addresses. A case that's already open keeps
its `purchase`, its evidence's flaws and its doubts. But **while its order's addresses, or its original's,
differ letter for letter from those that it opened with, neither side wins on the evidence.** It goes to
arbitration instead, after a rebuttal or when the customer's turn runs out. A silent merchant still loses.

The case file shows the present `billing_address` and `shipping_address`? as `corrected_addresses`, and the
original's as `original_corrected_addresses`. Each is null if there's no difference, and both are fixed
once the case closes. They're null in a case that closed before they were kept.

## Refunds
A refund may name one of its order's disputes. Any other id gets 400.

| It names | It comes out of | It gets 409 if it's more than |
|-|-|-|
| no dispute | what was never disputed, and then lost money | the order's `refundable` |
| a dispute that hasn't closed | its open part, and counts as conceded | the open part |
| a closed dispute | its lost money, and the dispute doesn't change | `refundable`, or the lost money that no refund naming it has paid back |

A refund that leaves nothing open closes its dispute, with the basis `refunded`. A dispute's
`refunded` is how much of `conceded` was paid this way. **Don't pay that again:** it's included in
`conceded`, and in the ruling's amount for the customer. A refund that names a dispute never lowers
the order's `disputable`.

**Paying conceded or won money isn't recorded as a refund.** The service can't tell such a payment from a
further refund. So if a dispute's `conceded` and `won` together are more than its `refunded`, a refund that
names it gets 409 `already_owed`, unless it has `"additional": true`. Every other refusal comes first, and
where `additional` isn't needed, it makes no difference. A refund that names no dispute gets no such check.

## Billed twice
A `billed_twice` dispute is about the duplicate charge, and its `original` is the id of the order whose
charge should stand. Either may be the earlier.

| It's refused if | With |
|-|-|
| `original` is missing, or is sent with another complaint | 400 |
| that isn't another order with the same customer, merchant and currency | 400 `wrong_original`, whether or not it exists |
| the disputed order has ever been named as an original | 409 `is_original` |
| the original has ever had a `billed_twice` dispute | 409 `is_duplicate` |

Several duplicates may name one original. Its amounts don't change, and it can still be refunded, or
disputed under another complaint.

The two orders are compared as the dispute opens, and its `doubts` lists those that apply, in this order:
- `different_amount`: their amounts differ.
- `far_apart`: they were placed more than 72 hours apart.
- `different_address`: their shipping addresses don't match, or only one has one.
- `original_refunded`: the original has any refund. A later refund adds this too, until the case closes.
- `original_disputed`: the original has ever had a dispute, however that ended. A later dispute adds
  this too, until the case closes.

A dispute of the original itself, under any complaint, has the doubt `named_as_original` if that order has
ever been named as one, however that case ended. Being named later adds it too, until the case closes.

With any doubt, a case that the customer would have won on the evidence goes to arbitration. The
merchant can still win on the evidence, and a silent merchant still loses.

A summary shows `original`. A case file also shows `original_purchase` and `doubts`, which is where an
arbitrator reads them. Without an original the first two are null, as in a `billed_twice`
dispute from before originals were named. `GET /orders/:id/originals` gives the `id`, `purchase` and
`doubts` of each order that could be named now, however much is left to dispute.

## Evidence
A piece has a `kind`, the time `at` which it happened, a `description` and an `address`?. Both sides
see it with its `flaws`: `too_early`, `too_late`, `dated_in_future`, `address_missing` or
`wrong_address`. It's sound if it has none. An arbitrator sees flawed evidence too, and may weigh it.

| Kind | Dated | Address |
|-|-|-|
| `shipment`, `delivery_confirmation`, `signed_receipt`, `carrier_statement` | at or after the order | shipping |
| `card_statement` | at or after the order, and the original if there is one | billing |
| `usage_log`, `correspondence` | at or after the order | either, or none |
| `address_verification` | within 24 hours of the order | billing |
| `cardholder_authentication`, `invoice` | within 24 hours of the order | either, or none |
| `prior_purchase` | before the order | billing |
| `separate_order`, `lost_card_report`, `police_report` | any time | either, or none |

Two addresses match whatever their case, spacing, commas and periods, and also in these ways:
- In a street, these are the same word: Street and St, Avenue and Ave, Road and Rd, Drive and Dr,
  Boulevard and Blvd, Lane and Ln, Court and Ct, Apartment and Apt, Suite and Ste, North and N, South
  and S, East and E, West and W. "P.O.", "P O" and "PO" are the same too.
- In the US, a postal code of nine digits is compared by its first five.

Nothing else is guessed, and accents count.

## What's proved, and what's tested
The proofs take the store and sign-in libraries on trust. Wherever they speak of a case's evidence or
doubts, the addresses are those that the case opened with, even if an order has since been corrected.

**Proved of every route and job,** including any that's added later:
- A dispute's conceded, won, lost and open parts always sum to the disputed amount.
- Money that was refunded or already disputed can't be disputed again.
- An order's refunds and its conceded, won and open money never come to more than its amount. Money
  that's both refunded and conceded counts once.
- A refund can name only a dispute of its own order. If that dispute is still open, all of the refund
  moves from its open part to `conceded` and `refunded`. Nothing else adds to `refunded`. If it has
  closed, the refunds that name it come to no more than its `refunded` and `lost` together.
- A refund is never changed or removed.
- Only an administrator who isn't a party changes an order's addresses, and its other facts never change.
- Each change of address adds the ones that it replaced, and its time, to the order's corrections.
  Nothing else adds one, and none is changed or removed.
- A dispute starts all open, with its order's facts and the policy then in force for its complaint.
  Its copies of those never change.
- No order or dispute is removed, and a closed dispute doesn't change at all.
- Every new `billed_twice` dispute has an original, and no other dispute has one. The original is
  another order with the same customer, merchant and currency. The dispute starts with that order's
  facts, and with exactly the doubts that apply.
- No order is both an original and a duplicate, even one that was disputed before originals were named.
- A dispute keeps its original, and never loses a doubt. If the original is refunded or disputed, the
  case's next step saves `original_refunded` or `original_disputed`. A filing or a step saves
  `named_as_original` just if its order has been named by then. No other doubt is added later.
- A case is never won on the evidence if it has a doubt, or if its original has been refunded or
  disputed by then.
- A customer never wins both a `billed_twice` dispute and a dispute of its original on the evidence,
  whichever ends first. **They can still get both charges back without an arbitrator:** if the merchant
  is silent, if they dispute neither as `billed_twice`, or in an older dispute that named no original.
- No case is won or lost on the evidence while its order, or its original, has other addresses than it
  opened with. Each step in a case saves just the addresses that differ then.
- A filing, a submission and a ruling are each dated when they're saved. A turn's deadline is what
  the policy says, and nothing is submitted at or after it. The merchant's turn comes first, and
  nothing is referred or ruled on the evidence until the customer has answered or run out of time.
- A ruling on the evidence gives the open part to the one side whose saved, sound evidence completes
  a combination. A case is referred only if both sides' evidence does, or neither's, or only the
  customer's and there's a doubt, or if it has corrected addresses.
- Evidence is sound just when it fits its row of the table above, and isn't dated after it was
  submitted. Two addresses match just when they have the same country, and the same street, city and
  postal code once those are normalized, and shortened as listed above. What normalizing does to a
  text's case, spacing and punctuation is only tested.
- The dates that are given for an order and its evidence are in the years 0 to 9999, in UTC.
- Money moves only as it was conceded, refunded or ruled, and a concession is never taken back.
- Once a case is in arbitration, neither party can change its open part but by giving up all of it.
- A ruling lists, for each side, exactly the kinds of evidence that its combinations lacked. The list
  is empty if one was complete, or if the policy had none. A side that loses money by an award gets a
  list that isn't empty, or a note.
- Only the customer opens, rebuts or withdraws a dispute, only the merchant concedes or contests it,
  and only an arbitrator who isn't a party makes an award. Only an administrator sets a policy, and
  only one who isn't a party records an order or a refund.

These rules are about each change, so they don't vouch for what was saved before a rule was added.
Those that are in `State.rules`, in src/state.stet, are also checked on every write.

**Proved of the functions that the routes call.** That a route calls the right one, with the real
caller and the values that were sent, is only tested.
- Only its parties and administrators can fetch an order or a dispute, or find it in a list.
  Arbitrators can also fetch a dispute that was referred, and their docket has none that they can't
  fetch. Anyone else who fetches one gets the same answer as if it didn't exist. But a dispute that they
  can't fetch may add a doubt to one that they can.
- Whoever may fetch an order or a dispute gets it.
- A customer can dispute all that's left of their order, unless it has 100 disputes or the table under
  "Billed twice" refuses the original. Finding the earlier disputes that count toward those refusals is
  only tested.
- A dispute that's fetched is the saved one. If it's open, it also has the later doubts that apply, and
  the present addresses of its order and its original, just if they differ. Its case file shows those,
  its original's id and facts, and its doubts.
- A correction is accepted just if an administrator who isn't a party sends it, and the order has fewer
  than 20 corrections or already has those addresses. They're saved as they were given. No money moves,
  and no other order changes.
- An order is shown with its addresses and all of its corrections.
- An order's originals are listed just for those who may fetch it, and each is one that it could name
  and that they may fetch. The check of a named original gives the same answer whether or not a
  stranger's order exists.
- A refund is accepted just if an administrator who isn't a party sends it, it fits the table under
  "Refunds", it's `additional` if it has to be, its reference is new, and the order has fewer than 100.
  One that names a dispute doesn't lower `disputable`. It leaves the stage and the deadline as they were,
  unless it closes the dispute with the basis `refunded`.
- A dispute accepts a submission in its turn, a withdrawal, and a concession of open money, which in
  arbitration has to be all of it. There it also accepts an award that divides the open part and has a
  note for each side. That the right party or arbitrator is never turned away from those steps is only
  tested.
- An order, a refund or an award that's accepted is saved as it was given. After any other step in a
  dispute, the case that's returned is the one that was saved.
- When a turn runs out, a silent merchant loses the open part. If the customer was silent, the case is
  ruled on the evidence or referred, as it would be after a rebuttal.
- A case file has a ruling just when no money is open. That gives each side its own amount, its
  own list and its own notes. Every piece of evidence is shown, and has no flaws just if it's sound.
- A summary shows each of the four parts, and `refunded`, under its own name.

**Only tested:**
- That normalizing an address follows NOTES.md. It's compared with a slow model, on near misses,
  and each small letter is tried against its capital.
- That a street with another number or word, or another five-digit ZIP code, never matches.
- That an order's `refunded`, `refundable` and `disputable` are shown truly. They're compared with a
  ledger of where the money is, over generated requests.
- That a withdrawal refuses a body, and that no refund or step in a dispute ignores a field.
- That every write to an order, a dispute or a policy refuses a query parameter, and then changes nothing.
- Which flaws an unsound piece is given, for all 14 kinds and at each boundary.
- That a list is complete and in order, and that no cursor, count or refused write tells an outsider
  about a case.
- That every order that could be named is among the originals, with the doubts that it would raise.
- Who may change a role, and that a dismissed arbitrator or administrator can't read any more.
- That a new password takes the old one, and ends every session.
- That an order is recorded once, between two members, and isn't dated in the future.
- That a reply's other fields and its JSON are right.
- That a write which leaves a case at its stage, and so can be sent again and again, stores little.
- That the job which ends a turn runs on time, and that races, crashes and retries lose nothing and
  repeat nothing.

**Checked at run time:** the sizes and formats in a request, as it's read. That no write promotes
anyone to chief. And, as a refund names a dispute, that its order's totals include that dispute.

**Not checked at all:** whether a piece of evidence is genuine. The service takes its kind, date and
address as the party gave them. Nor is a reply's timing hidden: a stranger who has a long case's id
can tell that it exists, since its 404 takes a little longer. So may the 400 for naming a stranger's
order as an original.

# Reviews

## 2027-01-07, of commit 1466f08
**No bug found.** There are some gaps for the owner to decide, below.

### What was tried
Against the built server, unless it says otherwise:
- About 22,000 random filings, refunds, corrections, concessions, submissions, withdrawals and awards.
  Each outcome, amount and doubt agreed with a separate model.
- Each route for an order or a case as a stranger, each party, an arbitrator and an administrator.
  A lowered role, a changed password, and a repeat under someone else's key.
- Two callers at once: orders that name each other, a refund against a filing, 25 corrections, and one
  key sent six times. Five kills during 1,855 concessions, with retries, lost none and repeated none.
- Odd bodies, amounts and cursors, times at the microsecond and at both ends of the calendar, and 30
  pairs of addresses that nearly match.
- The largest case, in awkward Unicode, whose slowest step took 85 ms. 3,000 concessions of a cent on
  it left 3 MB on disk. A list of 10,000 originals came whole and in order.
- Data from the build at 21465a5, whose open cases carried on. The example in README.md.
- In a scene, 90 doubted duplicates whose turns ran out while the server was down.
- A data file cut in half. The server starts with the older half, and logs only that it removed a torn
  line. That's the store's way of starting, so only a backup guards against it.

### Gaps for the owner to decide
Each was seen, and follows from what README.md or NOTES.md says. The worst are first, and every order
is for 100.

1. **A correction doesn't reach an open case, so the ticket's own story isn't mended.** An order ships
   to "1 Elk St", is disputed as `not_received`, and is then corrected to "1 Elm St". The merchant sends
   deliveries to both. Elm is `wrong_address`, Elk is sound, and the customer, whose carrier statement
   says Elm, loses 100 on the `evidence`. In another such case a true delivery to Elm lost to a carrier
   statement for Elk. Likewise a duplicate was won with no doubts after its original was corrected to
   another street. The ticket says that evidence is checked against the corrected addresses "from then
   on", and rule 4 says the opposite. Should such a case at least go to an arbitrator?
2. **A customer can still get both charges back with no arbitrator.** B names A, and is won on a card
   statement. A is then disputed as `not_received`, and won on a carrier statement. That's 200 back, and
   A's case shows no doubt. A silent merchant also loses a duplicate that has `original_disputed`.
3. **Recording the payment of a concession concedes it again.** The merchant concedes 30 of a dispute
   of 100, and pays it. A refund of 30 that names no dispute gets 409. One that names the dispute gets
   201, and leaves `conceded` 60 and `open` 40, for good. Conceded money must never be recorded as a
   refund, but nothing warns the administrator who does.
4. **A refund that doesn't name its dispute leaves the same complaint to be won.** The customer disputes
   40, and is refunded 40 with no `dispute`. They then win 40 too. A refund can't be mended afterward.
5. **Made-up evidence wins.** A merchant beat a duplicate with an `invoice` and a `separate_order` dated
   1990, which named no order and no address. The customer had sent no evidence.
6. **A lowered administrator can come back.** They appoint a second account first, and that one makes
   them an administrator again. No route shows the chief that it exists. An administrator who's the
   customer also won 100 by changing the policy as they filed, and then changing it back.
7. **A delivery to "1 East St" counts for "1 E St",** as the owner has already accepted.

A stranger's 404 for a long case took 0.18 ms, and for an unknown id 0.17 ms. That's unlikely to hurt.

## 2027-01-07, second review, of commit b8ad7f5
**No bug found.** This looked where the review above didn't, and adds seven gaps to its list.

### What was tried
Against the built server, unless it says otherwise:
- Data from the builds at 992121c and 871abf0, each killed with 20 duplicates at every stage, whose
  originals were refunded, disputed, both or neither. Each open case was then corrected and carried on,
  with the right doubts. Both older builds refuse the data after that, and say why.
- The data folder through a link, opened twice, and replaced while in use. A journal with a flipped bit,
  removed, replaced while in use, and unable to grow. It refused to start or to write where it had to,
  and lost no write that it had accepted.
- 300 races among two awards, a concession, a withdrawal and a refund of one case. Logins that race a
  password change, and an administrator who's lowered while their request's body is still arriving.
- Repeats under one key of a join, a login, a password change and a role change, and of a concession
  after an upgrade or a lowered role. Logging in while someone guesses at that name, which took 3 s.
- Some 4,900 letters against their other cases and their decomposed forms, which all matched. Misspelled
  and repeated fields, other content types, and odd policies, roles and dates.
- Pages of 200 of the largest orders and cases, each under 0.1 s. A docket of 6,257 with tied times, and
  one that was ruled on while it was paged. Both came whole, with nothing twice.
- In scenes, a full disk, a clock that jumps a year and comes back, and steps that arrive after a
  deadline but before the job that ends the turn.

### Gaps for the owner to decide
Each was seen, and none goes against README.md or NOTES.md. The worst are first, and an order is for
100 unless it says otherwise.

8. **A merchant can put off a ruling for a cent at a time.** With 500,000 in arbitration, the merchant
   conceded 1 each second. An arbitrator who took two seconds between fetching the case and sending the
   award got 409 `wrong_total` ten times out of ten. That cost the merchant 20. Concessions have no
   limit, and arbitration has no deadline, so only a faster arbitrator ends it.
9. **A stolen or forgotten password can't be recovered.** A thief logged in as a merchant, changed the
   password, and conceded all of a case. The merchant's token and password then got 401. No route lets
   even a chief reset or disable a member, move their orders or answer for them. README.md gives such a
   limit only for a chief's account.
10. **A refund that's recorded after the ruling is paid twice.** The merchant refunds 30, and the
    customer wins 100 before an administrator records it. The refund then gets 409 `not_refundable`,
    whether or not it names the dispute, and the case still shows `won` 100 and `refunded` 0.
11. **The service's own faults decide cases for good.** In a scene, the disk filled with a day of the
    merchant's turn left. Their sound contest got 507, while `/healthz` gave 200. Once there was room,
    they lost 100 as `unanswered`. In another, the clock was a year fast for five seconds, and a new case
    closed the same way, with a ruling dated 2028.
12. **An arbitrator's finding doesn't reach the rest of the order.** The customer disputes 1, and an
    arbitrator rules that their carrier statement is forged. They dispute the other 99 with the same
    statement. The merchant, who had already sent a sound delivery in the first case, contests without
    sending it again, and the customer wins 99 on the `evidence`.
13. **With no shipping address, a customer may have no way to answer.** The customer's one combination
    for `not_received` is `carrier_statement`, which is then flawed with an address or without one. A
    merchant's `usage_log` won 100 automatically, and the customer was told that they lacked a piece
    that could never have been sound. Nothing warns the administrator who sets such a policy.
14. **A write ignores its query string.** `POST /disputes/:id/withdrawal?amount=5` gets 200 and gives up
    all 100, though the same amount in a body gets 400. A refund sent with `?dispute=` names none, which
    leads to gap 4.

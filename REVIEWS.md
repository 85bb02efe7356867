# Reviews

## 2027-01-07, of commit 1466f08
**No bug found.** There are some gaps for the owner to decide, below.

### What was tried
Against the built server, unless it says otherwise:
- About 22,000 random filings, refunds, corrections, concessions, submissions, withdrawals and awards.
  Each outcome, amount and doubt agreed with a separate model.
- Each route for an order or a case as a stranger, each party, an arbitrator and an administrator.
  A lowered role, a changed password, and a repeat under someone else's key.
- Two callers at once: orders that name each other, a refund against a filing, 25 corrections, and one
  key sent six times. Five kills during 1,855 concessions, with retries, lost none and repeated none.
- Odd bodies, amounts and cursors, times at the microsecond and at both ends of the calendar, and 30
  pairs of addresses that nearly match.
- The largest case, in awkward Unicode, whose slowest step took 85 ms. 3,000 concessions of a cent on
  it left 3 MB on disk. A list of 10,000 originals came whole and in order.
- Data from the build at 21465a5, whose open cases carried on. The example in README.md.
- In a scene, 90 doubted duplicates whose turns ran out while the server was down.
- A data file cut in half. The server starts with the older half, and logs only that it removed a torn
  line. That's the store's way of starting, so only a backup guards against it.

### Gaps for the owner to decide
Each was seen, and follows from what README.md or NOTES.md says. The worst are first, and every order
is for 100.

1. **A correction doesn't reach an open case, so the ticket's own story isn't mended.** An order ships
   to "1 Elk St", is disputed as `not_received`, and is then corrected to "1 Elm St". The merchant sends
   deliveries to both. Elm is `wrong_address`, Elk is sound, and the customer, whose carrier statement
   says Elm, loses 100 on the `evidence`. In another such case a true delivery to Elm lost to a carrier
   statement for Elk. Likewise a duplicate was won with no doubts after its original was corrected to
   another street. The ticket says that evidence is checked against the corrected addresses "from then
   on", and rule 4 says the opposite. Should such a case at least go to an arbitrator?
2. **A customer can still get both charges back with no arbitrator.** B names A, and is won on a card
   statement. A is then disputed as `not_received`, and won on a carrier statement. That's 200 back, and
   A's case shows no doubt. A silent merchant also loses a duplicate that has `original_disputed`.
3. **Recording the payment of a concession concedes it again.** The merchant concedes 30 of a dispute
   of 100, and pays it. A refund of 30 that names no dispute gets 409. One that names the dispute gets
   201, and leaves `conceded` 60 and `open` 40, for good. Conceded money must never be recorded as a
   refund, but nothing warns the administrator who does.
4. **A refund that doesn't name its dispute leaves the same complaint to be won.** The customer disputes
   40, and is refunded 40 with no `dispute`. They then win 40 too. A refund can't be mended afterward.
5. **Made-up evidence wins.** A merchant beat a duplicate with an `invoice` and a `separate_order` dated
   1990, which named no order and no address. The customer had sent no evidence.
6. **A lowered administrator can come back.** They appoint a second account first, and that one makes
   them an administrator again. No route shows the chief that it exists. An administrator who's the
   customer also won 100 by changing the policy as they filed, and then changing it back.
7. **A delivery to "1 East St" counts for "1 E St",** as the owner has already accepted.

A stranger's 404 for a long case took 0.18 ms, and for an unknown id 0.17 ms. That's unlikely to hurt.

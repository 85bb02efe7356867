# Notes

## Open questions
SPEC.md is a short brief. These are the decisions that its owner should look at.

- **Whose "won" and "lost"?** The customer's. Conceded and won money goes back to the customer, and
  lost money stays with the merchant.
- **Who says what the order was?** The processor. Only its administrators record orders and refunds.
  A merchant who could write the order could make any evidence fit it, or block a dispute with a
  refund that was never paid.
- **When is a ruling automatic?** When exactly one side has a whole combination of sound evidence.
  So administrators define combinations for the customer's rebuttal too. If both sides have one, or
  neither has, an arbitrator rules.
- **What if a side never answers?** The brief has no deadlines, but silence would hold the money
  forever, so each turn has one. A silent merchant loses. A silent customer is judged as if their
  rebuttal were empty.
- **Can lost money be disputed again?** No, not even under another complaint. There's no appeal.

## Rules that must always hold
1. The conceded, won, lost and open parts of my dispute add up to the amount that I disputed.
2. Money that was refunded, or that has been disputed once, can't be disputed again. As a merchant,
   I never give back more than the purchase cost.
3. Evidence that contradicts the order never counts toward an automatic ruling.
4. My case is judged by the order and the combinations as they stood when it was opened, and a
   ruling is final.
5. When my case ends, I'm told the ruling and what my case lacked.
6. Only I can act for my side, nobody referees their own purchase, and strangers can't see my case.

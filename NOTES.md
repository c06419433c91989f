# Notes

## Rules that must always hold
1. No unit is ever made or lost. The stocks and what's in transit always add up to the same total.
2. A protected stock never goes negative.
3. The order in which recipes, legs and flows are declared never affects the result.
4. Editing a future input leaves all earlier periods unchanged, and after any edit the numbers are
   those of a model that was built again.
5. A plain flow is only held back when its stock has run out, and never while a less urgent flow or
   leg gets some of that stock. A recipe is only held back if it has a bottleneck.
6. A plain flow or a recipe is never held back while its protected sources all cover it. A stock
   covers it if there's enough for the rates of all its outflows that are as urgent or more, with an
   overdue recipe's rate rounded up.
7. Every period in which a flow or a recipe was held back is reported, and no other.
8. Every request of a plain flow or a recipe is that period's rate, rounded down or up. What it got,
   what it was held back by and what's still due add up to the total of its rates, rounded half up,
   so nothing that's put off is forgotten or asked for twice.
9. A recipe's legs always send the same whole number of batches.
10. A recipe never has more than two batches still due.
11. If its stock has a less urgent outflow, a plain flow that's held back either requested no more
    than its rate, or has a unit still due.
12. A shipment takes the time that applied when it was sent, so a shift that's 0 throughout gives
    the same results as no shift.

## Other rules
- Names are compared exactly, case included. A stock, a flow, a recipe, a curve and an input may
  share a name. Legs are flows, so no two recipes may have legs of one name.
- A flow may lead back to its own source, as equipment does that goes away for repair.
- A shortfall is dropped even if it includes a unit that had been put off. A model that wants back
  orders keeps them in a stock.
- A recipe's rate is counted in billionths before it's rounded up and checked against 2^63.
- A leg is held back whenever its recipe is, even if its own source is unprotected or has plenty.
- A shift has to be exactly whole, so the host rounds a computed cell such as 0.1 * 3 * 10.
- A shift's values are only judged when a run reaches them, so building or editing a model accepts
  any that are finite. If a period has a bad rate and a bad shift, the rate is reported.
- If shipments that arrive together add up to 2^63 or more, and their target could hold them, the
  run stops with that flow's `transit_overflow`.
- Formulas use plain doubles, so 0.1 + 0.2 doesn't equal 0.3, and 0 to the power of 0 is 1.
- Levels are exact to 64 bits, but a formula sees them as doubles, which round above 2^53.
- A curve is read from the nearer of the two points around x, so one of them may be as far off as
  1e99.
- An error in the branch that `choose` doesn't take is ignored, as with IF.
- An input has no blanks. NaN and infinity are refused, so the host decides what an empty cell is.

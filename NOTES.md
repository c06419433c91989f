# Notes

## Open questions
None.

## Rules that must always hold
1. No unit is ever made or lost. The stocks and what's in transit always add up to the same total.
2. A protected stock never goes negative.
3. The order in which I declare recipes, legs and flows never affects the result.
4. Editing a future input leaves all earlier periods unchanged.
5. After an edit, I get the same numbers as if I'd built the model again.
6. A plain flow is only held back when its stock has run out, and never while a less urgent flow or
   leg gets some of that stock.
7. I'm told of every period in which a flow or a recipe was held back, and of no other.
8. A plain flow is never held back while its stock covers its rate and those of the flows and legs
   that are as urgent or more. Here and in rule 11, an overdue recipe's rate is rounded up.
9. Every request of a plain flow or a recipe is that period's rate, rounded down or up, and a unit
   or a batch that's put off is never forgotten or asked for twice.
10. A recipe's legs always send the same whole number of batches.
11. A recipe is held back only if it has a bottleneck, and never while its protected sources all
    cover it.
12. A shipment takes the time that applied when it was sent.
13. A shift that's 0 throughout gives the same results as no shift.
14. What a plain flow or a recipe got, what it was held back by and what's still due add up to the
    total of its rates, rounded half up.
15. A recipe never has more than two batches still due.
16. If its stock has a less urgent outflow, a plain flow that's held back either requested no more
    than its rate, or has a unit still due.

## Other rules
- An odd unit goes to the flow that rounding has cost the most so far, of those whose exact share
  isn't whole. If that ties, it goes to the name that sorts first by its bytes, so renaming a flow
  can change who gets it.
- Names are compared exactly, case included. A stock, a flow, a recipe, a curve and an input may
  share a name. Legs are flows, so no two recipes may have legs of one name.
- A shortfall is reported and dropped, even if it includes a unit that had been put off. A model
  that wants back orders keeps them in a stock.
- A unit or a batch that's put off, or waits, is only asked for in a period in which its rate has a
  fraction, so it may still be due when the run ends.
- What's put off, and what's crowded, go by requests. A leg's request counts in full, even if
  another stock then holds its recipe back.
- A turn is never taken back. A batch that's put off stays so, even if a later turn leaves room.
- A recipe's rate is counted in billionths before it's rounded up and checked against 2^63.
- A leg is held back whenever its recipe is, even if its own source is unprotected or has plenty.
- A shift has to be exactly whole, so the host rounds a computed cell such as 0.1 * 3 * 10.
- A shift's values are only judged when a run reaches them, so building or editing a model accepts
  any that are finite. If a period has a bad rate and a bad shift, the rate is reported.
- What a flow has under way is limited by its declared delay, whatever its shift.
- If shipments that arrive together add up to 2^63 or more, and their target could hold them, the
  run stops with that flow's `transit_overflow`.
- Names are UTF-8, and the host sees to that.
- A model's size has no limit, so the host caps its memory with a heap.
- Formulas use plain doubles, so 0.1 + 0.2 doesn't equal 0.3, and 0 to the power of 0 is 1.
- Levels are exact to 64 bits, but a formula sees them as doubles, which round above 2^53.
- A curve is read from the nearer of the two points around x, so one of them may be as far off as
  1e99. If both are that far, x is lost in rounding.
- A flow may lead back to its own source, as equipment does that goes away for repair.
- An error in the branch that `choose` doesn't take is ignored, as with IF.
- An input has no blanks: NaN and infinity are refused, so the host decides what an empty cell means.

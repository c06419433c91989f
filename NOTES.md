# Notes

## Open questions
- **Should the excess that's ignored grow with the level?** It's a millionth of a unit at any level.
  Doubles are coarser than that for a very large one, so three thirds of 100,000,000,001 don't fit,
  and one is reported as a unit short.

## Rules that must always hold
1. No unit is ever made or lost. The stocks and what's in transit always add up to the same total.
2. A protected stock never goes negative.
3. The order in which I declared my flows never affects the result.
4. Editing a future input leaves all earlier periods unchanged.
5. After an edit, I get the same numbers as if I'd built the model again.
6. A flow is only held back when its stock has run out, and never while a less urgent flow gets
   some of that stock.
7. I'm told of every period in which a flow was held back, and of no other.
8. A flow is never held back while its stock covers its rate and those of the flows that are as
   urgent or more.
9. Every request is that period's rate, rounded down or up, and a unit that's put off is never
   forgotten or asked for twice.

## Other rules
- An odd unit goes to the flow that rounding has cost the most so far, of those whose exact share
  isn't whole. If that ties, it goes to the name that sorts first by its bytes, so renaming a flow
  can change who gets it.
- Names are compared exactly, case included. A stock, a flow, a curve and an input may share a name.
- A shortfall is reported and dropped, even if it includes a unit that had been put off. A model
  that wants back orders keeps them in a stock.
- A unit that's put off waits for a period in which the flow's rate has a fraction. No call shows
  what's still due, and it may still be due when the run ends.
- A delay is a fixed number of periods for each flow.
- Names are UTF-8, and the host sees to that.
- A model's size has no limit, so the host caps its memory with a heap.
- Formulas use plain doubles, so 0.1 + 0.2 doesn't equal 0.3, and 0 to the power of 0 is 1.
- Levels are exact to 64 bits, but a formula sees them as doubles, which round above 2^53.
- A curve is read from the nearer of the two points around x, so one of them may be as far off as
  1e99. If both are that far, x is lost in rounding.
- A flow may lead back to its own source, as equipment does that goes away for repair.
- An error in the branch that `choose` doesn't take is ignored, as with IF.
- An input has no blanks: NaN and infinity are refused, so the host decides what an empty cell means.

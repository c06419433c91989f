# Notes

## Open questions
SPEC.md is silent on these. Each says what the library does today.

- **May units leave a stock in the period in which they arrive?** No. Outflows share what the stock
  held when the period opened, so a loop of flows has one answer. An empty stock with 10 coming in
  and 10 asked for holds its outflow back for one period.
- **Is a shortfall asked for again?** No, it's reported and dropped. A model that wants back orders
  keeps them in a stock.
- **Does a negative rate run a flow backward?** No, it asks for nothing. Two directions take two
  flows.
- **How do flows of equal priority share?** In proportion to what they asked for.
- **May a delay change during a run?** No, it's a fixed number of periods for each flow.
- **Should rounding alone count as being held back?** It does. Each flow rounds its own request, so
  two that each ask for half of 101 units ask for 51, and one is reported as a unit short. The
  alternative is to round a stock's outflows together.
- **Should a name that isn't UTF-8 be a problem that the host can show?** It aborts the process,
  outside `stockflow_TRY`. The alternative is to take names as bytes, which changes the C types.
- **Should a model's size have a limit?** It has none, so a mistyped number of periods can use up
  the host's memory, unless the host caps it with a heap.
- **Should formulas match the spreadsheet's own arithmetic?** They use plain doubles, so 0.1 + 0.2
  doesn't equal 0.3, and 0 to the power of 0 is 1. The alternative needs the host's rules.
- **May a level dip below -2^63 within a period?** No. It has to fit after its outflows have left,
  even if what arrives would bring it back. The alternative is to test just the closing level.

## Rules that must always hold
1. No unit is ever made or lost. The stocks and what's in transit always add up to the same total.
2. A protected stock never goes negative.
3. The order in which I declared my flows never affects the result.
4. Editing a future input leaves all earlier periods unchanged.
5. After an edit, I get the same numbers as if I'd built the model again.
6. A flow is only held back when its stock has run out, and never while a less urgent flow gets
   some of that stock.
7. I'm told of every period in which a flow was held back, and of no other.

## Other rules
- An odd unit goes to the flow that rounding has cost the most so far, of those whose exact share
  isn't whole. If that ties, it goes to the name that sorts first by its bytes, so renaming a flow
  can change who gets it.
- Names are compared exactly, case included. A stock, a flow, a curve and an input may share a name.
- A rate is rounded to a billionth of a unit, and a flow's requests add up to the total of its rates,
  rounded half up.
- Levels are exact to 64 bits, but a formula sees them as doubles, which round above 2^53.
- A curve is read from the nearer of the two points around x, so one of them may be as far off as
  1e99. If both are that far, x is lost in rounding.
- A flow may lead back to its own source, as equipment does that goes away for repair.
- An error in the branch that `choose` doesn't take is ignored, as with IF.
- An input has no blanks: NaN and infinity are refused, so the host decides what an empty cell means.

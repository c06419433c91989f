# stockflow
This library runs stock-and-flow models for a spreadsheet that's written in C. Such a model has
quantities that build up and run down, such as inventory or cash, and flows that move them.
Copying formulas down thousands of rows can imitate that, but it easily ends in negative inventory.

Your application keeps its cells, parsing and charts. The library steps the model through time,
shares out shortages by priority, and returns time series, with the periods in which each flow was
held back. After an edit to an input, it recomputes from the edited period.

To get started, read [Try it](#try-it), [A model](#a-model) and
[Calling it from C](#calling-it-from-c). The sections after those give the exact rules, and the last
says [what's proved, and what's tested](#whats-proved-and-whats-tested).

## Try it
In [hosts/c/demo.c](hosts/c/demo.c), a depot starts with 60 units, and reorders from a supplier who
takes two weeks. It serves a clinic first, and then a shop. These are those two flows:
```c
{.name = TEXT("clinic"), .source = TEXT("depot"), .target = TEXT("used"),
 .rate = FORMULA(NUMBER(10)), .priority = 1},
{.name = TEXT("shop"), .source = TEXT("depot"), .target = TEXT("used"),
 .rate = FORMULA(INPUT("demand")), .priority = 2},
```
The demo runs the model for eight weeks, raises the shop's demand from 20 to 70 in weeks 3 and 4,
and runs it again. To build and run it, you need `stet` and a C compiler:
```sh
stet build --lib c stockflow.stet -o out
cc -O2 -iquote out hosts/c/demo.c out/stockflow_rt.c out/libstockflow.a -pthread -o out/demo
out/demo
```
It prints the depot's closing levels, and the weeks in which the shop was held back:
```text
computed from week 0
  depot: 60 60 60 60 60 60 60 60
computed from week 3
  depot: 60 60 60 30 30 30 38 43
  shop: 20 short in week 3
  shop: 50 short in week 4
```
Start your own caller from a copy of the demo. Its macros, such as `TEXT`, are in
[hosts/c/literals.h](hosts/c/literals.h), and out/stockflow.h documents every type and call. To ship
the library, use `stet release` in place of `stet build`. That also proves the claims and runs the
tests, which takes several minutes.

## A model
A `stockflow_Definition` has a number of periods, counted from 0, and five kinds of named parts
([definition.stet](definition.stet)).

- A **stock** holds whole units. It's *protected*, and never goes negative, unless you set
  `may_go_negative`. The world outside is made of stocks too: a supplier is an unprotected one, and
  a sink is one with no outflow.
- A **flow** moves units from one stock to another. It has a rate, a priority and a
  [delay](#delays-and-shifts). The lower its priority number, the more *urgent* it is.
- A [**recipe**](#recipes) has flows, its *legs*, that move together in whole batches. The other
  flows are *plain*.
- An **input** has a number for each period, and can be edited.
- A **curve** is a lookup table, straight between its points and flat beyond them.

A rate is a formula in postfix order, computed in doubles. It can read inputs, present and earlier
levels, what a flow has in transit or last sent, and the period's number. It can combine those by
arithmetic, comparisons, curves and `choose`, which is IF.

Each period has three stages:
1. Every rate is computed from the state in which the period opened, and is [rounded](#rounding) to
   a whole *request*. Where a stock is tight, a unit that was rounded up may be
   [put off](#putting-off) to a later period.
2. The requests are served, most urgent first, and a protected stock gives out at most what it
   opened with. A flow that gets less than it requested is *held back* by a [shortage](#shortages).
3. Units whose delay is over reach their target. They count in its closing level, and can leave in
   the next period.

## Calling it from C
Each name begins with `stockflow_`.

| Call | What it does |
|-|-|
| `Model_new(&definition)` | Checks and copies a definition. To change anything but an input, build a new model. |
| `Model_run(&model)` | Computes the periods that have no results. `Model_run_until` stops earlier. |
| `Model_set_input(&model, name, first, values)` | Edits an input, and discards results from the first value that differs. |
| `Model_computed(&model)` | Says how many periods have results. |
| `Model_levels(&model, name, first)` | Returns a stock's closing levels, from period `first` on. |
| `Model_flow(&model, name, first)` | Returns what a flow requested, sent, delivered and had in transit, and its units put off and still due. A leg has none still due. |
| `Model_held_back(&model, name, first)` | Returns the periods in which a flow fell short, and by how much. |
| `Model_recipe(&model, name, first)` | Returns a recipe's batches requested, made, and put off and still due. |
| `Model_recipe_held_back(&model, name, first)` | Returns the periods in which a recipe fell short, by how many batches, and its bottlenecks in name order. |
| `message(&problem)` | Describes a failure in English. |

**Zero every struct that you pass in,** with an initializer or `calloc`, before you set its fields.
Garbage in a field that you don't use, such as `shift`, can abort the process.

Free each model, list, message and problem with its `stockflow_drop_` function. Nothing else may use
a model while a call runs or edits it.

### When something goes wrong
A mistake in a model comes back as a `stockflow_Problem`. Some only show in a run, and stop it at
that period: a division by zero, a shift that can't be used, a quantity that outgrows 64 bits, or a
recipe whose rate, rounded up and times a leg's units, is 2^63 or more. The earlier periods can
still be read, and an edit can mend the run.

A name that isn't UTF-8, an unknown kind of term or operator, or a lack of memory aborts the process
unless the call is inside `stockflow_TRY`, as [hosts/c/tests.c](hosts/c/tests.c) shows. That takes a
heap, or NULL. A model's size has no limit, so use a heap's limit to cap its memory.
- Every call that builds, runs, edits or frees a model has to use the same heap, and a result is
  freed with the heap of the call that made it. Mixing them corrupts memory. For a model that was
  built outside `stockflow_TRY`, pass NULL.
- A call that's stopped loses every model and result in its heap, so give each model its own. With
  NULL, it loses just a model that it was running or editing. Don't use or free what's lost.

### Memory and time
A model keeps its whole history. In each period, that takes about 56 bytes for each flow or leg, 64
for each recipe and 8 for each stock, and a little more for bottlenecks. A flow or leg with a shift
takes about 65 bytes more, and the others in its model take 16 more.

**A heap's limit needs room beyond those figures,** and one that's too low loses the model. 400
shifted flows over 5,300 periods needed a third more than the figures give, and one flow over
100,000 periods needed three times as much.

Time doesn't grow with the number of batches. These were measured from C:

| Model | Periods | Time |
|-|-|-|
| 400 flows | 10,000 | 0.3 s, and 3 ms to recompute the last 100 |
| 400 shifted flows, whether the shift is steady or erratic | 3,650 | 0.4 s |
| 2,000 short recipes | 365 | 0.35 s |
| 10,000 flows and 10,000 recipes that wait at one stock, each with its own priority | 100 | 0.8 s |

## Recipes
A recipe has a priority, a rate in batches, and one or more legs. A leg is a flow with whole `units`
for each batch, in place of its own rate and priority. It requests and sends its recipe's batches
times its units, and you and your formulas read it like any flow.

A bike takes a frame and two wheels, and a week to build. Units are never made or lost, so the parts
go to a sink, and the bike comes from an unprotected stock:
```c
.recipes = LIST(stockflow_Recipe,
    {.name = TEXT("bike"), .rate = FORMULA(NUMBER(40)), .priority = 2,
     .legs = LIST(stockflow_Leg,
         {.name = TEXT("frame"), .source = TEXT("frames"), .target = TEXT("used"), .units = 1},
         {.name = TEXT("wheel"), .source = TEXT("wheels"), .target = TEXT("used"), .units = 2},
         {.name = TEXT("built"), .source = TEXT("workshop"), .target = TEXT("bikes"),
          .units = 1, .delay = 1})}),
```
That's from [hosts/c/assembly.c](hosts/c/assembly.c), which builds as the demo does. It has 50
frames and 100 wheels, and a more urgent flow asks for 25 spare wheels a week:
```text
week 0: made 37 of 40
week 1: made 0 of 40
3 short in week 0, for lack of: wheels
40 short in week 1, for lack of: frames wheels
```

## Rounding
Rates are counted in billionths, and a negative one asks for nothing. What's *due* to a flow is the
total of its rates so far, less its earlier requests. It requests that, rounded half up, but never
more than this period's rate rounded up. So fractions carry over, and a rate of 2.5 asks for 3, 2,
3, 2. A recipe rounds its rate to batches in the same way.

## Putting off
A request that's above its rate may be lowered by one unit or batch, which is *put off*. That isn't
in the request, and isn't reported as held back. It shows in `still_due`, and is only asked for in a
later period in which the rate has a fraction, so it may still be due when the run ends.

Only a protected stock causes this, and for one of two reasons. They're dealt with in this order:
1. Rounding alone would make the stock short, so the [excess](#an-excess) is put off.
2. The stock really is short, so a request that was rounded up [waits](#waiting).

Either way, those whose requests are above their rates take turns, in this order:
1. Recipes go before plain flows.
2. Then comes the one whose request is furthest above what's due.
3. Then comes the less urgent, and then the name that sorts last by its bytes.

Each turn goes by the requests as they then stand. A leg's request counts in full, even if another
stock later holds its recipe back. A turn is never taken back, so a batch that's put off stays so,
even if a later turn leaves room for it.

### An excess
A flow or a leg from a protected stock is *covered* if its rate, and those of the stock's other
outflows that are as urgent or more, add up to no more than the stock opened with. Up to a millionth
of a unit more is ignored, so that three thirds fit. A leg's rate is its units times its recipe's
rate, which is first lowered a billionth unless it's whole, so that cash divided by a price fits.

A stock has an *excess* while its covered flows and legs request more than it opened with. In its
turn, a recipe puts off one batch if it has a covered leg at such a stock, and a covered plain flow
puts off one unit if its stock still has an excess. So two halves of 101 request 51 and 50. A
covered plain flow is never held back, and nor is a recipe whose protected sources all cover it.

A recipe that opens a period with two batches still due is *overdue*, and puts off none. In deciding
what's covered, its rate is rounded up. That goes for any rate, even cash divided by a price, so
such a recipe can be held back by the batch that it can't afford. This is the one way in which
rounding alone makes a shortage.

### Waiting
A shortfall is dropped, so small flows that all request in one period would leave a short stock to
the less urgent in the periods between. Instead they wait. The priorities are taken one at a time,
most urgent first.
- A protected stock is *crowded* while its requests of this priority and the more urgent exceed what
  it opened with, provided that it has a less urgent flow or leg, whatever that one's rate.
- A recipe or plain flow of this priority *may wait* if its request is above its rate, and would
  leave nothing still due.
- Those that may wait take their turns. Each puts off one batch or unit if a stock that it draws on
  is crowded then.

Say that a depot has and gets 9 in each of 100 periods. A hundred clinics each have a rate of 0.1,
and a less urgent shop 10. The clinics get 864, and the shop just the 36 from before they first ask.

Waiting has two limits:
- **Ties go by name,** so in a long shortage identical flows can get different totals.
- **Small flows that all request in one period can get far less than their proportion** beside an
  equally urgent large one. If that shop is as urgent as the clinics, they get 82, and it gets 818.

## Shortages
The most urgent priority is served first, and unprotected stocks limit nothing. What a flow or a
recipe doesn't get is its *shortfall*, which is reported and dropped.

Plain flows with the same source and priority share in proportion to their requests, and take turns
at the odd units. An odd unit goes to the flow that rounding has cost the most so far, of those
whose exact share isn't whole. If that ties, it goes to the name that sorts first by its bytes, so
renaming a flow can change who gets it.

A priority that has recipes is served in three steps:
1. A stock's *fraction* is what it has left, over what this priority's plain flows and unserved
   recipes request of it. The stock with the smallest goes first, and then the first name. Each
   unserved recipe that draws on it makes that fraction of its request, rounded down. That's
   repeated while the smallest is below 1, and the rest make their whole requests.
2. Plain flows share what's left.
3. Each recipe that's still short, in turn, makes as much more as fits. This *queue* starts in name
   order and lasts across periods. Whoever gains here goes to its back.

A recipe that's held back has *bottlenecks*. They're the protected sources that were left with too
little for another batch once the recipe's priority was served. If legs share a source, their needs
add up.

Because batches are whole, a recipe can fare much worse than a plain flow would:
- **Equal recipes take turns at what's left, and not in proportion.** If a stock has and gets 1 in
  each of 100 periods, two recipes that each take 1, at rates of 9 and 1, make 50 each. As plain
  flows, they'd send 90 and 10.
- **A recipe can go without for as long as a shortage lasts.** Say that a stock opens with 15 in
  every period, and a recipe asks for one batch of 10. It never makes that beside an equally urgent
  plain flow that asks for 10, or beside an equally urgent recipe that asks for ten batches of 1.
- **A more urgent priority only saves it if its stock opens with enough for a batch.** Nothing is
  kept back for it. Say that a stock has 10 and gets 5 in each of 100 periods, and that a recipe
  takes 10 at a rate of 0.5. It makes one batch, and from then on a less urgent flow with a rate of
  5 takes all that arrives, and sends 495 in all.

## Delays and shifts
What a flow or a leg sends in period t arrives at the end of period t plus its delay. It may start
with shipments `under_way`, at most one for each period of that delay, whatever its shift.

It may also name one input as its *shift*: the periods to add to its delay, such as 2 for a
congested port, or -1 for air freight. What it sends in period t then arrives at the end of period
t, plus its delay, plus that input's value in period t.
```c
.inputs = LIST(stockflow_Input,
    {.name = TEXT("late"), .values = LIST(double, 0, 0, 0, 0, 0, 0, 0)}),
.flows = LIST(stockflow_Flow,
    {.name = TEXT("ship"), .source = TEXT("supplier"), .target = TEXT("shop"),
     .rate = FORMULA(NUMBER(10)), .delay = 1, .shift = SHIFT("late")}),
```
That's from [hosts/c/port.c](hosts/c/port.c), which builds as the demo does. It runs the model, sets
`late` to 2 from week 2 on, and runs it again:
```text
delivered: 0 10 10 10 10 10 10
delivered: 0 10 10 0 0 10 10
```
- `shift` is optional, and a flow or a leg that leaves it zeroed has none. Its input is an ordinary
  one, which other flows may name and formulas may read.
- A shipment's arrival is settled when it's sent, so a later one may overtake it or arrive with it.
  Those under way at the start arrive as declared.
- What's due after the last period stays in transit, however large the shift.
- A value that isn't whole, or that takes the delay below 0, stops the run at that period with
  `bad_shift`, even if nothing is sent.

## What's proved, and what's tested
These are proved for every model, as the host declared it, and every series of runs and edits
([proofs/](proofs)). A flow may be a leg, unless it's called plain.
- **Units.** None is made or lost. The stocks and what's in transit add up to what the definition
  began with. Each stock starts as declared, and changes by just what's sent and delivered by the
  flows that name it. A protected stock is never negative, and nor is what's in transit.
- **Delays.** A shipment takes the time that applied when it was sent: its flow's delay, plus that
  period's value of any shift. A flow delivers just what's due by that rule, and what it had under
  way as declared. All the rest is in transit. With no shift, or one that has been 0 throughout, it
  delivers what it had under way, and then what it sent exactly its delay ago.
- **Shifts.** No period is computed in which a shift isn't whole or takes its delay below 0.
- **Rates.** A rate below 2^63 is the value of its formula, to the nearest billionth, or 0 if that's
  negative. The formula reads the very input, stock, flow, curve and earlier period that it names.
  No period is computed in which a rate is an error or is 2^63 or more, or in which a recipe's,
  rounded up and times a leg's units, is 2^63 or more.
- **Requests.** Each request of a plain flow or a recipe is that period's rate, rounded down or up.
  Its requests, and the units or batches that are put off and still due, add up to the total of its
  rates, rounded half up.
- **Rounding.** A covered plain flow gets all that it requests, and so does a recipe whose protected
  sources all cover it. A request leaves out any unit or batch that's put off. Those are put off
  exactly as [Putting off](#putting-off) says, and never for an unprotected stock.
- **Waiting.** If its stock has a less urgent outflow, a plain flow that's held back either
  requested no more than its rate, or has a unit still due. So it is with a recipe, if one of its
  bottlenecks has a less urgent outflow.
- **Batches.** A recipe's legs all request the same whole number of batches, and all send the same.
  A recipe never has more than two batches still due.
- **Bottlenecks.** A recipe is held back only if it has a bottleneck. Those that are listed are just
  the protected sources that had too little for another batch once its priority was served, in name
  order.
- **Priority.** No flow sends more than it requested. A plain one sends less only if its source is
  protected and gave out all that it opened with, and none of that went to a less urgent flow.
- **Sharing.** However many plain flows have one source and priority, each gets within a unit of its
  proportion of what they get together. Among those whose exact share isn't whole, odd units go to
  the ones that rounding has cost the most, and then to the names that sort first.
- **Order.** Two definitions that differ only in the order of their flows, recipes and legs build
  identical models, or are both refused with the same problem.
- **Edits.** An edit changes just the values that it names, and keeps the results of all periods
  before the first value that differs. A refused edit changes nothing. An edited model agrees with a
  new one that has the same inputs, in every period that both have computed.
- **Series.** They show the results of the stock, flow or recipe that's named, and the held-back
  periods are exactly those in which it sent or made less than it requested. What a plain flow or a
  recipe got, what it was held back by and what's still due add up to the total of its rates,
  rounded half up. A leg shows 0 still due.
- **Refusals.** A definition is accepted just if it's valid, as
  [engine/claims/validity.stet](engine/claims/validity.stet) spells out. An edit or a read is
  refused just for an undeclared name, periods out of range or a value that isn't finite. The
  problem that's reported is a real one, with the right name and period.
- **Runs.** A run to a period in range stops early only for one of these faults, and names the
  period and the stock, flow or recipe that has it:
  - A rate is an error, or is 2^63 or more.
  - A recipe's rate, rounded up and times a leg's units, is 2^63 or more.
  - A shift can't be used.
  - A level, what's in transit or what a flow delivers at once outgrows 64 bits. A level has to fit
    after its outflows too, before what arrives is added.
- **Crashes.** Every call ends, and none panics, with one exception: the record of what rounding has
  cost a flow is checked for overflow as it runs. That would take nine billion periods.

Where the proofs stop:
- **What's put off, or waits, may never be sent or made, and isn't reported as held back.** So check
  `still_due` as well as the held-back periods. Only a recipe's has a limit.
- Priority is proved of each period's requests. What that comes to over a long shortage, as for the
  clinics and the recipes above, is only tested.
- Nothing is proved about running out of memory, or about the arguments that
  [abort a C call](#when-something-goes-wrong).
- Formulas and curves are proved to match definitions that also compute in doubles
  ([engine/claims/meaning.stet](engine/claims/meaning.stet) and `height`), and the one for curves
  repeats the code's arithmetic. How near those are to exact arithmetic isn't proved. A curve can be
  far out if both points around x are very distant: the line y = x from -1e18 to 1e18 reads 100.3
  as 128.
- The nearest billionth is measured in doubles too. A rate that's within a millionth of a billionth
  of halfway between two may go either way.
- Whether a flow is covered goes by the rates as they're computed and counted. Shares that add up to
  the level on paper can exceed it by more than a millionth, if it's in the billions or there are
  thousands of them. Cash divided by a price in the billions may not fit either. Both count as real
  shortages.

These are only tested:
- How a short stock is divided among the recipes and plain flows of one priority: the fractions and
  the queue of [Shortages](#shortages). That a share fits in its stocks is checked each time that
  batches are made. If an overflow is reported in such a period, what's proved is that some division
  that keeps the rules above would overflow.
- That a whole model gives the same results with a shift that's 0 throughout as with none. What's
  proved is that such a flow delivers by the same rule.
- That curves and operators give the numbers that you'd work out by hand, and that a curve stays
  between its points.
- The wording of the messages.
- That the order of the stocks, curves and inputs doesn't affect the results.
- The C interface, whose tests test/hosts.sh builds and runs.

In [tests/](tests), random models that are small, crowded, long or wide, that split their stocks
into shares, or that have small rates, recipes or shifts, are compared with a plain simulator.
Examples there go to a thousand curves, delays of a thousand periods, two thousand flows on one
stock, and the ends of 64 bits. test/hosts.sh runs two thousand recipes, 400 shifted flows, and
20,000 flows and recipes that wait, against the clock.

To check all of this, run `stet prove --thorough`, and then `stet test --thorough --scripts`.
[NOTES.md](NOTES.md) lists the rules that must always hold, and a few finer points.

# Reviews

## 2027-01-08, at c2112c7
I found one bug. It's in a rule: the program does just what README.md and the ticket on recipes say.

### Bug: the most urgent recipe stops for good beside an idle stock, with no shortfall reported
**Input.** There are 100 periods, and the protected stocks wheels, with 101, and baskets, with 0.
All legs go to a sink.
- The recipe bike has priority 1 and a rate of 0.5, and takes 2 wheels.
- The recipe trike has priority 2 and a rate of 30, and takes 3 wheels and 1 basket.

**The right answer.** Bike makes 50, and 1 wheel is left. It's the most urgent, its stock always has
enough for a batch, and trike never takes a wheel. SPEC.md says that shortages are shared out by
priority, and that what's held back is reported.

**What it did.** Bike makes 5, the last in period 8, and then 91 wheels lie unused to the end. The
run succeeds, and neither bike nor its leg has a held-back period. The only sign is `still_due`,
which climbs to 45. With 100 wheels, one fewer, bike makes all 50. It also does if trike's rate is 0
or 34.

The ticket's case 5 has a batch wait a period for a less urgent flow that uses the stock. Here
nobody uses it, and the wait never ends, which I don't think an owner could have wanted.

### For the owner to decide
I ran each of these. They follow the written rules, but could hurt a user.
1. **May a less urgent flow keep a recipe waiting for good?** A stock has 15, and 10 arrive in each
   of 100 periods. A recipe takes 10 at a rate of 0.5, and a less urgent plain flow asks for 10. The
   recipe makes none and is never held back, while at 0.51 it makes 51. So a more urgent priority,
   which README.md gives as the cure for going without, doesn't always work.
2. **Should the warning on going without cover two recipes?** With that stock, one recipe takes 10
   at a rate of 1, and an equally urgent one takes 1 at a rate of 10. The first never makes a batch,
   though it's reported as held back. README.md warns of this only beside plain flows.
3. **Should a plain flow show what's still due?** A stock has 1, and 9 arrive in each of 10 periods.
   Two flows each ask for 0.5, and then for 1 in each period. One sends 10 and the other 9, and no
   call shows the missing unit.
4. **May a shipment overtake another?** This is the open question in NOTES.md. With a delay of 1 and
   a shift of 3, 3, 0, what's sent in period 2 arrives before what's sent in periods 0 and 1.
5. **Should a shift that's nearly whole be accepted?** 0.1 * 3 * 10 stops the run as not whole,
   though its cell would show 3.
6. **Should a curve whose two points are both far off be refused?** The line y = x from -1e99 to
   1e99 reads 100.3 as 0, with no warning, as NOTES.md says. The loss starts much sooner: with 1e18
   it reads 128, and with 1e15 it reads 100.25.
7. **Are false shortages acceptable at large amounts?** With cash of 5,999,999,999, a recipe that
   takes 3,000,000,000, at a rate of the cash divided by that price, is held back by 1, though
   README.md says that cash divided by a price fits. One of three thirds of 100,000,000,001 is also
   held back by 1, and so is a flow that asks for the whole of a level of 2^53 + 3.
8. **Should a bad name be a Problem?** A Latin-1 "café" aborts the host outside `stockflow_TRY`. So
   does freeing a model that was built with no heap and run with one. README.md warns of both.

### What I tried, with no other finding
All of it was through the C interface of a release build.
- About 74,000 random models, against a simulator of my own in exact arithmetic. They had recipes,
  shifts, feedback, ties, odd names and amounts near 2^63. Each was edited, run in parts, and built
  again in another order with zero shifts added. Every series and every stop agreed.
- A million curve readings and 25,000 powers with known answers, bad formulas, and bad edits.
- Time: 400 flows with nine patterns of shift, 1,048,576 periods edited a cell at a time, and 40,000
  tied flows, recipes, legs, priorities, terms or inputs. None took over 4 s.
- Memory and threads, with the host under the sanitizers: 2,700 heap limits, 20,000 edits of a
  shift, eight threads, and a host with float traps on. Nothing leaked or grew.

### What's called proved
The claims count a rate of 2^63 or more as 0. In a scratch copy I had a plain flow ask for nothing
at such a rate, in place of stopping the run, and every claim was still proved. The program does
stop, and has tests for that.

## 2027-01-08, at fcd3f3b
A second review, of what the first didn't try. I found one more bug. It too is in a rule, since each
period goes as README.md says, but it needs no recipe, and nothing is put off.

### Bug: in a shortage, the least urgent flow gets 90% of the stock
**Input.** There are 100 periods. The protected stock depot opens with 9, and 9 arrive in each
period. These plain flows go from it to a sink, with no delay:
- 100 clinics, each with priority 1 and a rate of 0.1.
- A shop, with priority 2 and a rate of 10.

**The right answer.** The clinics get about all 900 units, and the shop about none. SPEC.md says
that shortages are shared out by priority, and the clinics' rates add up to more than the depot has
in every period. One clinic with a rate of 10 does get 900, and the shop 0.

**What it did.** The clinics get 90, and the shop 810. The clinics request nothing in nine periods
of ten. In periods 4, 14 and so on, they request 100, get 9, and are held back by the rest. When the
depot has and gets 10 in place of 9, they get 960 and the shop 40. So a tenth less supply gives the
shop twenty times as much.

It also shows in these:
- With recipes for clinics, the numbers are the same.
- If the depot has and gets 10, and the shop's priority is 1 too, the clinics get 91 and the shop
  909. Their rates are equal in total, and one clinic with a rate of 10 gets 500.
- Take one clinic at 0.5, a less urgent shop at 1, and an empty depot that's supplied at 0.5. The
  clinic gets 0 and the shop 50. With all three rates doubled, the clinic gets 99 and the shop 0.

### For the owner to decide
I ran each of these. They follow the written rules, but could hurt a user.
1. **Should a recipe that has run out of parts be reported?** Bike is alone, has a rate of 0.5 and
   takes 2 wheels, for 100 periods. With 10 wheels it makes 5, and is held back in 45 periods. With
   11 it makes 5, and is never held back, since the odd wheel covers it. That's so even if it also
   takes a frame, and those have run out too. The ticket on recipes asks for this.
2. **Should what's put off pile up without limit?** In that model, 1,000 wheels arrive in period 59.
   From period 60, bike makes 20 if it began with 10 wheels, but 40, at twice its rate, if it began
   with 11. So the odd wheel turns shortfalls that would be dropped into back orders.
3. **Should equal recipes take turns in proportion?** A stock has 1, and 1 arrives in each of 100
   periods. Two recipes each take 1, at rates of 9 and 1, and make 50 each. As plain flows they send
   90 and 10.
4. **Is a caller that doesn't zero its structs one of "today's callers"?** One that mallocs a Flow,
   and sets each field that it had before shifts, compiles with no warning under `-Wall -Wextra`.
   On reused memory, `Model_new` then aborted with "Memory". README.md now says to leave `shift`
   zeroed, but it didn't ask for zeroed structs before.
5. **Should README.md say how much room to leave in a heap's limit?** 400 shifted flows over 5,300
   periods need a third more than its figures give, and one flow over 100,000 periods needs three
   times as much. A limit that's too low loses the model.

### What I tried, with no other finding
All of it was through the C interface of a release build.
- Totals over long shortages, goal seeking, decay, and turns at odd units among equal plain flows.
- 20,000 random definitions, good and bad, in memory that was read-only during `Model_new` and
  unreadable after it. Each model was moved, and results and problems were read after it was freed.
  They had empty names, names with a zero byte, and empty lists at NULL. 600 also ran in valgrind.
- The same definitions under each rounding mode, with denormals flushed, on a 32 KB stack, before
  the runtime's constructor, and without stockflow_rt.c. Every result was the same.
- Heaps without the sanitizers, which change how they allocate: 3,000 models with a heap each, 9,000
  edits, and four threads reading one model. Nothing leaked or kept growing.
- The demo and C tests from four earlier commits, and a caller in C++, in C99 and of a shared object.
- Shifts and delays at the ends of 64 bits, arrivals that are multiples of large powers of two, a
  chain of 20,000 short recipes, 20,000 bottlenecks with long names, and a curve of a million
  points. None took over 4 s.

# How the code is laid out

This page is for a programmer. Read README.md first, which explains bid prices, allotments, steps,
pools, crowds and limits. NOTES.md has the rules that a change must keep.

The solver works in floats and isn't proved. So it only proposes a plan, and `plan.make` checks that
in whole numbers. Where two answers are equally good, the order of the solver's variables and of its
solves picks one, so a change to either can change what's printed.

## The order to read it in
All of these are in src/.

1. **From the files to the page.**
   - hotel.stet has what the analyst supplies, and input.stet reads it.
   - plan.stet makes the plan, and its claims are the hotel's rules.
   - inventory.stet counts the rooms that are held, and verdict.stet opens or closes a stay.
   - report.stet lays the plan out, and main.stet is the command.
2. **From a forecast to steps.**
   - demand.stet turns a demand into steps.
   - pool.stet pools the rows, with the exact arithmetic of decimals.stet.
   - market.stet ranks each stay's steps.
3. **The parts of a plan,** in the order that they're made.
   - model.stet writes a hotel as a linear program, which the next three use.
   - bookings.stet places the existing bookings.
   - prices.stet finds the bid prices.
   - allotments.stet shares out the rooms, and revenue.stet adds up what they earn.
4. **The limits.** limits.stet groups the rows by product, and spans.stet chooses each one's span.
5. **The solver,** which knows nothing of hotels.
   - simplex.stet solves a linear program, and basis.stet does its linear algebra.
   - whole.stet solves one in whole numbers.
   - even.stet picks the most even shadow prices.
6. **`--together`.** Read crowd.stet, runs.stet, queue.stet and then sharing.stet.

## The words that it uses
| Word | Where | Meaning |
|-|-|-|
| stay | hotel.stet | An arrival, a departure and the room type that was asked for. It has no rate or price. |
| hold | inventory.stet | The rooms of each type that one booking or forecast row is given. |
| verdict | verdict.stet | Whether a row is open, closed or full. Its *offer* is the cheapest room type, and that type's total of bid prices. |
| market | market.stet | The pools and their steps, beside the rooms that the bookings have left. |
| ladder | model.stet | The variables of all the stays that have the same dates. It has a *rung* for each room type, where a guest is either placed or sent up to the next. |
| sliver | model.stet | The trace of every room that's held back, so that a night is priced by its last room and not by one more. |
| product | limits.stet | An arrival, a room type and a rate, which is one line of the limits. |
| span | spans.stet | A product's shortest and longest stay. |
| program | simplex.stet | A linear program. |
| curve | simplex.stet | A variable's range, in *pieces* whose gains fall. A piece lies between two *corners*. A stay's steps are the pieces of one curve. |
| nudge | simplex.stet | A tiny addition to a variable's gain, which breaks ties. |
| refresh | simplex.stet | Working out every price and value afresh, to clear rounding error. |
| recast | simplex.stet | To forget how far each corner is from the solution, and keep only which side it's on. That's all that the prices depend on. |
| zoom | simplex.stet | To scale up the distances around the solution, keeping their proportions, so that it can be found to more digits than a float has. |
| slice | runs.stet | The unit in which a crowd shares a room. A room has as many slices as the crowd's variance has units, so every share is a whole number of them. |
| run | runs.stet | Steps of one pool that follow one another. They count as one rough value until the run is split in half, since there can be too many to list. |
| queue | queue.stet | All the runs that compete for one stay's rooms, the best first. The solver sees it as a curve. |

## Where the tests are
- A module's tests are beside it, in a .tests file of the same name. weighing.tests spans several.
- main.tests and command/ run the command on a simulated machine, with the helpers in main.tests.
- samples.tests has hotels for the tests to use, and a slow search. tableau.tests has a slow solver.
  They judge the code, so they must never share its logic.
- The scripts in test/ run the built program on README's examples, and on the largest inputs. Those
  in Python share test/roomnight.py. The script in slow/ is run by hand.

Before a change lands, `stet prove --thorough` and `stet test --thorough --scripts` have to pass.

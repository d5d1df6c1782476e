# Notes

## Open questions
- **May a guest change room type during a stay?** Taken as no, since the way back from an upgrade
  would be a move to a lower type. An upgrade covers the whole stay.
- **What if the existing bookings can't all be honored?** No plan is printed. The command names the
  first night on which they stop fitting, and exits with 1.
- **May a booking be upgraded just to make room for new demand?** Taken as no. Bookings are
  upgraded only where a type is oversold, so the rooms left are the ones that the hotel sees. Guests
  who are moved up count against their new type, and so can oversell it in turn. The cost: with one
  standard room that's booked on Tuesday, and one suite that's booked on Monday, a stay of both
  nights is `full` at any price, though moving Tuesday's guest up would make room for it.
- **Must the bookings have the very fewest upgrades?** Taken as no, since finding them can take
  exponential time. The search stops after 100 more solves. A six-room hotel with the same awkward
  week all year got 359 upgraded nights, where 312 would do.
- **Does one run cover the whole group?** Taken as one hotel a run, since hotels share no rooms.

## Rules that must always hold
1. A stay is open only if its revenue covers the bid prices of all its nights.
2. Allotments are whole rooms, and never exceed the rooms left on any night.
3. Every existing booking has its rooms, on all its nights.
4. Nobody is put in a lower room type than they asked for.
5. A closed stay is allotted no rooms.
6. Each further room for a stay is expected to earn no more than the one before, and never more
   than the stay pays.
7. A night has a bid price only in the room types that have a room left, and a stay is full only if
   no type, its own or better, has a room on all its nights.
8. A booking is upgraded only past types that are sold out on one of its nights.
9. The bid prices solve the linear program, so none is above what one room fewer would lose.
10. Splitting a Poisson row into several at the same price changes no bid price, beyond a cent of
    rounding.
11. Nights that have the same rooms left, and that every forecast stay takes either all or none of,
    have the same bid prices, to within a cent.

## Other rules
- With a deviation, demand is a normal curve that's cut off at zero, and scaled back to its mean.
- A pool's demands are added and compared as decimals, so 0.1 and 0.3 tie for the second of two
  rooms. Where some of its rooms are upgrades, the later rows show them.
- Steps are rounded to the nearest cent, and bid prices down to a cent. A stay whose revenue equals
  its bid total is open.
- A stay can be open with no rooms allotted, when a request is unlikely but would be worth taking.
- With whole rooms, a stay can be closed although the allotments leave a room spare on its nights.
- Spare rooms are allotted to any step worth a cent, so an allotment can be well above the mean.
- Of plans that earn the same, the one with fewer upgraded nights is preferred. A night counts once
  for each type that the guest goes up.
- Of room types that cost a stay the same, it's priced as the lowest.
- Only nights that a booking or a forecast covers are planned. Out-of-service rows for other nights
  are ignored, and those for the same night and type add up.
- Bookings for the same stay add up, even if one file is named twice. Two forecasts for the same
  stay and rate are refused.
- To keep the arithmetic accurate, a count of rooms, a demand or a deviation is at most 1,000,000,
  and one room's revenue for a stay at most 10,000,000,000. These apply to each row, and not to a
  pool.
- In CSV output, a name that a spreadsheet would run as a formula gets a ' before it.

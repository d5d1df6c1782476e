# Notes

## Open questions
None.

## Rules that must always hold
1. A stay is open only if its revenue covers the bid prices of all its nights.
2. Allotments are whole rooms, and never exceed the rooms left on any night.
3. Every existing booking has its rooms, on all its nights.
4. Nobody is put in a lower room type than they asked for.
5. A closed stay is allotted no rooms.
6. Each further room for a stay is expected to earn no more than the one before, and never more
   than the stay pays.
7. A night has a bid price only in the room types that have a room left, and a stay is full only if
   no type, its own or better, has a room on all its nights.
8. A booking is upgraded only past types that are sold out on one of its nights.
9. The bid prices solve the linear program, so none is above what one room fewer would lose.
10. Splitting a Poisson row into several at the same price changes no bid price, beyond a cent of
    rounding.
11. Nights that have the same rooms left, and that every forecast stay takes either all or none of,
    have the same bid prices, to within a cent.
12. With `--together`, no guest is lost or invented. With room for everyone, the shared revenue is
    the sum of each row's demand times its revenue, apart from the rounding of the steps.
13. If no crowd has more than one pool, `--together` changes no bid price, status or allotment.
14. The limits table has every arrival, room type and rate that's in the forecast, and no other.
15. It shows a rate as `closed` only if none of its stays for that arrival and room type is open.
16. Rule 1 holds for every stay within a rate's limits, so none is closed or full. None is longer
    than the forecast's longest for that arrival, room type and rate.
17. Weighing a stay changes no other stay's line. A row with no demand brings its own line and
    nights, and counts in its own rate's limits. It changes no other bid price, status or allotment,
    and no total of revenue.
18. Which bookings are upgraded doesn't depend on the forecast, even on a tie.
19. With up to three room types, ten rooms in all and ten forecast rows that have demand, the
    allotments earn the most that whole rooms can among the open stays.
20. No other unbroken range of a rate's open stays is worth more than its limits.
21. Every open stay is within its limits, or is named as left out.

Rules 1 to 11 and 14 to 21 hold with `--together` too, where rule 9 is about the linear program of
shared steps.

## Other rules
- One run is one hotel.
- An upgrade covers the whole stay, so no guest changes room type during one.
- Bookings that can't all fit give no plan. The command names the first night on which they stop
  fitting.
- A booking is upgraded only where a type is oversold, even if that leaves a stay `full`. Guests who
  are moved up count against their new type, and so can oversell it in turn.
- The search for the bookings' fewest upgrades stops after 100 more solves, so it may not find them.
- Bid prices alone decide between open and closed, even if a room stays spare on a stay's nights.
- With a deviation, demand is a normal curve that's cut off at zero, and scaled back to its mean.
- A pool's demands are added and compared as decimals, so 0.1 and 0.3 tie for the second of two
  rooms. Where some of its rooms are upgrades, the later rows show them.
- A demand or a deviation keeps 15 to 17 significant digits when it's read. Any more are rounded off
  before it's added or compared.
- A pool with any deviation above 0 is uncertain and joins its crowd, however small the deviation.
- Shares are exact, from the decimals as they're written. So where steps would end just at a night's
  last room, even a trace of variance decides which of two steps sets the bid price.
- The shared revenue rounds half a cent up.
- Steps are rounded to the nearest cent, and bid prices down to a cent. A stay whose revenue equals
  its bid total is open.
- A stay can be open with no rooms allotted, when a request is unlikely but would be worth taking.
- Spare rooms are allotted to any step worth a cent, so an allotment can be well above the mean.
- Of plans that earn the same, the one with fewer upgraded nights is preferred. A night counts once
  for each type that the guest goes up.
- Of room types that cost a stay the same, it's priced as the lowest.
- Only nights that a booking or a forecast covers are planned. Out-of-service rows for other nights
  are ignored, and those for the same night and type add up.
- Bookings for the same stay add up, even if one file is named twice. Two forecasts for the same
  stay and rate are refused.
- To keep the arithmetic accurate, a count of rooms, a demand or a deviation is at most 1,000,000,
  and one room's revenue for a stay at most 10,000,000,000. These apply to each row, and not to a
  pool.
- The stays that the limits leave out are named after the table has been written, and not at all if
  it can't be.
- In CSV output, a name that a spreadsheet would run as a formula gets a ' before it.

# Notes

## Open questions
None.

## Rules that must always hold
They hold with `--together` too, where rule 7 is about the linear program of shared steps.

1. A stay is on sale only if its revenue covers the bid prices of all its nights. That goes for an
   open stay, and for every stay within a rate's limits.
2. Allotments are whole rooms, go only to open stays, and never exceed the rooms left on any night.
3. Every existing booking has its rooms, on all its nights.
4. Nobody is put in a lower room type than they asked for. A booking is upgraded only past types
   that are sold out on one of its nights.
5. Each further room for a stay is expected to earn no more than the one before, and never more
   than the stay pays.
6. A night has a bid price only in the room types that have a room left, and a stay is full only if
   no type, its own or better, has a room on all its nights.
7. The bid prices solve the linear program, so none is above what one room fewer would lose.
8. Splitting a Poisson row into several at the same price changes no bid price, beyond a cent of
   rounding.
9. Nights that have the same rooms left, and that every forecast stay takes either all or none of,
   have the same bid prices, to within a cent.
10. Weighing a stay disturbs nothing else. No row of the forecast affects which bookings are
    upgraded, even on a tie. A row with no demand brings its own line and nights, and counts in its
    own rate's limits, but changes no other bid price, status or allotment, and no total of revenue.
11. With up to three room types, ten rooms in all and ten forecast rows that have demand, the
    allotments earn the most that whole rooms can among the open stays.
12. With `--together`, no guest is lost or invented. With room for everyone, the shared revenue is
    the sum of each row's demand times its revenue, apart from the rounding of the steps.
13. If no crowd has more than one pool, `--together` changes no bid price, status or allotment.
14. The limits table has every arrival, room type and rate that's in the forecast, and no other. It
    shows one as `closed` only if none of its stays is open.
15. A rate's limits are its unbroken range of open stays that's worth the most, and never reach past
    its longest stay in the forecast. Every open stay outside them is named as left out.

## Other rules
Reading the files:
- One run is one hotel.
- A count of rooms, a demand or a deviation is at most 1,000,000, and one room's revenue for a stay
  at most 10,000,000,000. These keep the arithmetic accurate, and apply to each row, not to a pool.
- A demand or a deviation keeps 15 to 17 significant digits when it's read. Any more are rounded off
  before it's added or compared.
- Two forecasts for the same stay and rate are refused. Bookings for the same stay add up, and so do
  rooms out of service for the same night and type, even if one file is named twice.
- Only nights that a booking or a forecast covers are planned, and out-of-service rows for other
  nights are ignored. More rooms out of service than the hotel has are refused on any planned night,
  even one that only a row with no demand brings.

Upgrades:
- An upgrade covers the whole stay, so no guest changes room type during one.
- A booking that fits keeps its type, even if that leaves a stay `full`. Guests who are moved up
  count against their new type, and so can oversell it in turn.
- If the bookings can't all fit, the command names the first night on which they stop fitting.
- Of plans that earn the same, in a hotel of any size, the one with fewer upgraded nights is
  preferred. A night counts once for each type that the guest goes up.
- The search for the bookings' fewest upgrades stops after 100 more solves.

Demand and rounding:
- With a deviation, demand is a normal curve that's cut off at zero, and scaled back to its mean.
- Steps are rounded to the nearest cent, and the shared revenue rounds half a cent up.
- A pool's demands are added and compared as decimals, so 0.1 and 0.3 tie for the second of two
  rooms. Where some of its rooms are upgrades, the later rows show them.
- A pool with any deviation above 0 is uncertain and joins its crowd, and its share is exact. So
  where steps would end just at a night's last room, even a trace of variance decides which of two
  steps sets the bid price.

What's printed:
- A stay whose revenue equals its bid total is open. One that earns less is closed, even if a room
  stays spare on its nights.
- A stay can be open with no rooms allotted, when a request is unlikely but would be worth taking.
- Spare rooms are allotted to any step worth a cent, so an allotment can be well above the mean.
- The stays that the limits leave out are named after the table has been written, and not at all if
  it can't be.

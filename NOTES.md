# Notes

## Open questions
- **May a guest change room type during a stay?** Taken as no, since the way back from an upgrade
  would be a move to a lower type. An upgrade covers the whole stay.
- **What if the existing bookings can't all be honored?** No plan is printed. The command names the
  first night on which they stop fitting, and exits with 1.
- **May a booking be upgraded just to make room for new demand?** Taken as no. Bookings are
  upgraded only where a type is oversold, so the rooms left are the ones that the hotel sees.
- **Does one run cover the whole group?** Taken as one hotel a run, since hotels share no rooms.

## Rules that must always hold
1. A stay is open only if its revenue covers the bid prices of all its nights.
2. Allotments are whole rooms, and never exceed the rooms left on any night.
3. Every existing booking has its rooms, on all its nights.
4. Nobody is put in a lower room type than they asked for.
5. A closed stay is allotted no rooms.
6. Each further room for a stay is expected to earn no more than the one before, and never more
   than the stay pays.

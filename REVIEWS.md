# Reviews

## 2027-01-09, at 444093f

One small bug was found, in a tie between upgrades. Nothing panicked or hung.

### Bug: a row with no demand, on other dates, can take a stay off sale

    rooms.csv                 bookings.csv
    room_type,rank,rooms      arrival,nights,room_type,rooms
    standard,1,1              2027-03-01,2,standard,1
    suite,2,1                 2027-03-02,2,standard,1

    forecast.csv
    arrival,nights,room_type,rate,price,demand,deviation
    2027-03-01,1,suite,flex,1000,1,0

Run `roomnight rooms.csv forecast.csv --bookings bookings.csv`. The booking of 2 March is upgraded,
the suite on 1 March is `open` with one room allotted, and the expected revenue is 1000.00. Then add
this row to the forecast, and run it again:

    2027-02-15,7,standard,whatif,100,0,

- **The right answer:** March's plan stays as it was. README.md offers a demand of 0 as the way to
  weigh a stay, and says that it "takes no rooms". This one shares no night with any other row or
  booking. Either booking may be upgraded, but such a row shouldn't change which.
- **What it did:** it upgraded the booking of 1 March instead. The suite stay became `full`, its
  line in `--csv limits` became `closed`, and the expected revenue fell to 0.00, with no warning.

It's rare. The same row with 1 to 4 nights changes nothing, and nor did 60 such rows in oversold
months of a 35-room hotel.

### For the owner to decide
These are gaps that README.md or NOTES.md names, and that can cost money. The first three have 10
rooms, and 20 certain guests for Tuesday alone at 250.

1. **The limits can shut out the stay that the plan is built on.** Monday's saver at 100 has no
   demand for 1 or 2 nights, and 10 certain guests for 3. The stays table has open, closed and open,
   and allots all ten rooms to the 3 nights. The limits are `1,1,open`, so only the stay that nobody
   wants is sold. Should the range with the most allotted revenue be kept instead?
2. **A skipped length can do so when no forecast stay is closed.** Monday's saver at 100 has 1
   certain guest for 1 night, and 9 for 7 nights. Both stays are open, and the week has a margin of
   350.00 and nine rooms. The limits are `1,1,open`, since 2 nights wouldn't cover Tuesday. The
   stays table has no line that shows why.
3. **Nothing marks such a line.** In both cases the command exits with 0 and gives no warning, so
   the analyst still has to compare the tables by eye. Should it name the open stays that it left
   out?
4. **Upgrades take no account of the forecast, even on a tie.** In the bug's hotel, move the suite's
   guest to 3 March. That stay is `full`, although upgrading the other booking, for just as many
   nights, would earn the 1000.00. NOTES.md allows this. Should demand settle such ties?

Three gaps that the owner has already accepted are as documented:
- The search for the fewest upgrades stops early. The week in the test "one guest goes up two types"
  needs one upgrade, and 52 of those weeks got 99.
- Without `--together`, 100 small rows at 200.00 to 200.99 give a bid price of 49.75.
- An open night at 200 can displace a stay that's worth 400.

### What was tried
- **Prices and limits:** 1,200 drawn hotels, of up to five types and 40 days, with and without
  `--together`. Reversing time (without it), or reversing the rows and adding stays on other dates
  (with it), moved no price by over a cent. Every limits table matched a separate search of all
  pairs of lengths.
- **Bookings:** over 2,000 tight hotels, of up to eight types and four years. None that was built to
  fit was refused, and nobody was upgraded past a free type. The slowest took 28 s. No bookings were
  found that fit only if rooms may be split, so refusing those wasn't tried.
- **Size:** 7,500 small forecasts that mix the input's limits with demands and deviations down to
  1e-300, and 23 large ones, with up to 61,000 rows, 20 types, 7,000 rooms or stays of 180 nights.
  The slowest took 48 s.
- **Files:** a byte order mark, CR and CRLF, Latin-1, empty files, short and long rows, blank and
  repeated columns, formulas, commas and newlines in names, NaN and -0, the years 0 and 9999, a
  link, a pipe, a folder, the same bookings twice, the command's own output as input, and a full
  disk.

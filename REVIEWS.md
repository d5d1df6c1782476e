# Reviews

## 2027-01-09, a second look, at cfbad27

Two more bugs were found. The code is the same as in the review below, so its bug still stands.

### Bug 1: a year of stays by the week gave no plan in 35 minutes

An apartment hotel has 113 rooms in four types, and sells one to four weeks at two rates. This
script prints its forecast of 11,680 rows, all well within the input's limits:

    import datetime, random
    rng = random.Random(2)
    print("arrival,nights,room_type,rate,price,demand,deviation")
    for day in range(365):
        arrival = datetime.date(2027, 3, 1) + datetime.timedelta(day)
        for nights in 7, 14, 21, 28:
            for rank, rooms in enumerate([60, 30, 15, 8]):
                for rate, share in ("flex", 1), ("saver", 0.8):
                    demand = rooms / 70 * 0.9 * rng.uniform(0.4, 1.6)
                    price = (100 + 40 * rank) * share * rng.uniform(0.9, 1.1)
                    print(f"{arrival},{nights},t{rank},{rate},{price:.2f},{demand:.3f},")

    rooms.csv
    room_type,rank,rooms
    t0,0,60
    t1,1,30
    t2,2,15
    t3,3,8

Run `roomnight rooms.csv forecast.csv`, with no bookings or options.

- **The right answer:** a plan, in seconds or at worst the "several minutes" that README.md allows
  for 30,000 rows of longer stays. The same files take 20 to 40 s with `--together`, which README.md
  says is the slower way. The first 180 days alone take 4 s.
- **What it did:** the released build kept a core busy and printed nothing, until I stopped it after
  35 minutes. I don't know whether it would ever finish.

It isn't one unlucky draw. Of the seeds 1 to 9, seven ran past 150 s. Seed 1 finished in 6 minutes,
seed 9 in 90 s and seed 3 in 20 s. With seed 2, the first 270 days take about a minute, and
reversing the rows also ran past 150 s.

### Bug 2: the allotments can miss revenue that whole rooms would earn

    rooms.csv                 forecast.csv
    room_type,rank,rooms      arrival,nights,room_type,rate,price,demand,deviation
    standard,1,1              2027-03-01,3,deluxe,flex,150,1,0
    deluxe,2,1                2027-03-02,5,standard,flex,100,1,0
    suite,3,1                 2027-03-03,6,deluxe,flex,150,1,0
                              2027-03-06,3,standard,flex,200,1,0
                              2027-03-08,3,suite,flex,300,1,0

Run `roomnight rooms.csv forecast.csv`.

- **The right answer:** 2900.00, which is the ceiling that it prints. Allot a room to each of the
  last four rows, with the guest of 2 March in the suite. The program finds just that plan if the
  first row is deleted. README.md says that any gap below the ceiling "comes from rounding to whole
  rooms and cents", but here whole rooms leave no gap.
- **What it did:** it allotted 2450.00, which is 16% less. The certain guest of 3 March, who pays
  900.00, is `open` but has no room, while the suite is empty from 1 to 7 March.

The order of the rows can decide it too. With one standard room and one suite, this forecast earns
2900.00, and with its first two rows swapped it earns 2450.00:

    arrival,nights,room_type,rate,price,demand,deviation
    2027-03-01,2,standard,flex,250,1,0
    2027-03-01,5,standard,flex,150,1,0
    2027-03-02,2,suite,flex,250,1,0
    2027-03-03,4,suite,flex,300,1,0
    2027-03-04,4,standard,flex,300,1,0

It's rare, and usually small: I searched for these two. Of 2,000 drawn fortnights with certain
demand, in hotels of 7 to 35 rooms, 14 fell short of the best whole rooms, by at most 0.6%.

### For the owner to decide
- **A rate's name can change in the table that a booking system loads.** `--csv limits` writes the
  rate `+BB` as `'+BB`, as NOTES.md and the ticket ask, to keep a spreadsheet from running it. A
  booking system wouldn't know that name. Should the limits keep names as they are?

### What was tried
- **Prices:** 9,670 small hotels with bookings and rooms out of service, half with `--together`,
  were solved again by a separate program with its own steps. Every bid price matched to the cent,
  evenness included, and so did the shared revenue.
- **Allotments:** 32,000 hotels with certain demand were compared with the best in whole rooms,
  which found bug 2.
- **Bookings that fit only if rooms may be split,** which the review below couldn't find: five sets
  of 16 to 120 bookings were built, and each was refused within 5 s. So was the smallest, before or
  after a tight year. A separate search agreed that some 80,000 other tight sets fit.
- **Upgrades:** nobody was upgraded past a free type, in 2,400 seasons of up to 12 types, or in
  1,865 years that repeat a fortnight whose best placing splits rooms.
- **Time:** 48 runs of a year of README.md's size, with flat, tied, certain or 17-digit demand, in
  hotels of 11 and 300 rooms, took 4 to 70 s. Stays of every length up to a fortnight took 90 s or
  so, and 30,000 rows spread over three years took 2 to 4 minutes (over 170 s with `--together`,
  when stopped).
- **Files and options:** prices with commas, signs or exponents, dates with times and zones, `NA`,
  stray quotes, semicolons, UTF-16, two files joined, files given in the wrong place, and escape
  codes in names. Each was read rightly or refused.

## 2027-01-09, at 444093f

One small bug was found, in a tie between upgrades. Nothing panicked or hung.

### Bug: a row with no demand, on other dates, can take a stay off sale

    rooms.csv                 bookings.csv
    room_type,rank,rooms      arrival,nights,room_type,rooms
    standard,1,1              2027-03-01,2,standard,1
    suite,2,1                 2027-03-02,2,standard,1

    forecast.csv
    arrival,nights,room_type,rate,price,demand,deviation
    2027-03-01,1,suite,flex,1000,1,0

Run `roomnight rooms.csv forecast.csv --bookings bookings.csv`. The booking of 2 March is upgraded,
the suite on 1 March is `open` with one room allotted, and the expected revenue is 1000.00. Then add
this row to the forecast, and run it again:

    2027-02-15,7,standard,whatif,100,0,

- **The right answer:** March's plan stays as it was. README.md offers a demand of 0 as the way to
  weigh a stay, and says that it "takes no rooms". This one shares no night with any other row or
  booking. Either booking may be upgraded, but such a row shouldn't change which.
- **What it did:** it upgraded the booking of 1 March instead. The suite stay became `full`, its
  line in `--csv limits` became `closed`, and the expected revenue fell to 0.00, with no warning.

It's rare. The same row with 1 to 4 nights changes nothing, and nor did 60 such rows in oversold
months of a 35-room hotel.

### For the owner to decide
These are gaps that README.md or NOTES.md names, and that can cost money. The first three have 10
rooms, and 20 certain guests for Tuesday alone at 250.

1. **The limits can shut out the stay that the plan is built on.** Monday's saver at 100 has no
   demand for 1 or 2 nights, and 10 certain guests for 3. The stays table has open, closed and open,
   and allots all ten rooms to the 3 nights. The limits are `1,1,open`, so only the stay that nobody
   wants is sold. Should the range with the most allotted revenue be kept instead?
2. **A skipped length can do so when no forecast stay is closed.** Monday's saver at 100 has 1
   certain guest for 1 night, and 9 for 7 nights. Both stays are open, and the week has a margin of
   350.00 and nine rooms. The limits are `1,1,open`, since 2 nights wouldn't cover Tuesday. The
   stays table has no line that shows why.
3. **Nothing marks such a line.** In both cases the command exits with 0 and gives no warning, so
   the analyst still has to compare the tables by eye. Should it name the open stays that it left
   out?
4. **Upgrades take no account of the forecast, even on a tie.** In the bug's hotel, move the suite's
   guest to 3 March. That stay is `full`, although upgrading the other booking, for just as many
   nights, would earn the 1000.00. NOTES.md allows this. Should demand settle such ties?

Three gaps that the owner has already accepted are as documented:
- The search for the fewest upgrades stops early. The week in the test "one guest goes up two types"
  needs one upgrade, and 52 of those weeks got 99.
- Without `--together`, 100 small rows at 200.00 to 200.99 give a bid price of 49.75.
- An open night at 200 can displace a stay that's worth 400.

### What was tried
- **Prices and limits:** 1,200 drawn hotels, of up to five types and 40 days, with and without
  `--together`. Reversing time (without it), or reversing the rows and adding stays on other dates
  (with it), moved no price by over a cent. Every limits table matched a separate search of all
  pairs of lengths.
- **Bookings:** over 2,000 tight hotels, of up to eight types and four years. None that was built to
  fit was refused, and nobody was upgraded past a free type. The slowest took 28 s. No bookings were
  found that fit only if rooms may be split, so refusing those wasn't tried.
- **Size:** 7,500 small forecasts that mix the input's limits with demands and deviations down to
  1e-300, and 23 large ones, with up to 61,000 rows, 20 types, 7,000 rooms or stays of 180 nights.
  The slowest took 48 s.
- **Files:** a byte order mark, CR and CRLF, Latin-1, empty files, short and long rows, blank and
  repeated columns, formulas, commas and newlines in names, NaN and -0, the years 0 and 9999, a
  link, a pipe, a folder, the same bookings twice, the command's own output as input, and a full
  disk.

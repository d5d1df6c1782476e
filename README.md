# roomnight

roomnight helps a hotel's revenue analyst decide which stays to keep on sale. A full Tuesday can
block a guest who would have stayed all week, so the dearest night isn't always the best sale. You
give it your rooms, your bookings and a forecast of demand, and it weighs all the nights together.

It works out two things:
- A **bid price** is the least that a room should earn on one night, given who else may still want
  it. A stay is worth selling if its revenue covers the bid prices of all its nights.
- An **allotment** is the number of whole rooms that the plan sets aside for one kind of stay. The
  allotments show one good way to fill the hotel, and never exceed the rooms that are left.

Existing bookings are always honored. A guest may be upgraded, but is never moved to a lower room.

## Run it
From this folder, build the command and run it on the example hotel:

    stet release -o out/roomnight
    out/roomnight example/rooms.csv example/forecast.csv --bookings example/bookings.csv

It prints this page:

    Stays on sale: 6 of 8
    Booked rooms honored: 14, of which 0 upgraded
    Expected revenue from the allotments: 6133.15
    No allotments could expect more than: 6133.15

    Bid prices
    night       day  room_type  rooms  booked  left  allotted  bid_price
    2027-03-01  Mon  standard      20       6    14        14       5.39
    2027-03-01  Mon  suite          4       0     4         4       5.39
    2027-03-02  Tue  standard      20      13     7         7     210.51
    2027-03-02  Tue  suite          4       1     3         3     210.51
    2027-03-03  Wed  standard      20       6    14        14      68.52
    2027-03-03  Wed  suite          4       1     3         3      68.52
    2027-03-04  Thu  standard      20       0    20        17       0.00
    2027-03-04  Thu  suite          4       0     4         0       0.00

    Stays
    arrival     nights  room_type  rate   revenue  bid_total  margin  priced_as  status  allotted  upgrades
    2027-03-01       1  standard   flex    130.00       5.39  124.61  standard   open          15  4 to suite
    2027-03-01       4  standard   long    340.00     284.42   55.58  standard   open           3
    2027-03-02       1  standard   flex    240.00     210.51   29.49  standard   open           5  1 to suite
    2027-03-02       1  standard   saver   150.00     210.51  -60.51  standard   closed         0
    2027-03-02       1  suite      flex    390.00     210.51  179.49  suite      open           2
    2027-03-02       2  standard   saver   190.00     279.03  -89.03  standard   closed         0
    2027-03-03       1  standard   flex    130.00      68.52   61.48  standard   open          14  3 to suite
    2027-03-04       1  standard   flex    110.00       0.00  110.00  standard   open          14

The first table says that a room on Tuesday is worth 210.51. In the second, `bid_total` adds up each
stay's bid prices, and its `status` says whether to sell it. Tuesday alone at 150.00 is `closed`.
Four nights at only 85 a night are `open`, since their 340.00 covers 284.42. A stay that has no room
is `full`. If a room type is oversold, a third table lists the bookings to upgrade.

**Sell by the statuses, and don't use the allotments as caps.** With requests drawn at random for a
hotel of 150 rooms, using them as caps earned 18 to 29% less than taking every request.

For one table as CSV, add `--csv nights`, `--csv stays` or `--csv upgrades`.

## Use your own hotel
Each file is CSV with a header, like those in example/. Dates are written as 2027-03-02.

| File | Columns | Meaning |
|-|-|-|
| Rooms | room_type, rank, rooms | A higher rank is a better room. |
| Forecast | arrival, nights, room_type, rate, price, demand, deviation | `rate` is a name, and `price` is for one night. `demand` is the mean number of rooms still to be asked for. `deviation` is its standard deviation. Write 0 if the demand is certain, or leave it blank if guests come at random (Poisson demand). |
| `--bookings` | arrival, nights, room_type, rooms | These rooms are already sold. |
| `--out-of-service` | night, room_type, rooms | These rooms can't be used that night. |

To weigh a stay that isn't forecast, add it with a demand of 0. It gets a status of its own, and
changes no other stay's.

## Get limits for a booking system
A booking system takes a shortest and a longest stay for each arrival, room type and rate, and sells
any stay within them. Those are the rate's **limits**, and `--csv limits` prints them:

    out/roomnight example/small-rooms.csv example/lengths-forecast.csv --csv limits

    arrival,room_type,rate,min_nights,max_nights,status
    2027-03-01,standard,saver,3,4,open
    2027-03-02,standard,flex,1,2,open
    2027-03-02,standard,tour,,,closed
    roomnight: open stays left out of 2027-03-01 standard saver: nights 1

The limits never take in a closed stay, so they can leave out an open one. Here Tuesday is worth
250.00, so Monday's saver at 100 a night is open for 1, 3 and 4 nights, but closed for 2. The last
line, which goes to standard error, names what was left out.

**The limits can earn less than the statuses.** In a fortnight with a one-night event each week,
with requests drawn for a hotel of 150 rooms, they earned 2 to 4% less than selling every open stay.

## Price many small forecasts together
If each day has dozens of stays and prices, most with a guest or less, the bid prices come out too
low. Each row is a long shot, although together they're sure to come. `--together` allows for that:

    out/roomnight example/small-rooms.csv example/small-forecast.csv --together

That prints [example/together.txt](example/together.txt). There are two rooms, a guest each at 200,
190 and 180, and two at 125. The option raises the bid price from 120.10 to 146.99, which closes the
rate of 125. Leave it off if the forecast has only a few large rows.

## What's proved, and what's only tested
The compiler proves these for any plan that's made, with or without `--together`:
- The rooms left are exactly those that the bookings don't hold. A night has a bid price in each
  room type that has a room left, and in no other.
- A stay is open if, and only if, its revenue covers the bid prices of all its nights, in one room
  type that's no lower than its own. It's full if, and only if, no such type has a room on all of
  them. Otherwise it's priced in the cheapest one that does, or the lowest of those that tie.
- The limits take in no forecast stay that's closed or full.

These are checked on every run, in whole numbers. It's proved that no plan is made without passing
the checks, and one that failed would stop the program:
- Every existing booking has its rooms on all its nights, in types that the hotel has.
- The allotments go only to open stays, and fit in the rooms left, so no room is promised twice.
- Nobody is in a lower room type than they asked for.

**No proof says that a bid price is the right amount,** that the allotments are the best, or that a
plan is made at all. Those are only tested, and so are reading the files and most of the printing.
[The last section](#proofs-and-tests-in-detail) has the details.

That's all you need to start. To change the program, read [DESIGN.md](DESIGN.md) next.

## The finer rules
A few more, about rounding, ties and the largest inputs, are in [NOTES.md](NOTES.md).

### Files, exit codes and time
Every column has to be there. Others are ignored, but no two may have the same name. `--bookings`
and `--out-of-service` can be repeated, and the rooms in all their files add up. The options can all
be combined.

In every CSV table, a name that looks like a formula gets a `'` before it, so that a spreadsheet
won't run it. **A booking system won't know the rate `+BB` as `'+BB`,** so take the `'` off before
you load the limits, or rename the rate.

The command exits with 1 if the bookings can't all be honored, with 2 for a mistake in a file or an
option, and with 3 if it can't write its output.

A year of 30,000 forecast rows, with four room types and stays of up to a week, takes five to ten
seconds. A year of 12,000 rows, with stays of one to four weeks, takes ten to forty. With eight
types, or stays of every length up to a fortnight, it can take several minutes. It can take longer
still if many types are so oversold that half of the bookings need an upgrade, or if a stay that
fills the hotel lasts for many years. `--together` takes about twice as long, and more if a demand
or a deviation has hundreds of decimal places.

### Pools and steps
Rows with the same arrival, nights, room type and price are one **pool**, whatever their rates are
called. Their means add up. The pool is Poisson if every deviation is blank. Otherwise the variances
add up too, and a blank row's variance is its mean.

Each further room is less likely to sell, so a pool's demand becomes **steps** of falling expected
revenue. One linear program shares the rooms among all the steps, and in it a room may be split.

A row with no demand joins no pool and takes no rooms. It gets its own line and nights, and counts
in its own rate's limits, but changes no other bid price, status or allotment, and no total.

### Bid prices
The bid prices are the linear program's shadow prices. Often many sets of them solve it, as when
nights are only wanted together. Of those with the highest total, the most even is taken: the one
whose lowest price is highest, then whose next lowest is highest, and so on, over every night and
room type that has a room left. Each price is then rounded down to a cent. Where the bookings leave
no room, the price is shown as `full`.

So a week that's worth 1,393.00 puts 199.00 on each night. Evenness never overrides the demand: if
guests would pay 400 for the middle night of a stay that's worth 600, that night keeps its 400.00,
and its neighbors get 100.00 each.

In the linear program, a bid price is no more than the expected revenue that would be lost with one
room fewer that night. To within a cent, it's no less than what one more room would add. A closed
stay would displace more than it pays, but so can an open one. Say that there's one room, and one
guest who is certain to want it for two nights at 200. Each night is priced at 200.00, so a single
night is open at 200, although selling it would lose the 400.

Without `--together`, pools are valued apart. With 10 rooms, and 20 guests expected at 200, the bid
price is 199.00, even from a hundred rows of 0.2 guests. But if those rows' prices run from 200.00
to 200.99, a rate of 50 with 20 guests stays open, and is allotted all ten rooms.

### Allotments and upgrades
In the stays table, `priced_as` is the room type whose bid prices are in `bid_total`, and `upgrades`
says how many of the allotted rooms are of a better type. The forecast plays no part in which
existing bookings are upgraded, even on a tie.

A pool's rooms are shown among its rows in proportion to their demand. Each row gets the whole part
of its share, and the rest go one each to the largest remainders, the earlier row first on a tie.

With up to three room types, ten rooms in all and ten forecast rows that have demand, the allotments
earn the most that whole rooms can among the open stays, with `--together` too. Of plans that earn
the same, they have the fewest upgraded nights. **A larger forecast may fall short,** since it gets
only a quick search, and the larger it is, the fewer plans are tried.

The page gives the allotments' expected revenue, and a ceiling that no allotments could beat. The
ceiling lets rooms be split, and has rounded prices, so even the best allotments can be below it.

### Limits
The limits aren't on the page. Their table has a line for each arrival, room type and rate, in the
order in which they first appear in the forecast. The room type is the one that was asked for.

Both limits are open stays in the forecast, whether or not they have demand or rooms allotted. If
none is open, both are blank and the status is `closed`, even if the stays are all `full`.

Of a rate's unbroken ranges of open stays, the one that's worth the most is kept. Its worth is each
row's demand times its revenue, added up exactly. On a tie, as in the example, it's the range with
the most open stays, and then the one with the shorter stays.

A length that the forecast skips, such as 5 nights between rows for 3 and 7, is weighed at the lower
nightly price of those two rows. It adds no worth, and if it wouldn't be open, it breaks the range.
To give it a price of its own, add it with a demand of 0.

Each line that leaves out open stays is named on standard error, in the table's order, with every
such length in the forecast, whether or not it has demand. The exit code is still 0.

### Crowds
With `--together`, the pools that arrive on one day are a **crowd**, whatever their length, room
type or price, and even if their stay is `full`. A certain pool joins none, and keeps its steps.

A pool's **share** is its variance divided by the crowd's, and each of its steps is for that share
of a room. They're valued as usual, but with the pool's mean divided by its share. That demand is
Poisson if the whole crowd is, and otherwise has the crowd's deviation. In the example, the guest at
200 has steps of a fifth of a room. The third is valued at 175.07, which is 200 times the chance
that at least three of the five come.

The linear program uses these steps, so the rules for bid prices are then about them. The allotments
are still made from each pool's own whole-room steps, among the open stays, and their revenue is far
below what a hotel earns by selling whatever is open. So in place of the ceiling, the page gives the
**shared revenue**, which is the most that the shared steps earn in the linear program.

That's a hopeful estimate, and no promise, since a small dear rate in a large crowd looks surer than
it is. Take one room, with 1 guest expected at 400 and 99 at 100. Holding it for the dear guest
earns 252.85 on average, but the shared revenue is 384.06.

### Proofs and tests in detail
These are proved of the limits:
- They list each arrival, room type and rate in the forecast once, and no other.
- A rate is closed if, and only if, none of its stays is open. Otherwise its two limits are lengths
  in its forecast.
- An open stay is either within its limits or in its rate's list of those left out, and no other
  stay is in that list. Writing the list on standard error is only tested.
- Where a rate's range is chosen, no other unbroken range of its open stays is worth more. Working
  out each row's worth, handing the rows and the range on, and the tie-breaks are only tested.
- A skipped length within the limits would be open at the rate's highest nightly price for that
  arrival and room type. That it's open at its neighbors' lower price is only tested.

These are proved of pools, steps and crowds, as they're made. That they then reach the solver, with
none lost or counted twice, is only tested.
- Each row that has demand is in a pool, and a pool has only rows of one stay and price.
- A pool's steps never rise, and none is worth more than the stay pays, with `--together` too.
- Each uncertain pool is sorted into the crowd for its own day and no other, and a certain pool into
  none.

Of the printing, the proofs cover only which values go in a stay's `status`, `priced_as` and
`bid_total`, which is the sum of that type's bid prices, and in the limits' `min_nights`,
`max_nights` and `status`. Dates, names and writing an amount as text are only tested, and so is
taking off the rooms that are out of service. So are all of these:
- The amounts of the bid prices, the rules for them above, and the ceiling. A separate, plain solver
  solves small hotels of up to five room types again, and checks that their prices are the most
  even. It does that with `--together` too.
- The expected revenue, and that the allotments earn close to the ceiling. In small hotels, trying
  every placing finds none that earns more, or as much with fewer upgraded nights.
- That bookings are refused only when they can't fit, and upgraded only past types that are sold
  out. In small hotels over a week, trying every placing finds none with fewer upgraded nights. Over
  many tight weeks there can be more than are needed.
- That the forecast doesn't change which bookings are upgraded, and that a row with no demand
  changes no other line or total.
- That all the rows of one stay and price are in the same pool, adding up their demand, sharing its
  rooms, the chances behind its steps, and that splitting a row changes no bid price.
- With `--together`, which pools are certain, the shares, the steps, the shared revenue, that no
  guest is lost or invented, and that crowds of one pool change nothing.
- The order of the limits, and which range they keep, against trying every pair of lengths.
- That the solver finishes. It's run on seasons that are full of ties, at every size of price, and
  on years of stays by the week, whose prices have to be the same in any order of rows.
  slow/weeks.sh has more such years, and is run by hand.

A script also audits a year's printed tables against the rules, with steps of its own. It finds the
prices and the allotments within 0.01% of the best, in revenue. With `--together`, it finds the
prices and the shared revenue within 0.0001%.

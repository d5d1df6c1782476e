# roomnight

Works out what each hotel night is worth, so that a cheap long stay can be weighed against a dear
short one. It turns each demand forecast into steps of falling expected revenue, and solves one
linear program across all nights, with upgrades. It prints each night's bid price, which stays to
keep on sale, and how many rooms to allot to each.

    stet release -o out/roomnight
    out/roomnight example/rooms.csv example/forecast.csv --bookings example/bookings.csv

That prints [example/plan.txt](example/plan.txt). A room on Tuesday is worth 210.51, so four nights
at 85 stay on sale, while Tuesday alone at 150 is closed. For one table as CSV, add `--csv nights`,
`--csv stays` or `--csv upgrades`. For a booking system, `--csv limits` gives each rate's shortest
and longest stay. If the forecast has many small rows, add `--together`. Both are explained below.

## What it reads
Each file is CSV with a header. Every column below has to be there, and others are ignored, but no
two may have the same name. Dates are written as 2027-03-02.

| File | Columns | |
|-|-|-|
| ROOMS | room_type, rank, rooms | A higher rank is a better room. |
| FORECAST | arrival, nights, room_type, rate, price, demand, deviation | `rate` is a name, and `price` is for one night. `demand` is the mean number of rooms still to be asked for. `deviation` is its standard deviation: blank for Poisson demand, and 0 if it's certain. |
| `--bookings` | arrival, nights, room_type, rooms | What's already sold. |
| `--out-of-service` | night, room_type, rooms | Rooms that can't be used that night. |

`--bookings` and `--out-of-service` can be repeated, and the rooms in all their files add up.

Rows with the same arrival, nights, room type and price are one **pool**, whatever their rates are
called, and the steps are made for the pool. Their means add up. The pool is Poisson if every
deviation is blank. Otherwise the variances add up too, and a blank row's variance is its mean.

To weigh a stay that isn't forecast, add it with a demand of 0. It joins no pool and takes no rooms.
It gets its own line and nights, and counts in its own rate's limits, but changes no other bid
price, status or allotment, and no total of revenue.

## What it prints
- **Bid prices.** For each night and room type, the least that a sale should earn (see below). It's
  `full` if the bookings leave no room.
- **Stays.** `bid_total` adds up the stay's bid prices in `priced_as`, the cheapest room type, its
  own or better, that has a room on all its nights. The stay is `open` if its revenue covers that,
  `closed` if not, and `full` if there's no such type. `allotted` is the whole rooms held for it,
  and `upgrades` says how many of those are of a better type. Each row keeps its own line, and a
  pool's rooms are shown among its rows in proportion to their demand. Each gets the whole part of
  its share, and the rest go one each to the largest remainders, the earlier row first on a tie.
- **Existing bookings to upgrade,** where a type is oversold. The forecast plays no part in which
  they are, even on a tie.
- **The allotments' expected revenue,** and a ceiling that no allotments could beat. The ceiling
  lets rooms be split, and has rounded prices, so even the best allotments can be below it. With
  `--together`, the shared revenue takes the ceiling's place.

With up to three room types, ten rooms in all and ten forecast rows that have demand, the allotments
earn the most that whole rooms can among the open stays, with `--together` too. Of plans that earn
the same, they have the fewest upgraded nights. **A larger forecast may fall short:** it gets only a
quick search for better allotments, and the larger it is, the fewer are tried.

It exits with 1 if the bookings can't all be honored, with 2 for a mistake in a file or an option,
and with 3 if it can't write its output.

A year of 30,000 forecast rows, with four room types and stays of up to a week, takes five to ten
seconds. A year of 12,000 rows, with stays of one to four weeks, takes ten to forty. With eight
types, or stays of every length up to a fortnight, it takes from a few seconds to several minutes.
It can take longer still if many types are so oversold that half of the bookings need an upgrade, or
if a stay that fills the hotel lasts for many years. `--together` takes about twice as long, and
more if a demand or a deviation has hundreds of decimal places.

## Each rate's shortest and longest stay
A booking system takes a shortest and a longest stay for each arrival, room type and rate, and sells
any stay within them. `--csv limits` prints those, from the statuses in the stays table. It works
with all the other options, and isn't on the page.

    out/roomnight example/small-rooms.csv example/lengths-forecast.csv --csv limits

That prints [example/limits.csv](example/limits.csv):

    arrival,room_type,rate,min_nights,max_nights,status
    2027-03-01,standard,saver,3,4,open
    2027-03-02,standard,flex,1,2,open
    2027-03-02,standard,tour,,,closed

And on standard error:

    roomnight: open stays left out of 2027-03-01 standard saver: nights 1

- There's a line for each arrival, room type and rate, in the order in which they first appear in
  the forecast. The room type is the one that was asked for, however the stay is priced.
- Both limits are open stays in the forecast, whether or not they have demand or rooms allotted. If
  none is open, both are blank and the status is `closed`, even if they're all `full`.
- **The limits never take in a closed stay, so they can leave out an open one.** Above, Tuesday is
  worth 250.00, so Monday's saver at 100 a night is open for 1, 3 and 4 nights, and closed for 2.
  Limits of 1 to 4 would sell the two nights at a loss.
- Of the unbroken ranges of open stays, the one that's worth the most is kept. Its worth is each
  row's demand times its revenue, added up exactly over the rate's forecast rows within it. On a
  tie, as above, it's the range with the most open stays, and then the one with the shorter stays.
- A length that the forecast skips, such as 5 nights between rows for 3 and 7, is weighed at the
  lower nightly price of those two rows. If it wouldn't be open, it breaks the range too. It adds no
  worth. To give it a price of its own, add it with a demand of 0.
- Each line that leaves out open stays is named on standard error, in the table's order, with every
  such length in the forecast, whether or not it has demand. The exit code is still 0.
- **A name that looks like a formula gets a `'` before it,** here as in every CSV table, so that a
  spreadsheet won't run it. The rate `+BB` is written as `'+BB`, which a booking system won't know.
  Take the `'` off before you load the table, or rename the rate.

## What a bid price means
The bid prices are the linear program's shadow prices. Often many sets of them solve it, as when
nights are only wanted together. Those with the highest total are kept, and of those the most even
is taken: the one whose lowest price is highest, then whose next lowest is highest, and so on, over
every night and room type that has a room left. Each price is then rounded down to a cent.

So a week that's worth 1,393.00 puts 199.00 on each night. Evenness never overrides the demand: if
guests would pay 400 for the middle night of a stay that's worth 600, that night keeps its 400.00,
and its neighbors get 100.00 each.

In the linear program, where rooms may be split:
- A bid price is no more than the expected revenue that would be lost with one room fewer that
  night. To within a cent, it's no less than what one more room would add.
- A closed stay would displace more expected revenue than it pays.

An open stay can still displace more than it pays, since a night's price is only its share of the
stays that it could block. Say that there's one room, and the only demand is a guest who is certain
to want it for two nights at 200 a night. Each night is priced at 200.00. So a stay of one night is
open at 200, although selling it would lose the 400.

Without `--together`, different stays and prices are valued apart. If demand is split among many,
with less than a guest or so each, every step is a long shot, and the bid prices come out low. With
10 rooms, and 20 guests expected at 200, the bid price is 199.00, even from a hundred rows of 0.2
guests. But if those rows' prices run from 200.00 to 200.99, a rate of 50 with 20 guests stays open,
and is allotted all ten rooms.

## Pricing a day's arrivals together
Use `--together` when each day has dozens of stays and prices, most with a guest or less. Each is a
long shot, but together they're sure to come. It works with all the other options.

    out/roomnight example/small-rooms.csv example/small-forecast.csv --together

That prints [example/together.txt](example/together.txt). There are two rooms, a guest each at 200,
190 and 180, and two at 125. The option raises the bid price from 120.10 to 146.99, which closes the
rate of 125.

- The pools that arrive on one day are a **crowd**, whatever their length, room type or price, and
  even if their stay is `full`. A certain pool joins none, and keeps its whole-room steps.
- A pool's **share** is its variance divided by the crowd's, and each of its steps is for that share
  of a room. They're valued as usual, but with the pool's mean divided by its share. That demand is
  Poisson if the whole crowd is, and otherwise has the crowd's deviation. In the example, the guest
  at 200 has steps of a fifth of a room. The third is valued at 175.07, which is 200 times the
  chance that at least three of the five come.
- The linear program uses these steps, so "What a bid price means" is then about them. Allotments are
  still whole rooms, made from each pool's own whole-room steps, among the stays that are open.
- The allotments' revenue is far below what a hotel earns by selling whatever is open. So the page
  gives the **shared revenue** too, which is the most that these steps earn in the linear program.

It has two limits:
- The shared revenue is a hopeful estimate, and no promise.
- A forecast of only a few large rows is better priced without the option, since a small dear rate
  in a large crowd looks surer than it is. Take one room, with 1 guest expected at 400 and 99 at
  100. Holding it for the dear guest earns 252.85 on average, but the shared revenue is 384.06.

## How far to trust it
**Proved,** of any plan that's made, with or without `--together`:
- The rooms left are exactly those that the bookings don't hold. A night has a bid price in each
  room type that has a room left, and in no other.
- A stay is open if, and only if, its revenue covers the bid prices of all its nights, in one room
  type that's no lower than its own.
- A stay is `full` if, and only if, no such type has a room left on all its nights. Otherwise
  `priced_as` is the cheapest type that does, or the lowest of those that tie, and `bid_total` is
  the sum of its bid prices.

**Proved of the limits:**
- They list each arrival, room type and rate in the forecast once, and no other.
- A rate is closed if, and only if, none of its stays is open.
- An open rate's two limits are lengths in its forecast, and each of its forecast stays within them
  is open.
- Every open stay is within its limits, or is in its rate's list of those left out, and no other
  stay is in that list. Writing the list on standard error is only tested.
- Where a rate's range is chosen, no other unbroken range of its open stays is worth more. Working
  out each row's worth, handing the rows and the range on, and the tie-breaks are only tested.
- A length within them that the forecast skips would be open at the rate's highest nightly price for
  that arrival and room type. That it's open at its neighbors' lower price is only tested.

**Proved of pools, steps and crowds,** as they're made. That they then reach the solver, with none
lost or counted twice, is only tested.
- Each row that has demand is in a pool, and a pool has only rows of one stay and price.
- A pool's steps never rise, and none is worth more than the stay pays, with `--together` too.
- Each uncertain pool is sorted into the crowd for its own day of arrival and no other, and a
  certain pool into none.

No proof says that a bid price is the right amount. Nor do the proofs cover reading the files, which
includes taking off the rooms that are out of service, or that a plan is made at all. Of the
printing, they cover only which values go in `status`, `priced_as` and `bid_total` in the stays
table, and in `min_nights`, `max_nights` and `status` in a line of the limits. The rest is only
tested, including each line's date and names, and writing an amount as text.

**Checked on every run,** in whole numbers. It's proved that no plan is made without passing these
checks, and one that failed would stop the program:
- Every existing booking has its rooms on all its nights, in types that the hotel has.
- The allotments fit in the rooms left on every night, so no room is promised twice.
- Nobody is in a lower room type than they asked for.
- Only open stays are allotted rooms.

**Only tested:**
- The amounts of the bid prices, all that "What a bid price means" says of them, and the ceiling.
  Small hotels of up to five room types are solved again by a separate, plain simplex method, which
  also checks that their prices are the most even.
- That bookings are refused only when they can't fit, and upgraded only past types that are sold
  out. In small hotels over a week, trying every placing finds none with fewer upgraded nights. Over
  many tight weeks there can be more than are needed.
- That the forecast doesn't change which bookings are upgraded, and that a row with no demand
  changes no other line or total.
- That the solver finishes. It's run on seasons that are full of ties, at every size of price, and
  on years of stays by the week, whose prices have to be the same in any order of rows. More such
  years are in slow/weeks.sh, which is run by hand.
- That all the rows of one stay and price are in the same pool, adding up their demand, sharing its
  rooms among them, and that splitting a row changes no bid price.
- With `--together`: which pools are certain, the shares, the sizes and values of the steps, the
  shared revenue, that no guest is lost or invented, and that crowds of one pool change nothing. The
  plain simplex method solves small hotels again this way too.
- The order of the limits, and the worths and tie-breaks that decide which range they keep. These
  are compared with trying every pair of lengths.
- The expected revenue, and that the allotments earn close to the ceiling. In small hotels, trying
  every placing finds none that earns more, or as much with fewer upgraded nights.
- The chances behind the steps.

A year's printed tables are also audited against the rules, by a script that works out its own steps
and finds that the prices and the allotments are within 0.01% of the best, in revenue. With
`--together`, it finds the prices and the shared revenue within 0.0001% of the best.

# roomnight

Works out what each hotel night is worth, so that a cheap long stay can be weighed against a dear
short one. It turns each demand forecast into steps of falling expected revenue, and solves one
linear program across all nights, with upgrades. It prints each night's bid price, which stays to
keep on sale, and how many rooms to allot to each.

    stet release -o out/roomnight
    out/roomnight example/rooms.csv example/forecast.csv --bookings example/bookings.csv

That prints [example/plan.txt](example/plan.txt). A room on Tuesday is worth 223.72, so four nights
at 85 stay on sale, while Tuesday alone at 150 is closed. For one table as CSV, add `--csv nights`,
`--csv stays` or `--csv upgrades`.

## What it reads
Each file is CSV with a header. Every column below has to be there, and others are ignored. Dates
are written as 2027-03-02.

| File | Columns | |
|-|-|-|
| ROOMS | room_type, rank, rooms | A higher rank is a better room. |
| FORECAST | arrival, nights, room_type, rate, price, demand, deviation | `rate` is a name, and `price` is for one night. `demand` is the mean number of rooms still to be asked for. `deviation` is its standard deviation: blank for Poisson demand, and 0 if it's certain. |
| `--bookings` | arrival, nights, room_type, rooms | What's already sold. |
| `--out-of-service` | night, room_type, rooms | Rooms that can't be used that night. |

To weigh a stay that isn't forecast, add it with a demand of 0, so that it takes no rooms.

## What it prints
- **Bid prices.** For each night and room type, the least that a sale should earn (see below). It's
  `full` if the bookings leave no room.
- **Stays.** `bid_total` adds up the stay's bid prices in `priced_as`, the cheapest room type, its
  own or better, that has a room on all its nights. The stay is `open` if its revenue covers that,
  `closed` if not, and `full` if there's no such type. `allotted` is the whole rooms held for it, and
  `upgrades` says how many of those are of a better type.
- **Existing bookings to upgrade,** where a type is oversold.
- **The allotments' expected revenue,** and a ceiling that no allotments could beat. Any gap comes
  from rounding to whole rooms and cents.

It exits with 1 if the bookings can't all be honored, with 2 for a mistake in a file or an option,
and with 3 if it can't write its output. A year of 30,000 forecast rows takes under ten seconds, and
one of 100,000 rows up to a minute.

## What a bid price means
The bid prices are the linear program's shadow prices, rounded down to a cent. So in that program,
where rooms may be split:
- A bid price is no more than the expected revenue that would be lost with one room fewer that
  night. To within a cent, it's no less than what one more room would add.
- A closed stay would displace more expected revenue than it pays.

An open stay can do so too, since a night's price can be well below what its last room earns. Say
that there's one room, and the only demand is a guest who is certain to want it for two nights at
200 a night. The two prices add up to 400.00, but the first night carries it all. So a stay of the
second night alone is open at 1.00, although selling it would lose the 400.

The steps value each forecast row by itself. If demand is split into many rows of less than a guest
or so each, every step is a long shot, and the bid prices come out low.

## How far to trust it
**Proved,** of the plan before it's printed:
- A stay is open if, and only if, its revenue covers the bid prices of all its nights, in one room
  type that's no lower than its own.
- A forecast's steps fall, and none is worth more than the stay pays.

**Checked on every run,** in whole numbers. It's proved that no plan is made without passing these
checks, and one that failed would stop the program:
- Every existing booking has its rooms on all its nights.
- The allotments fit in the rooms left on every night, so no room is promised twice.
- Nobody is in a lower room type than they asked for.
- Only open stays are allotted rooms.

**Only tested:** reading the files and printing the plan; the chances behind the steps; that the bid
prices, the expected revenue and its ceiling are right; that the allotments earn close to that
ceiling; and that bookings are refused only when they can't fit. Small hotels are compared with
trying every plan, and a year's printed tables are audited against the rules.

#!/usr/bin/env python3
"""Prices together a day of every mix of the smallest and largest demands, deviations and prices that are allowed."""
import itertools
from decimal import Decimal

import roomnight

AMOUNTS = ["5e-324", "1e-9", "4", "1000000"]
DEAREST = Decimal(10_000_000_000)

# Each of these takes a few seconds at most.
SECONDS_ALLOWED = 120


def page_for(rooms, rows):
    """Each row is a price, a demand and a deviation."""
    roomnight.write_rooms(["standard"], [rooms])
    roomnight.write_forecast(["2027-03-02", 1, "standard", rate, *row] for rate, row in enumerate(rows))
    return roomnight.run("--together", seconds_allowed=SECONDS_ALLOWED)


demands = list(itertools.product(AMOUNTS, ["", "0"] + AMOUNTS))
for rooms, dearest in itertools.product([1, 30, 1_000_000], [Decimal(200), DEAREST]):
    # The guests who are certain could fill the hotel at the lowest of the prices.
    rows = [(dearest - at, demand, deviation) for at, (demand, deviation) in enumerate(demands)]
    page = page_for(rooms, rows)
    shared, bid_price = Decimal(page[3].split()[-1]), Decimal(page[7].split()[-1])
    assert rows[-1][0] <= bid_price <= dearest, (rooms, bid_price)
    assert rooms * bid_price <= shared <= rooms * dearest, (rooms, bid_price, shared)

# A thousand rows each have a trillionth of the crowd, and millions of steps. There's room for all their guests.
rows = [(DEAREST / 1000 - at, 1, "") for at in range(1000)]
shared = Decimal(page_for(2000, rows + [(0, 1, 1_000_000)])[3].split()[-1])
assert abs(shared - sum(price for price, _, _ in rows)) <= Decimal("0.01"), shared

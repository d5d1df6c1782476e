#!/usr/bin/env python3
"""Runs the built program on seasons in which every day has the same forecast, so that ties are everywhere."""
import datetime
import random
import sys
from decimal import Decimal

import roomnight

FIRST_NIGHT = datetime.date(2027, 1, 1)
OPTIONS = sys.argv[1:]

# Each of these seasons takes a few seconds.
SECONDS_ALLOWED = 60


def write_season(rooms, days, longest, price):
    """The lowest type is in more demand than it has rooms, and the others in less."""
    types, rows = [f"type {rank}" for rank in range(len(rooms))], []
    for day in range(days):
        arrival = FIRST_NIGHT + datetime.timedelta(day)
        for nights in range(1, longest + 1):
            for rank, count in enumerate(rooms):
                demand = count * (0.84 if rank else 1.8) / sum(range(longest + 1))
                nightly = price * (5 + 2 * rank) // 5
                rows.append([arrival, nights, types[rank], "flex", nightly, f"{demand:.3f}", f"{demand**0.5:.2f}"])

    roomnight.write_rooms(types, rooms)
    roomnight.write_forecast(rows)


def expect_plan(**season):
    print(season, flush=True)
    write_season(**season)
    page = roomnight.run(*OPTIONS, seconds_allowed=SECONDS_ALLOWED)
    if "--together" in OPTIONS:
        assert page[3].startswith("Expected revenue if the rooms are shared: ")
        return

    revenue, ceiling = (Decimal(line.split()[-1]) for line in page[2:4])
    assert Decimal("0.999") * ceiling <= revenue <= ceiling, (revenue, ceiling)


expect_plan(rooms=[10, 6, 3], days=120, longest=14, price=100)
expect_plan(rooms=[19, 5, 3], days=136, longest=10, price=20_000_000)

# Whatever the currency, up to the dearest stay that's accepted, a season gets its plan.
rng = random.Random(1)
for digits in range(9):
    for _ in range(2):
        rooms = sorted((rng.randint(1, 20) for _ in range(3)), reverse=True)
        price = rng.randint(1, 5) * 10**digits
        expect_plan(rooms=rooms, days=rng.randint(120, 160), longest=rng.randint(7, 11), price=price)

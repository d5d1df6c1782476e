#!/usr/bin/env python3
"""Runs the built program on a year of stays by the week, whose prices depend on one another in long chains."""
import datetime
import random
import sys

import roomnight

FIRST_NIGHT = datetime.date(2027, 3, 1)
TYPES = ["t0", "t1", "t2", "t3"]
ROOMS = [60, 30, 15, 8]
SEEDS = [int(seed) for seed in sys.argv[1:]] or [2]

# Each year takes under half a minute alone.
SECONDS_ALLOWED = 150


def draw_year(rng):
    rows = []
    for day in range(365):
        arrival = FIRST_NIGHT + datetime.timedelta(day)
        for nights in 7, 14, 21, 28:
            for rank, rooms in enumerate(ROOMS):
                for rate, share in ("flex", 1), ("saver", 0.8):
                    demand = rooms / 70 * 0.9 * rng.uniform(0.4, 1.6)
                    price = (100 + 40 * rank) * share * rng.uniform(0.9, 1.1)
                    rows.append([arrival, nights, TYPES[rank], rate, f"{price:.2f}", f"{demand:.3f}", ""])

    return rows


def bid_prices(rows):
    roomnight.write_rooms(TYPES, ROOMS)
    roomnight.write_forecast(rows)
    return [row["bid_price"] for row in roomnight.table("nights", seconds_allowed=SECONDS_ALLOWED)]


# Only one set of prices is the most even. Rounding error that grew would differ with the order of the rows.
for seed in SEEDS:
    print("seed", seed, flush=True)
    rng = random.Random(seed)
    rows = draw_year(rng)
    prices = bid_prices(rows)
    assert len(prices) == (365 + 27) * len(ROOMS)
    rng.shuffle(rows)
    assert bid_prices(rows) == prices

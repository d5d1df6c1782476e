#!/usr/bin/env python3
"""Runs the built program on a year of stays by the week, whose prices depend on one another in long chains."""
import datetime
import os
import random
import subprocess
import sys

FIRST_NIGHT = datetime.date(2027, 3, 1)
ROOMS = [60, 30, 15, 8]
SEEDS = [int(seed) for seed in sys.argv[1:]] or [2]

# Each year takes under half a minute alone.
SECONDS_ALLOWED = 150


def draw_year(rng):
    rows = []
    for day in range(365):
        arrival = FIRST_NIGHT + datetime.timedelta(day)
        for nights in 7, 14, 21, 28:
            for rank, rooms in enumerate(ROOMS):
                for rate, share in ("flex", 1), ("saver", 0.8):
                    demand = rooms / 70 * 0.9 * rng.uniform(0.4, 1.6)
                    price = (100 + 40 * rank) * share * rng.uniform(0.9, 1.1)
                    rows.append(f"{arrival},{nights},t{rank},{rate},{price:.2f},{demand:.3f},")

    return rows


def bid_prices(rows):
    with open("rooms.csv", "w") as file:
        print("room_type,rank,rooms", file=file)
        for rank, rooms in enumerate(ROOMS):
            print(f"t{rank},{rank},{rooms}", file=file)

    with open("forecast.csv", "w") as file:
        print("arrival,nights,room_type,rate,price,demand,deviation", *rows, sep="\n", file=file)

    command = [os.environ["PROGRAM"], "rooms.csv", "forecast.csv", "--csv", "nights"]
    table = subprocess.check_output(command, text=True, timeout=SECONDS_ALLOWED)
    return [line.split(",")[-1] for line in table.splitlines()[1:]]


# Only one set of prices is the most even. Rounding error that grew would differ with the order of the rows.
for seed in SEEDS:
    print("seed", seed, flush=True)
    rng = random.Random(seed)
    rows = draw_year(rng)
    prices = bid_prices(rows)
    assert len(prices) == (365 + 27) * len(ROOMS)
    rng.shuffle(rows)
    assert bid_prices(rows) == prices

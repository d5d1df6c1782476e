#!/usr/bin/env python3
"""Runs the built program on a busy year, and checks the rules from nothing but its files and what it prints."""
import collections
import csv
import datetime
import io
import itertools
import math
import os
import random
import subprocess
from decimal import Decimal
from statistics import NormalDist

TYPES = ["standard", "superior", "deluxe", "suite"]
ROOMS = [160, 80, 40, 20]
FIRST_NIGHT = datetime.date(2027, 1, 1)


def write(name, header, rows):
    with open(name, "w", newline="") as file:
        csv.writer(file).writerows([header.split(",")] + rows)


def write_hotel():
    rng = random.Random(1)
    bookings, forecasts = [], []
    for day in range(365):
        arrival = FIRST_NIGHT + datetime.timedelta(day)
        for nights in range(1, 8):
            for rank, name in enumerate(TYPES):
                usual = ROOMS[rank] * 0.7**nights / 6
                # Standard rooms are oversold in the first month.
                bookings.append([arrival, nights, name, round(usual * (1.2 if day < 30 and rank == 0 else 0.3))])
                for rate in range(3):
                    price = (100 + 40 * rank) * (1 - 0.2 * rate) * rng.uniform(0.9, 1.1)
                    demand = usual * rng.uniform(0.2, 0.8)
                    deviation = "" if rate else f"{demand**0.5:.2f}"
                    forecasts.append([arrival, nights, name, rate, f"{price:.2f}", f"{demand:.3f}", deviation])

    # A wedding takes the rest of the suites, so that some stays are full.
    bookings.append([FIRST_NIGHT + datetime.timedelta(200), 3, "suite", 19])

    write("rooms.csv", "room_type,rank,rooms", [[name, rank, ROOMS[rank]] for rank, name in enumerate(TYPES)])
    write("bookings.csv", "arrival,nights,room_type,rooms", bookings)
    write("forecast.csv", "arrival,nights,room_type,rate,price,demand,deviation", forecasts)


def printed(section):
    command = [os.environ["PROGRAM"], "rooms.csv", "forecast.csv", "--bookings", "bookings.csv", "--csv", section]
    return list(csv.DictReader(io.StringIO(subprocess.check_output(command, text=True))))


def nights_of(row):
    arrival = datetime.date.fromisoformat(row["arrival"])
    return [str(arrival + datetime.timedelta(night)) for night in range(int(row["nights"]))]


def occupy(counts, row, room_type, rooms):
    for night in nights_of(row):
        counts[night, room_type] += rooms


def upgrades_of(row):
    return [upgrade.split(" to ") for upgrade in filter(None, row["upgrades"].split(", "))]


def move_upgrades(counts, row):
    for rooms, better in upgrades_of(row):
        assert TYPES.index(better) > TYPES.index(row["room_type"]), row
        occupy(counts, row, better, int(rooms))
        occupy(counts, row, row["room_type"], -int(rooms))


def chances(forecast):
    """Yields the chance that the first room sells, then the second, and so on."""
    mean = float(forecast["demand"])
    if not forecast["deviation"]:
        chance = 1
        for sold in itertools.count():
            chance -= math.exp(-mean) * mean**sold / math.factorial(sold)
            yield chance

    curve = NormalDist(mean, float(forecast["deviation"]))

    def guests_beyond(rooms):
        return (mean - rooms) * (1 - curve.cdf(rooms)) + curve.variance * curve.pdf(rooms)

    for sold in itertools.count():
        yield (guests_beyond(sold) - guests_beyond(sold + 1)) * mean / guests_beyond(0)


def steps(forecast):
    revenue = float(forecast["price"]) * int(forecast["nights"])
    return list(itertools.takewhile(lambda value: value > 0, (round(revenue * c, 2) for c in chances(forecast))))


write_hotel()
nights = {(row["night"], row["room_type"]): row for row in printed("nights")}
stays, upgrades = printed("stays"), printed("upgrades")
assert len(stays) == 365 * 7 * 4 * 3 and upgrades
assert {row["status"] for row in stays} == {"open", "closed", "full"}

booked, allotted = collections.Counter(), collections.Counter()
for row in csv.DictReader(open("bookings.csv")):
    occupy(booked, row, row["room_type"], int(row["rooms"]))
for row in upgrades:
    move_upgrades(booked, row)
    for _, better in upgrades_of(row):
        for passed in TYPES[TYPES.index(row["room_type"]) : TYPES.index(better)]:
            assert any(nights[night, passed]["left"] == "0" for night in nights_of(row)), row

for row in stays:
    totals = {}
    for name in TYPES[TYPES.index(row["room_type"]) :]:
        bids = [nights[night, name]["bid_price"] for night in nights_of(row)]
        if "full" not in bids:
            totals[name] = sum(map(Decimal, bids))

    assert (row["status"] == "open") == any(total <= Decimal(row["revenue"]) for total in totals.values()), row
    assert row["status"] == "open" or row["allotted"] == "0", row
    assert (row["status"] == "full") == (not totals), row
    if totals:
        assert Decimal(row["bid_total"]) == totals[row["priced_as"]] == min(totals.values()), row
        assert row["priced_as"] == min(totals, key=totals.get), row
        assert Decimal(row["margin"]) == Decimal(row["revenue"]) - Decimal(row["bid_total"]), row
    occupy(allotted, row, row["room_type"], int(row["allotted"]))
    move_upgrades(allotted, row)

for (night, name), row in nights.items():
    left = ROOMS[TYPES.index(name)] - booked[night, name]
    assert 0 <= allotted[night, name] <= left, row
    assert (int(row["left"]), int(row["allotted"])) == (left, allotted[night, name]), row
    assert (row["bid_price"] == "full") == (left == 0), row

# By duality, no allotments earn more than the rooms' bid prices plus the steps' margins over them.
# The two can only be close if both the prices and the allotments are nearly the best.
earned = 0
ceiling = sum(float(row["bid_price"]) * int(row["left"]) for row in nights.values() if row["bid_price"] != "full")
for forecast, row in zip(csv.DictReader(open("forecast.csv")), stays):
    values = steps(forecast)
    earned += sum(values[: int(row["allotted"])])
    if row["status"] != "full":
        ceiling += sum(max(value - float(row["bid_total"]), 0) for value in values)

assert 0.9999 * ceiling <= earned <= ceiling + 0.01, (earned, ceiling)

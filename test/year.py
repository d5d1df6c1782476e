#!/usr/bin/env python3
"""Runs the built program on a busy year, and checks the rules from nothing but what it prints."""
import collections
import csv
import datetime
import io
import os
import random
import subprocess
from decimal import Decimal

TYPES = ["standard", "superior", "deluxe", "suite"]
ROOMS = [160, 80, 40, 20]
FIRST_NIGHT = datetime.date(2027, 1, 1)


def write(name, header, rows):
    with open(name, "w", newline="") as file:
        csv.writer(file).writerows([header.split(",")] + rows)


def write_hotel():
    rng = random.Random(1)
    bookings, forecasts = [], []
    for day in range(365):
        arrival = FIRST_NIGHT + datetime.timedelta(day)
        for nights in range(1, 8):
            for rank, name in enumerate(TYPES):
                usual = ROOMS[rank] * 0.7**nights / 6
                # Standard rooms are oversold in the first month.
                bookings.append([arrival, nights, name, round(usual * (1.2 if day < 30 and rank == 0 else 0.3))])
                for rate in range(3):
                    price = (100 + 40 * rank) * (1 - 0.2 * rate) * rng.uniform(0.9, 1.1)
                    demand = usual * rng.uniform(0.2, 0.8)
                    deviation = "" if rate else f"{demand**0.5:.2f}"
                    forecasts.append([arrival, nights, name, rate, f"{price:.2f}", f"{demand:.3f}", deviation])

    write("rooms.csv", "room_type,rank,rooms", [[name, rank, ROOMS[rank]] for rank, name in enumerate(TYPES)])
    write("bookings.csv", "arrival,nights,room_type,rooms", bookings)
    write("forecast.csv", "arrival,nights,room_type,rate,price,demand,deviation", forecasts)


def printed(section):
    command = [os.environ["PROGRAM"], "rooms.csv", "forecast.csv", "--bookings", "bookings.csv", "--csv", section]
    return list(csv.DictReader(io.StringIO(subprocess.check_output(command, text=True))))


def nights_of(row):
    arrival = datetime.date.fromisoformat(row["arrival"])
    return [str(arrival + datetime.timedelta(night)) for night in range(int(row["nights"]))]


def occupy(counts, row, room_type, rooms):
    for night in nights_of(row):
        counts[night, room_type] += rooms


def move_upgrades(counts, row):
    for upgrade in filter(None, row["upgrades"].split(", ")):
        rooms, better = upgrade.split(" to ")
        assert TYPES.index(better) > TYPES.index(row["room_type"]), row
        occupy(counts, row, better, int(rooms))
        occupy(counts, row, row["room_type"], -int(rooms))


write_hotel()
nights = {(row["night"], row["room_type"]): row for row in printed("nights")}
stays, upgrades = printed("stays"), printed("upgrades")
assert len(stays) == 365 * 7 * 4 * 3 and upgrades
assert {row["status"] for row in stays} >= {"open", "closed"}

booked, allotted = collections.Counter(), collections.Counter()
for row in csv.DictReader(open("bookings.csv")):
    occupy(booked, row, row["room_type"], int(row["rooms"]))
for row in upgrades:
    move_upgrades(booked, row)

for row in stays:
    totals = {}
    for name in TYPES[TYPES.index(row["room_type"]) :]:
        bids = [nights[night, name]["bid_price"] for night in nights_of(row)]
        if "full" not in bids:
            totals[name] = sum(map(Decimal, bids))

    assert (row["status"] == "open") == any(total <= Decimal(row["revenue"]) for total in totals.values()), row
    assert row["status"] == "open" or row["allotted"] == "0", row
    if totals:
        assert Decimal(row["bid_total"]) == totals[row["priced_as"]] == min(totals.values()), row
    occupy(allotted, row, row["room_type"], int(row["allotted"]))
    move_upgrades(allotted, row)

for (night, name), row in nights.items():
    left = ROOMS[TYPES.index(name)] - booked[night, name]
    assert 0 <= allotted[night, name] <= left, row
    assert (int(row["left"]), int(row["allotted"])) == (left, allotted[night, name]), row
    assert (row["bid_price"] == "full") == (left == 0), row

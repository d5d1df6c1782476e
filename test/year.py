#!/usr/bin/env python3
"""Runs the built program on a busy year, and checks the rules from nothing but its files and what it prints."""
import collections
import csv
import datetime
import itertools
import math
import os
import random
import sys
from decimal import Decimal
from statistics import NormalDist

import roomnight

TYPES = ["standard", "superior", "deluxe", "suite"]
ROOMS = [160, 80, 40, 20]
FIRST_NIGHT = datetime.date(2027, 1, 1)
BOOKINGS = ["--bookings", "bookings.csv"]
OPTIONS = sys.argv[1:]


def write_hotel():
    rng = random.Random(1)
    bookings, forecasts = [], []
    for day in range(365):
        arrival = FIRST_NIGHT + datetime.timedelta(day)
        for nights in range(1, 8):
            for rank, name in enumerate(TYPES):
                usual = ROOMS[rank] * 0.7**nights / 6
                # Standard rooms are oversold in the first month.
                bookings.append([arrival, nights, name, round(usual * (1.2 if day < 30 and rank == 0 else 0.3))])
                for rate in range(3):
                    price = (100 + 40 * rank) * (1 - 0.2 * rate) * rng.uniform(0.9, 1.1)
                    demand = usual * rng.uniform(0.2, 0.8)
                    deviation = "" if rate else f"{demand**0.5:.2f}"
                    forecasts.append([arrival, nights, name, rate, f"{price:.2f}", f"{demand:.3f}", deviation])

    # A wedding takes the rest of the suites, so that some stays are full.
    bookings.append([FIRST_NIGHT + datetime.timedelta(200), 3, "suite", 19])

    roomnight.write_rooms(TYPES, ROOMS)
    roomnight.write_bookings(bookings)
    roomnight.write_forecast(forecasts)


def timed_page(*options):
    """Returns the page's lines, and the seconds of computing that it took."""
    before = os.times().children_user
    return roomnight.run(*BOOKINGS, *options), os.times().children_user - before


def printed(section):
    return roomnight.table(section, *BOOKINGS, *OPTIONS)


def nights_of(row):
    arrival = datetime.date.fromisoformat(row["arrival"])
    return [str(arrival + datetime.timedelta(night)) for night in range(int(row["nights"]))]


def occupy(counts, row, room_type, rooms):
    for night in nights_of(row):
        counts[night, room_type] += rooms


def upgrades_of(row):
    return [upgrade.split(" to ") for upgrade in filter(None, row["upgrades"].split(", "))]


def move_upgrades(counts, row):
    for rooms, better in upgrades_of(row):
        assert TYPES.index(better) > TYPES.index(row["room_type"]), row
        occupy(counts, row, better, int(rooms))
        occupy(counts, row, row["room_type"], -int(rooms))


def chances(mean, deviation):
    """Yields the chance that the first room sells, then the second, and so on."""
    if deviation is None:
        chance, mass = 1, math.exp(-mean)
        for count in itertools.count(1):
            chance -= mass
            mass *= mean / count
            yield chance

    curve = NormalDist(mean, deviation)

    def guests_beyond(rooms):
        return (mean - rooms) * (1 - curve.cdf(rooms)) + curve.variance * curve.pdf(rooms)

    for sold in itertools.count():
        yield (guests_beyond(sold) - guests_beyond(sold + 1)) * mean / guests_beyond(0)


def variance(forecast):
    return float(forecast["deviation"]) ** 2 if forecast["deviation"] else float(forecast["demand"])


def steps_above(least, forecast, mean, deviation):
    revenue = float(forecast["price"]) * int(forecast["nights"])
    values = (round(revenue * chance, 2) for chance in chances(mean, deviation))
    return list(itertools.takewhile(lambda value: value > least, values))


def steps(forecast):
    deviation = float(forecast["deviation"]) if forecast["deviation"] else None
    return steps_above(0, forecast, float(forecast["demand"]), deviation)


write_hotel()
nights = {(row["night"], row["room_type"]): row for row in printed("nights")}
stays, upgrades = printed("stays"), printed("upgrades")
assert len(stays) == 365 * 7 * 4 * 3 and upgrades
assert {row["status"] for row in stays} == {"open", "closed", "full"}

booked, allotted = collections.Counter(), collections.Counter()
for row in csv.DictReader(open("bookings.csv")):
    occupy(booked, row, row["room_type"], int(row["rooms"]))
for row in upgrades:
    move_upgrades(booked, row)
    for _, better in upgrades_of(row):
        for passed in TYPES[TYPES.index(row["room_type"]) : TYPES.index(better)]:
            assert any(nights[night, passed]["left"] == "0" for night in nights_of(row)), row

for row in stays:
    totals = {}
    for name in TYPES[TYPES.index(row["room_type"]) :]:
        bids = [nights[night, name]["bid_price"] for night in nights_of(row)]
        if "full" not in bids:
            totals[name] = sum(map(Decimal, bids))

    assert (row["status"] == "open") == any(total <= Decimal(row["revenue"]) for total in totals.values()), row
    assert row["status"] == "open" or row["allotted"] == "0", row
    assert (row["status"] == "full") == (not totals), row
    if totals:
        assert Decimal(row["bid_total"]) == totals[row["priced_as"]] == min(totals.values()), row
        assert row["priced_as"] == min(totals, key=totals.get), row
        assert Decimal(row["margin"]) == Decimal(row["revenue"]) - Decimal(row["bid_total"]), row
    occupy(allotted, row, row["room_type"], int(row["allotted"]))
    move_upgrades(allotted, row)

for (night, name), row in nights.items():
    left = ROOMS[TYPES.index(name)] - booked[night, name]
    assert 0 <= allotted[night, name] <= left, row
    assert (int(row["left"]), int(row["allotted"])) == (left, allotted[night, name]), row
    assert (row["bid_price"] == "full") == (left == 0), row

# A rate's limits are its unbroken range of open stays that's worth most, then the longest, then the first.
forecasts = list(csv.DictReader(open("forecast.csv")))
statuses, worths, expected = collections.defaultdict(dict), collections.defaultdict(dict), []
for forecast, row in zip(forecasts, stays):
    product, length = (row["arrival"], row["room_type"], row["rate"]), int(row["nights"])
    statuses[product][length] = row["status"]
    worths[product][length] = Decimal(forecast["demand"]) * Decimal(forecast["price"]) * length
for product, by_nights in statuses.items():
    groups = itertools.groupby(range(1, 8), key=lambda length: by_nights[length] == "open")
    ranges = [list(lengths) for is_open, lengths in groups if is_open]
    best = max(ranges, key=lambda lengths: (sum(map(worths[product].get, lengths)), len(lengths)), default=None)
    expected.append([*product, str(best[0]), str(best[-1]), "open"] if best else [*product, "", "", "closed"])
assert [list(row.values()) for row in printed("limits")] == expected

# By duality, no allotments earn more than the rooms' bid prices plus the steps' margins over them.
# The two can only be close if both the prices and the allotments are nearly the best.
earned = 0
rooms_worth = sum(float(row["bid_price"]) * int(row["left"]) for row in nights.values() if row["bid_price"] != "full")
ceiling = rooms_worth
for forecast, row in zip(forecasts, stays):
    values = steps(forecast)
    earned += sum(values[: int(row["allotted"])])
    if row["status"] != "full":
        ceiling += sum(max(value - float(row["bid_total"]), 0) for value in values)

if "--together" not in OPTIONS:
    assert 0.9999 * ceiling <= earned <= ceiling + 0.01, (earned, ceiling)
    sys.exit()

# The same goes for the shared revenue and the shared steps. Here each row is a pool, none is certain, and every
# crowd has a deviation.
crowds = collections.Counter()
for forecast in forecasts:
    crowds[forecast["arrival"]] += variance(forecast)

ceiling = rooms_worth
for forecast, row in zip(forecasts, stays):
    if row["status"] == "open":
        crowd, cost = crowds[forecast["arrival"]], float(row["bid_total"])
        share = variance(forecast) / crowd
        values = steps_above(cost, forecast, float(forecast["demand"]) / share, crowd**0.5)
        ceiling += share * sum(value - cost for value in values)

(page, seconds), (_, usual_seconds) = timed_page("--together"), timed_page()
from_allotments, shared = (float(line.split()[-1]) for line in page[2:4])
assert abs(from_allotments - earned) < 0.01, (from_allotments, earned)
assert 0.999999 * ceiling <= shared <= ceiling + 0.01, (shared, ceiling)
assert seconds <= 5 * usual_seconds, (seconds, usual_seconds)

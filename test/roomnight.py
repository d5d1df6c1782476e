"""Writes a hotel's files in the working folder, and runs the built program on them. The scripts here share it."""
import csv
import os
import subprocess


def write(name, header, rows):
    with open(name, "w", newline="") as file:
        csv.writer(file).writerows([header.split(","), *rows])


def write_rooms(names, counts):
    """The lowest room type comes first."""
    write("rooms.csv", "room_type,rank,rooms", zip(names, range(len(names)), counts))


def write_forecast(rows):
    write("forecast.csv", "arrival,nights,room_type,rate,price,demand,deviation", rows)


def write_bookings(rows):
    """The program only reads them if it's run with --bookings bookings.csv."""
    write("bookings.csv", "arrival,nights,room_type,rooms", rows)


def run(*options, seconds_allowed=None):
    """Returns the lines that the program prints. It has to exit with 0."""
    command = [os.environ["PROGRAM"], "rooms.csv", "forecast.csv", *options]
    return subprocess.check_output(command, text=True, timeout=seconds_allowed).splitlines()


def table(name, *options, seconds_allowed=None):
    """Returns the rows of one CSV table, each as a dict."""
    return list(csv.DictReader(run("--csv", name, *options, seconds_allowed=seconds_allowed)))

#!/bin/sh
# Runs year.py again, with each day's arrivals priced together.
exec python3 "$(dirname "$0")/year.py" --together

#!/bin/sh
# Runs seasons.py again, with each day's arrivals priced together.
exec python3 "$(dirname "$0")/seasons.py" --together

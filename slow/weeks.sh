#!/bin/sh
# Runs test/weeks.py on more draws, which takes about seven minutes. Set PROGRAM to the built
# program, and run it in an empty folder. In 52 and 58 the prices' rounding error outgrows a tie, and
# in 30 the search for better allotments meets a great many ties.
exec python3 "$(dirname "$0")/../test/weeks.py" 52 58 30 1 3 4 5 6 7 8 9

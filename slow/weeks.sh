#!/bin/sh
# Runs test/weeks.py on more draws, which takes about five minutes. Set PROGRAM to the built
# program, and run it in an empty folder.
exec python3 "$(dirname "$0")/../test/weeks.py" 1 3 4 5 6 7 8 9

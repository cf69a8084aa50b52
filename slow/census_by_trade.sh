#!/bin/sh
# Releases the census by province, trade and age band, which has to show every top total.
# Run it from the project's folder.
set -e
stet build test/census.stet -o tmp/census
tmp/census 0 50000000 by-trade

#!/bin/sh
# A script in Stet isn't optimized, and would take several times as long.
set -eu

stet build bench/long_lap.stet -o tmp/long_lap
tmp/long_lap

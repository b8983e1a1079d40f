#!/bin/sh
# Runs full_day/main.stet. It records over a billion readings, so it needs an optimized build,
# which a script that's a .stet file doesn't get.
set -e
stet build full_day/main.stet -o tmp/full_day
tmp/full_day

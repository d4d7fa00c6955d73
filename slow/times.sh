#!/bin/sh
# Runs the benchmark, and fails if a plan is off target or takes longer than it may: half a second
# for 15 sources, and a minute for the most. Run it from the project's top, on a quiet machine.
set -e
stet build bench/main.stet -o tmp/bench
tmp/bench > tmp/times.txt
awk '
  { print }
  /^[0-9]/ { limit = ($1 == 15) ? 500 : 60000 }
  /^after/ { limit = 500 }
  !/: on target/ || $(NF - 1) > limit { print "  FAILED"; failed = 1 }
  END { exit failed }
' tmp/times.txt

#!/bin/sh
# Runs the benchmark, and fails if a plan is off target or takes longer than it may: half a second
# for 15 sources, a second if they drift, and a minute for the most. Drift can take a target out of
# reach, so those plans are only timed. Run it from the project's top, on a quiet machine.
set -e
stet build bench/main.stet -o tmp/bench
tmp/bench > tmp/times.txt
awk '
  { print }
  /^[0-9]/ { limit = ($1 == 15) ? 500 : 60000 }
  /^after/ { limit = 500 }
  /^drifting/ { limit = 1000 }
  !/^drifting|: on target/ || $(NF - 1) > limit { print "  FAILED"; failed = 1 }
  END { exit failed }
' tmp/times.txt

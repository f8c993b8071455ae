#!/bin/sh
# Runs the built program, $PROGRAM, on a made-up fault whose true times are known: first as in
# README.md, and then with half a minute from each relay, which is far more than relays keep.
set -eu
here=$(dirname "$0")

for seconds in "" 30; do
  python3 "$here/mine.py" . $seconds
  "$PROGRAM" incomer.cfg conveyor.cfg pumps.cfg fan.cfg -o combined.csv > report
  cat report
  PYTHONPATH="$here" python3 -B - <<'PYTHON'
import csv
import mine

report = [line.split() for line in open("report")]
for place, breaker, truth in [("1-2", "conveyor:52B", 62.0), ("1-2", "pumps:CB", 62.4), ("3", "incomer:52A", 90.5)]:
    [row] = [row for row in report if row[:2] == [place, breaker]]
    assert float(row[-2]) <= truth <= float(row[-1]), row
assert "No known order: conveyor:52B and pumps:CB OPEN".split() in report
assert "fan Vent shaft FD-2 not clear unaligned".split() in report

# Each relay has its own scale, rate and clock, but all should show the one true waveform. The
# tolerances are what half a sample of misalignment does to it.
compared = 0
for row in csv.DictReader(open("combined.csv")):
    t = float(row["seconds"])
    assert row["incomer:52A"] in ("", "0", "1") and row["fan (unaligned):52A"] in ("", "0", "1")
    if 0.002 < t < 0.06:
        compared += 1
        for column, truth, tolerance in [
            ("incomer:IA [A]", mine.amperes(0, t, 600, 5200, 1), 500),
            ("conveyor:IA [A]", mine.amperes(0, t, 180, 5200, 1), 250),
            ("conveyor:VC [V]", mine.volts(2, t, 0.8), 400),
            ("pumps:VC [V]", mine.volts(2, t, 0.8), 1500),
        ]:
            assert abs(float(row[column]) - truth) < tolerance, (t, column, row[column], truth)
assert compared > 200
PYTHON

  "$PROGRAM" incomer.cfg section.cfg fan.cfg pumps.cfg conveyor.cfg -o combined.csv \
    --fault section=2026-11-03T02:14:41.75,1 --clock fan=incomer,40 --unaligned pumps > report
  awk '$1 ~ /^[0-9-]+$/ { print $1, $2 }' report > order
  printf '%s\n' '1 conveyor:52B' '2 incomer:52A' '3 section:52A' '4 fan:52A' '1 pumps:CB' | diff - order
done

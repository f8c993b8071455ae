# Reviews

## 2027-01-08, of fd3ad4b
**Tried,** with the built program: over 13,000 drawn faults and fault ends at 4 to 64 samples a cycle,
with noise, flicker, a supply off its frequency, pauses, missed readings, uneven timestamps and decimal
readings. 12,000 damaged copies of the examples, some with `--clock` and `--unaligned`, which gave no panic
or hang. Odd channel names with `--first`, files cut short, a file named twice, and an output that's a link,
a pipe or an input. 1 MHz, 60 s, 576 channels and a chattering contact each took a second or less.

### Bugs, worst first
This writes the files for bugs 1 and 2. All the clocks agree.

```python
from math import sin, pi

def write(name, rate, opens, channels):  # A channel is (unit, multiplier, decimals, function).
    n, count = rate * 4 // 10, len(channels)
    cfg = [f"Mine,{name},2013", f"{count + 1},{count}A,1D"]
    cfg += [f"{i},X{i},,,{c[0]},{c[1]},0,0,-99998,99998,1,1,P" for i, c in enumerate(channels, 1)]
    cfg += ["1,52A,,,0", "50", "1", f"{rate},{n}"] + ["04/01/2027,06:00:00.000000"] * 2
    open(f"{name}.cfg", "w").write("\n".join(cfg + ["ASCII", "1", "0,0", "0,0", ""]))
    open(f"{name}.dat", "w").writelines(
        f"{k + 1},," + "".join(f"{f(k / rate) / a:.{d}f}," for _, a, d, f in channels)
        + f"{int(k / rate < opens)}\n" for k in range(n))

def phases(unit, multiplier, decimals, hertz, lag, size):
    return [(unit, multiplier, decimals,
             lambda t, p=p: size(t, p) * sin(2 * pi * (hertz * t - p / 3) - lag)) for p in range(3)]

for hertz in 50, 49.8:
    write(f"feeder{hertz}", 1000, 0.22, phases("A", 1, 0, hertz, 0.5, lambda t, p:
        0 if t >= 0.22 else 1000 if p == 0 and t >= 0.1 else 2000 if p == 1 and t >= 0.16 else 200))
    write(f"bus{hertz}", 1000, 0.25, phases("V", 1, 0, hertz, 0, lambda t, p:
        9000 if t >= 0.28 else 7200 if p == 0 and t >= 0.1 else 4500 if p == 1 and t >= 0.16 else 9000))

write("incomer", 1000, 0.09, phases("A", 1, 0, 50, 0.5, lambda t, p:
    200 if t < 0.05 else 2000 if t < 0.1 else 0))
for name, multiplier, decimals in ("counts", 0.001, 0), ("decimals", 1, 3):
    write(name, 200, 0.11,
          phases("kV", multiplier, decimals, 50, 0, lambda t, p: 1.9 if t < 0.1 else 2.7)
          + phases("A", 1, 0, 50, 0.5, lambda t, p: 140 if t < 0.1 else 200))
```

**1. With the supply at 49.8 Hz, a fault that spreads to a second phase gives the wrong order, as known.**
- Input: `feeder49.8.cfg bus49.8.cfg -o all.csv --first`. A fault on phase A at 100 ms sags the bus by 20%,
  and spreads to phase B at 160 ms. The feeder opens at 220 ms, and the bus at 250 ms.
- Right: the feeder is first, as it is for `feeder50.cfg bus50.cfg`, or else the bus is unaligned. That's
  rule 1 in NOTES.md. Both files show the same first beginning, after five steady cycles, and README.md says
  that the margin holds with "a supply off its frequency".
- It did: aligned the bus on 159.5 ms, with a margin of 4 ms, and the feeder on 99.5 ms. It gave them the
  Orders `1` and `2`, and printed "First to open: bus49.8:52A, 90.500 ms after the fault began", with no warning.
- It's right at 49.9 Hz, and wrong at 49.7 Hz. At exactly 50 Hz, a 3% dip 70 ms before such a fault also
  gets the bus aligned on the second phase.

**2. A slow relay's readings give the wrong order, as known, if they're written as decimals.**
- Input: `incomer.cfg decimals.cfg -o all.csv --first`. The second relay takes four samples a cycle, and
  shows only a sag's end: three voltages and their load recover at 100 ms. It writes 1.645 kV as `1.645`
  with a multiplier of 1. The incomer opens at 90 ms, and this one at 110 ms.
- Right: it's unaligned, and the line is "not known", by rules 10 and 1. That's what `counts.cfg` gets,
  which has the same readings as `1645` with a multiplier of 0.001.
- It did: aligned it on the sag's end, and printed "First to open: decimals:52A, 12.500 ms after the fault
  began", with no warning.
- With drawn angles and noise, from a quarter to two thirds of such ends were aligned, at four and six samples
  a cycle and peaks of 0.3 to 5.4 kV. About as many plain sags were left unaligned, and those that I read
  were called a breaker opening, against rule 11. I saw neither at eight samples a cycle or more.

**3. The combined record makes up readings and states for a relay's pause.**
- Input: a paused file that's timed by its timestamps, as README.md advises. Beside copies of example/:

      awk -F, -v OFS=, 'NR > 120 { $2 += 40000 } 1' pumps.dat > paused.dat
      sed '8s/.*/0/; 9s/.*/0,200/' pumps.cfg > paused.cfg

  Then `incomer.cfg paused.cfg -o all.csv`.
- Right: the paused relay's cells are empty for those two cycles. README.md says "A cell is empty where the
  relay wasn't recording", and rule 5 says that nothing is made up for such a time. One missed reading does
  leave them empty.
- It did: filled every row between 0.0485 s and 0.0895 s. Each voltage is a straight line, which looks
  like DC, and `CB OPEN` stays 0. It does the same across a pause of half a second, and the report doesn't
  mention one.

**4. A file that's cut short at its very end is guessed at.** Rule 7 says that a damaged one is refused.
- Input: a 1999 description with no sample rate, which has lost its last line, the time multiplier of `1000`.
  Its breaker opens 200 ms in. It exited with 0, and `--first` gave the time as 0.2 ms in, by its own clock.
- Input: a sample file with no on/off channel, whose last line `203,202000,801` is cut to `203,202000,80`,
  with no newline. It exited with 0, and the record has 80 A for 801 A.

### For the owner to decide
These look deliberate, and README.md gives most as limits. I tried each, and it can mislead without a warning.
- **A channel that isn't a contact can be named as the first to open.** `52-B PICKUP` was. `52B LOCKOUT`,
  `CB OPEN TIMER`, `NO CB OPEN` and `52-A SPRING CHARGED` are listed as openings too. No option says that a
  channel isn't a breaker.
- **`--first` names a breaker though another may have gone earlier, unrecorded.** That's so if the other was
  already open when its recording began, which is an open question in NOTES.md. It's also so if its recording
  ended first: one that ended 40 ms after the fault was listed as "Stayed closed", and a breaker at 190.5 ms
  was named. The line is pasted without the lists below it.
- **These are aligned on the wrong moment,** so an order can be wrong by the whole time between:
  - a reclose onto a fault, in a recording that begins while the breaker is open;
  - an earth fault's end, with one voltage, and a load's recovery, with none;
  - a motor that doubles the current, 100 ms before a fault of five times the load;
  - a fault 100 ms after a one-sided leak;
  - a trip coil's current, with no AC channel.
- **A pause beside one blank timestamp isn't noticed.** With a pause of 40 ms, an opening was reported 40 ms
  early, and the wrong breaker was named as first.
- **`--closed` ignores the case of a recording's name,** though `--fault` doesn't. So `--closed Fd:IN3` also
  made a breaker of `fd:IN3`.

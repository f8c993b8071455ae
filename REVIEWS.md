# Reviews
Bugs 4, 8 and 9 still stand. The others are fixed, within README.md's limits.

## 2027-01-08, of fd3ad4b
**Tried,** with the built program: over 13,000 drawn faults and fault ends at 4 to 64 samples a cycle,
with noise, flicker, a supply off its frequency, pauses, missed readings, uneven timestamps and decimal
readings. 12,000 damaged copies of the examples, some with `--clock` and `--unaligned`, which gave no panic
or hang. Odd channel names with `--first`, files cut short, a file named twice, and an output that's a link,
a pipe or an input. 1 MHz, 60 s, 576 channels and a chattering contact each took a second or less.

### Bugs, worst first
This writes the files for bugs 1 and 2. All the clocks agree.

```python
from math import sin, pi

def write(name, rate, opens, channels):  # A channel is (unit, multiplier, decimals, function).
    n, count = rate * 4 // 10, len(channels)
    cfg = [f"Mine,{name},2013", f"{count + 1},{count}A,1D"]
    cfg += [f"{i},X{i},,,{c[0]},{c[1]},0,0,-99998,99998,1,1,P" for i, c in enumerate(channels, 1)]
    cfg += ["1,52A,,,0", "50", "1", f"{rate},{n}"] + ["04/01/2027,06:00:00.000000"] * 2
    open(f"{name}.cfg", "w").write("\n".join(cfg + ["ASCII", "1", "0,0", "0,0", ""]))
    open(f"{name}.dat", "w").writelines(
        f"{k + 1},," + "".join(f"{f(k / rate) / a:.{d}f}," for _, a, d, f in channels)
        + f"{int(k / rate < opens)}\n" for k in range(n))

def phases(unit, multiplier, decimals, hertz, lag, size):
    return [(unit, multiplier, decimals,
             lambda t, p=p: size(t, p) * sin(2 * pi * (hertz * t - p / 3) - lag)) for p in range(3)]

for hertz in 50, 49.8:
    write(f"feeder{hertz}", 1000, 0.22, phases("A", 1, 0, hertz, 0.5, lambda t, p:
        0 if t >= 0.22 else 1000 if p == 0 and t >= 0.1 else 2000 if p == 1 and t >= 0.16 else 200))
    write(f"bus{hertz}", 1000, 0.25, phases("V", 1, 0, hertz, 0, lambda t, p:
        9000 if t >= 0.28 else 7200 if p == 0 and t >= 0.1 else 4500 if p == 1 and t >= 0.16 else 9000))

write("incomer", 1000, 0.09, phases("A", 1, 0, 50, 0.5, lambda t, p:
    200 if t < 0.05 else 2000 if t < 0.1 else 0))
for name, multiplier, decimals in ("counts", 0.001, 0), ("decimals", 1, 3):
    write(name, 200, 0.11,
          phases("kV", multiplier, decimals, 50, 0, lambda t, p: 1.9 if t < 0.1 else 2.7)
          + phases("A", 1, 0, 50, 0.5, lambda t, p: 140 if t < 0.1 else 200))
```

**1. With the supply at 49.8 Hz, a fault that spreads to a second phase gives the wrong order, as known.**
- Input: `feeder49.8.cfg bus49.8.cfg -o all.csv --first`. A fault on phase A at 100 ms sags the bus by 20%,
  and spreads to phase B at 160 ms. The feeder opens at 220 ms, and the bus at 250 ms.
- Right: the feeder is first, as it is for `feeder50.cfg bus50.cfg`, or else the bus is unaligned. That's
  rule 1 in NOTES.md. Both files show the same first beginning, after five steady cycles, and README.md says
  that the margin holds with "a supply off its frequency".
- It did: aligned the bus on 159.5 ms, with a margin of 4 ms, and the feeder on 99.5 ms. It gave them the
  Orders `1` and `2`, and printed "First to open: bus49.8:52A, 90.500 ms after the fault began", with no warning.
- It's right at 49.9 Hz, and wrong at 49.7 Hz. At exactly 50 Hz, a 3% dip 70 ms before such a fault also
  gets the bus aligned on the second phase.

**2. A slow relay's readings give the wrong order, as known, if they're written as decimals.**
- Input: `incomer.cfg decimals.cfg -o all.csv --first`. The second relay takes four samples a cycle, and
  shows only a sag's end: three voltages and their load recover at 100 ms. It writes 1.645 kV as `1.645`
  with a multiplier of 1. The incomer opens at 90 ms, and this one at 110 ms.
- Right: it's unaligned, and the line is "not known", by rules 10 and 1. That's what `counts.cfg` gets,
  which has the same readings as `1645` with a multiplier of 0.001.
- It did: aligned it on the sag's end, and printed "First to open: decimals:52A, 12.500 ms after the fault
  began", with no warning.
- With drawn angles and noise, from a quarter to two thirds of such ends were aligned, at four and six samples
  a cycle and peaks of 0.3 to 5.4 kV. About as many plain sags were left unaligned, and those that I read
  were called a breaker opening, against rule 11. I saw neither at eight samples a cycle or more.

**3. The combined record makes up readings and states for a relay's pause.**
- Input: a paused file that's timed by its timestamps, as README.md advises. Beside copies of example/:

      awk -F, -v OFS=, 'NR > 120 { $2 += 40000 } 1' pumps.dat > paused.dat
      sed '8s/.*/0/; 9s/.*/0,200/' pumps.cfg > paused.cfg

  Then `incomer.cfg paused.cfg -o all.csv`.
- Right: the paused relay's cells are empty for those two cycles. README.md says "A cell is empty where the
  relay wasn't recording", and rule 5 says that nothing is made up for such a time. One missed reading does
  leave them empty.
- It did: filled every row between 0.0485 s and 0.0895 s. Each voltage is a straight line, which looks
  like DC, and `CB OPEN` stays 0. It does the same across a pause of half a second, and the report doesn't
  mention one.

**4. A file that's cut short at its very end is guessed at.** Rule 7 says that a damaged one is refused.
- Input: a 1999 description with no sample rate, which has lost its last line, the time multiplier of `1000`.
  Its breaker opens 200 ms in. It exited with 0, and `--first` gave the time as 0.2 ms in, by its own clock.
- Input: a sample file with no on/off channel, whose last line `203,202000,801` is cut to `203,202000,80`,
  with no newline. It exited with 0, and the record has 80 A for 801 A.

### For the owner to decide
These look deliberate, and README.md gives most as limits. I tried each, and it can mislead without a warning.
- **A channel that isn't a contact can be named as the first to open.** `52-B PICKUP` was. `52B LOCKOUT`,
  `CB OPEN TIMER`, `NO CB OPEN` and `52-A SPRING CHARGED` are listed as openings too. No option says that a
  channel isn't a breaker.
- **`--first` names a breaker though another may have gone earlier, unrecorded.** That's so if the other was
  already open when its recording began, which is an open question in NOTES.md. It's also so if its recording
  ended first: one that ended 40 ms after the fault was listed as "Stayed closed", and a breaker at 190.5 ms
  was named. The line is pasted without the lists below it.
- **These are aligned on the wrong moment,** so an order can be wrong by the whole time between:
  - a reclose onto a fault, in a recording that begins while the breaker is open;
  - an earth fault's end, with one voltage, and a load's recovery, with none;
  - a motor that doubles the current, 100 ms before a fault of five times the load;
  - a fault 100 ms after a one-sided leak;
  - a trip coil's current, with no AC channel.
- **A pause beside one blank timestamp isn't noticed.** With a pause of 40 ms, an opening was reported 40 ms
  early, and the wrong breaker was named as first.
- **`--closed` ignores the case of a recording's name,** though `--fault` doesn't. So `--closed Fd:IN3` also
  made a breaker of `fd:IN3`.

## 2027-01-08, of 971c88d
A second review of the same code, which looked where the one above didn't. That one's bugs still stand.

**Tried,** with the built program: 7,600 drawn beginnings and ends on 19 sets of channels, with line voltages,
two buses, two voltage levels and two feeders. 16,400 drawn faults that spread, reclose, flash over briefly,
come near the start or lose readings. Wrong and coarse timestamps at a change of rate. Odd file names, numbers,
contacts' names and outputs. 20 relays of 76 channels, 32 skews, and two tied, chattering contacts each took
under two seconds. I saw no panic or hang.

### Bugs, worst first
This writes the files for bugs 5 to 8. All the clocks agree, and no run gave a warning.

```python
from math import sin, pi

def write(name, opens, channels, rates=[(1000, 400)], stamp=lambda t: "", multiplier=1):
    times, count = [0], len(channels)
    for rate, last in rates:
        times += [round(times[-1] + k / rate, 9) for k in range(1, last - len(times) + 1)]
    cfg = [f"Mine,{name},1999", f"{count + 1},{count}A,1D"]
    cfg += [f"{i},X{i},,,{c[0]},1,0,0,-99998,99998,1,1,P" for i, c in enumerate(channels, 1)]
    cfg += ["1,52A,,,0", "50", f"{len(rates)}"] + [f"{rate},{last}" for rate, last in rates]
    cfg += ["04/01/2027,06:00:00.000000"] * 2 + ["ASCII", f"{multiplier}", ""]
    open(f"{name}.cfg", "w").write("\n".join(cfg))
    open(f"{name}.dat", "w").writelines(
        f"{k},{stamp(t)}," + "".join(f"{round(f(t))}," for _, f in channels) + f"{int(t < opens)}\n"
        for k, t in enumerate(times, 1))

def phases(unit, size):
    angle = -0.5 if unit == "A" else 0.2
    return [(unit, lambda t, p=p: size(t, p) * sin(2 * pi * (50 * t - p / 3) + angle)) for p in range(3)]

def step(unit, before, after): return phases(unit, lambda t, p: before if t < 0.1 else after)

def spread(unit, before, after):
    return phases(unit, lambda t, p: after if p < 2 and t >= (0.1, 0.16)[p] else before)

write("incomer", 0.1, phases("A", lambda t, p: 200 if t < 0.05 else 2000 if t < 0.1 else 0))
write("bus", 0.11, step("V", 4500, 9000))
write("buses", 0.11, step("V", 4500, 9000) + step("V", 4500, 0))
write("level", 0.11, step("V", 450, 900) + step("A", 200, 400))
write("levels", 0.11, step("V", 450, 900) + step("A", 200, 400) + step("V", 8700, 9000))
write("cut", 0.11, step("V", 9000, 9000) + step("V", 9000, 0))

write("feeder", 0.22, spread("A", 200, 2000))
write("whole", 0.25, spread("A", 200, 2000))
write("four", 0.25, spread("V", 9000, 6300), [(200, 80)])
write("five", 0.25, spread("V", 9000, 6300), [(250, 100)])

fault, slows, quickens = step("A", 200, 2000), [(4000, 601), (250, 660)], [(1200, 146), (4800, 1400)]
write("fast", 0.248, fault, [(4000, 1600)])
write("blank", 0.2495, fault, slows)
write("wrong", 0.2495, fault, slows, lambda t: round(t * 1e3))
write("fine", 0.2505, fault, quickens, lambda t: round(t * 1e6))
write("coarse", 0.2505, fault, quickens, lambda t: int(t * 1e3), 1000)
```

**5. A relay with two sets of voltages is aligned on a fault's end, and gives the wrong order as known.**
- Input: `incomer.cfg buses.cfg -o all.csv --first`. The incomer clears a fault, and opens at 100 ms. The other
  relay has both buses' voltages, and shows only that end: one bus recovers, and the other goes dead. Its
  breaker opens at 110 ms.
- Input: the same with `levels.cfg`, which has both sides of a transformer. The low side and its load
  recover from a half, and the high side from 97%.
- Right: it's unaligned, and the line is "not known", by rules 10 and 1. Both files meet all of rule 10's
  conditions. That's what `bus.cfg` and `level.cfg` get, which are the same without the second set of voltages.
- It did: aligned each on the fault's end, gave it Order `1`, and printed "First to open: buses:52A, 10.500 ms
  after the fault began", or the same for `levels`. The true time is 60 ms.
- That was so for all 40 drawn ends of a three-phase fault in each layout, and with two buses for faults to
  earth too. Two buses with two feeders' currents did the same, and so did one bus with a single voltage from
  the dead side. `cut.cfg` has no fault at all, only one of two buses being cut, and is aligned on that.

**6. At four samples a cycle, a clear sag is passed over if the fault later spreads.**
- Input: `feeder.cfg four.cfg -o all.csv --first`, at exactly 50 Hz and with no noise. A fault on phase A at
  100 ms sags the bus by 30%, and spreads to phase B at 160 ms. The feeder opens at 220 ms, and the bus at 250 ms.
- Right: the feeder is first, as it is with `five.cfg`, or else `four` is unaligned. That's rule 1. The sag is
  three times what NOTES.md calls clear, and follows five steady cycles.
- It did: aligned `four` on the second phase, and printed "First to open: four:52A, 92.500 ms after the fault
  began".
- The margin missed in 68 of 1,000 draws with sags of 25% to 60%, and in none at five or six samples a cycle.

**7. Under a cycle of missed readings does the same, even if they end before the fault begins.**
- Input: `feeder.cfg gap.cfg -o all.csv --first`, where phase A has missed the readings from 80 to 94 ms.
  Every reading from 5 ms before the fault is there, and the current rises tenfold.

      awk -F, -v OFS=, 'NR >= 81 && NR <= 95 { $3 = 99999 } 1' whole.dat > gap.dat
      cp whole.cfg gap.cfg

- Right: the feeder is first, as it is with `whole.cfg`, or else `gap` is unaligned. That's rule 1, and README.md
  says that the margin holds with missed readings.
- It did: aligned `gap` on 159.5 ms, and printed "First to open: gap:52A, 90.500 ms after the fault began".
- Missing the fault's first 13 ms does that too. With drawn gaps of 0.5 to 2.5 cycles at the fault's start, the
  margin missed 96% of the time, and as often for a pause in a file that's timed by its timestamps.

**8. Wrong or coarse timestamps move every sample after a change of rate.**
- Input: `fast.cfg wrong.cfg -o all.csv --first`. The second relay slows from 4,000 to 250 samples a second, and
  its timestamps are wrong throughout, being milliseconds with a multiplier of 1. `fast` opens 1.5 ms before it.
- Right: no known order, as with `blank.cfg`, by rule 1. NOTES.md says that the rates time the samples, and that
  the first gap is the new rate's "unless the timestamps show the old one's". These show 4 µs, and not 250 µs.
- It did: put the later samples 3.75 ms early, and printed "First to open: wrong:52A, 146.375 ms after the fault
  began".
- True timestamps in whole milliseconds can do it too. `coarse.cfg` opens 150.5 ms after the fault, but its
  Earliest is 151.042. That of `fine.cfg`, which has microseconds, is 150.417.

**9. A description can be read with another recording's samples, if their extensions differ only in case.**
- Input: `pumps.CFG -o all.csv --first`, beside copies of example/, and these:

      cp pumps.cfg pumps.CFG
      awk -F, -v OFS=, '{ $6 = (NR > 150) } 1' pumps.dat > pumps.DAT

- Right: it reads pumps.DAT and gives 79.500 ms, as it does once pumps.dat is gone, or else it refuses.
- It did: read pumps.dat, and gave 63.500 ms. Naming both descriptions is refused as "pumps.cfg is named twice".

### For the owner to decide
I tried each of these, and it can mislead without a warning.
- **A brief flashover can be the beginning in one relay and not in another.** One of 7 ms, 60 ms before the
  lasting fault, set a feeder's clock but not the bus relay's, and the wrong breaker was named as first. Both
  files show it. This is within the limit in README.md's "Two beginnings".
- **A contact that bounces as it closes is named as first to open.** On a closing onto a fault, one sample's
  bounce gave "First to open: close:52A, 2.500 ms after the fault began". That breaker really opened at 100 ms,
  and another at 60 ms. NOTES.md says that bounces are listed, but the pasted line doesn't show that it's one.
- **A contact that's read the wrong way round loses its opening.** `52-B/a`, the "a" contact of a breaker 52-B,
  is taken for a "b" contact. It was listed as "Already open", and a later breaker was named as first. The
  report never says that such a channel changed. `52-A/b` and `CB CLOSED_N` are reversed too.

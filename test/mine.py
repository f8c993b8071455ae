"""Writes the COMTRADE records of a made-up cable fault at a mine.

    python3 test/mine.py FOLDER [SECONDS]

Five relays see one fault between phases A and B on the conveyor's cable, and one of them also sees the
leak to earth before it. With SECONDS, each records for that long at 4,800 samples a second. Times here
are seconds after the fault began.
"""
import datetime
import math
import random
import sys

FAULT = datetime.datetime(2026, 11, 3, 2, 14, 30, 500_000)
OMEGA = 2 * math.pi * 50
ANGLE = 0.9
LAG = 1.3
CLEARED = 0.0620
SUPPLY_CUT = 0.0905


def volts(phase, t, sag):
    if t >= SUPPLY_CUT:
        return 0.0
    healthy = [8981 * math.sin(OMEGA * t + ANGLE - p * 2 * math.pi / 3) for p in range(3)]
    if phase == 2 or not 0 <= t < CLEARED:
        return healthy[phase]
    return healthy[phase] - sag * (healthy[phase] - healthy[1 - phase]) / 2


def amperes(phase, t, load, fault, stops):
    if t >= stops:
        return 0.0
    value = load * math.sin(OMEGA * t + ANGLE - 0.5 - phase * 2 * math.pi / 3)
    if phase < 2 and 0 <= t < CLEARED:
        start = ANGLE + math.pi / 6 - LAG
        decay = math.exp(-OMEGA * t / math.tan(LAG))
        value += (1 - 2 * phase) * fault * (math.sin(OMEGA * t + start) - math.sin(start) * decay)
    return value


def leak(t):
    return 14 * math.sin(OMEGA * t + ANGLE) if -0.03 <= t < CLEARED else 0.0


def write(path, heading, clock_error, first, rates, analogs, statuses):
    """An analog is (name, unit, multiplier, ratio, function), and a status is (name, function)."""
    noise = random.Random(heading)
    cfg = [heading, f"{len(analogs) + len(statuses)},{len(analogs)}A,{len(statuses)}D"]
    for n, (name, unit, scale, ratio, _) in enumerate(analogs, 1):
        side = "P" if ratio == 1 else "S"
        cfg.append(f"{n},{name},,,{unit},{scale},0,0,-32767,32767,{ratio},1,{side}")
    cfg += [f"{n},{name},,,0" for n, (name, _) in enumerate(statuses, 1)]
    cfg += ["50", str(len(rates))]

    times = []
    for hertz, count in rates:
        start = times[-1] + 1 / hertz if times else first
        times += [start + i / hertz for i in range(count)]
        cfg.append(f"{hertz},{len(times)}")
    for t in (first, 0.012):
        stamp = FAULT + datetime.timedelta(seconds=t + clock_error)
        cfg.append(stamp.strftime("%d/%m/%Y,%H:%M:%S.%f"))
    with open(path + ".cfg", "w") as file:
        file.write("\n".join(cfg + ["ASCII", "1"]) + "\n")

    with open(path + ".dat", "w") as file:
        for n, t in enumerate(times, 1):
            row = [n, round((t - first) * 1e6)]
            for _, unit, scale, ratio, read in analogs:
                count = scale * ratio * (1000 if unit[0] == "k" else 1)
                row.append(round(read(t) / count + noise.gauss(0, 1)))
            row += [int(read(t)) for _, read in statuses]
            file.write(",".join(map(str, row)) + "\n")


def voltages(unit, scale, ratio, sag):
    return [("V" + "ABC"[p], unit, scale, ratio, lambda t, p=p: volts(p, t, sag)) for p in range(3)]


def currents(unit, scale, ratio, *how):
    return [("I" + "ABC"[p], unit, scale, ratio, lambda t, p=p: amperes(p, t, *how)) for p in range(3)]


def main(folder, seconds=None):
    def rates(*short):
        return [(4800, int(4800 * float(seconds)))] if seconds else short

    write(f"{folder}/incomer", "Main sub,IN-1,1999", 0, -0.0603, rates((2000, 340)),
          voltages("kV", 0.001, 1, 0.4) + currents("kA", 0.0005, 1, 600, 5200, SUPPLY_CUT),
          [("52A", lambda t: t < SUPPLY_CUT), ("TRIP", lambda t: t >= 0.045)])
    write(f"{folder}/conveyor", "Level 4,FD-7,1999", 83.4172, -0.0811, rates((1000, 70), (4000, 440)),
          voltages("V", 0.005, 100, 0.8) + currents("A", 0.001, 400, 180, 5200, CLEARED),
          [("52B", lambda t: t >= CLEARED)])
    write(f"{folder}/pumps", "Level 4,FD-9,1999", -3600.25, -0.0707, rates((1000, 200)),
          voltages("V", 0.005, 100, 0.8), [("CB OPEN", lambda t: t >= CLEARED + 0.0004)])
    write(f"{folder}/fan", "Vent shaft,FD-2,1999", 0.031, -0.06, rates((600, 120)),
          currents("A", 0.001, 200, 90, 0, SUPPLY_CUT), [("52A", lambda t: t < 0.118)])
    write(f"{folder}/section", "Level 4,SC-2,1999", 11.25, -0.0904, rates((1000, 200)),
          currents("A", 1, 1, 300, 5200, SUPPLY_CUT) + [("IN", "A", 0.01, 1, leak)],
          [("52A", lambda t: t < 0.096)])


if __name__ == "__main__":
    main(*sys.argv[1:])

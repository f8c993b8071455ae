// Runs the real main on drawn files, and checks all that it writes and prints against what's known
// to have happened. This covers what the proofs leave out: scaling, interpolating and laying out.
import math { tau }
import random
import server/scenarios { read_file, run_command, write_file }
import ./main

// A count is worth `scale` of `unit`, on the secondary side if there's a `ratio`.
data Channel {
  unit: Text,
  prefix: F64,
  scale: F64,
  offset: F64,
  ratio: Int?,
  skew: Int,
  counts: List<Int?>,
}

fn Channel.real(self, count: F64) -> F64 {
  (count * @scale + @offset) * @prefix * F64(@ratio else 1)
}

// All times are microseconds after 10:00 by the relay's own clock. Each breaker starts closed, and
// flips at the given times.
data Relay {
  name: Text,
  fault: Int,
  sees_fault: Bool,
  gaps: (Int, Int),
  times: List<Int>,
  channels: List<Channel>,
  breakers: List<List<Int>>,
}

const first_rate_samples = 50

fn any_relay(edit rng: random.Rng, name: Str) -> Relay {
  gaps = ([1000, 1250, 2000][rng.below(3)], [800, 1000, 2500][rng.below(3)])
  var times: List<Int> = [rng.below([100_000, 3_000_000_000][rng.below(2)])]
  fault = times[0] + rng.between(45_000, 60_000)
  while times.size <= first_rate_samples or times[times.size - 1] < fault + 50_000 {
    times.push(
      times[times.size - 1] + if times.size < first_rate_samples { gaps.0 } else { gaps.1 }
    )
  }

  sees_fault = rng.chance(0.75)
  current = any_channel(edit rng, times.map(at => (at - fault, sees_fault and at >= fault)))
  var other = any_channel(edit rng, times.map(at => (at - fault, false)))
  other.skew = rng.between(-1500, 1500)
  other.counts[rng.below(times.size)] = none
  breakers: List<List<Int>> = List.filled_by(rng.between(0, 2), _ => {
    opens = fault + rng.between(20_000, 32_000)
    if rng.chance(0.3) { [opens, opens + 6000, opens + 12_000] } else { [opens] }
  })

  Relay { name, fault, sees_fault, gaps, times, channels: [current, other], breakers }
}

// Each sample is given by its time since the fault, and whether the fault's current is flowing.
fn any_channel(edit rng: random.Rng, samples: [(Int, Bool)]) -> Channel {
  units: List<(Text, F64)> = [("A", 1.0), ("kA", 1000.0), ("mA", 0.001)]
  (unit, prefix) = units[rng.below(3)]
  scale = [1.0, 0.25, 0.003, -0.5][rng.below(4)]
  angle = tau * rng.float()
  Channel {
    unit,
    prefix,
    scale,
    offset: scale * F64(rng.between(-20, 20)),
    ratio: if rng.chance(0.5) { rng.between(2, 2000) } else { none },
    skew: 0,
    counts: samples.map(((at, is_faulted)) => {
      peak = if is_faulted { 30_000.0 } else { 2000.0 }
      (peak * (angle + tau * F64(at) / 20_000.0).sin()).round().to_int()
    }),
  }
}

fn is_closed(flips: [Int], at: Int) -> Bool { flips.count(flip => flip <= at) % 2 == 0 }

fn Relay.save(self) {
  var cfg = "Pit,R,1999\n{2 + @breakers.size},2A,{@breakers.size}D\n"
  for i, channel in @channels {
    ratio = if channel.ratio is some(n) { "{5 * n},5,S" } else { "600,5,P" }
    cfg += "{i + 1},I{i},,,{channel.unit},{channel.scale},{channel.offset},{channel.skew},"
    cfg += "-32767,32767,{ratio}\n"
  }

  for i in 0..@breakers.size { cfg += "{i + 1},52A{i},,,0\n" }
  cfg += "50\n2\n{1_000_000 / @gaps.0},{first_rate_samples}\n{1_000_000 / @gaps.1},{@times.size}\n"
  start = "02/03/2026,{time_of_day(@times[0])}"
  write_file("{@name}.cfg", cfg + "{start}\n{start}\nASCII\n1\n")

  var rows = ""
  for i, at in @times {
    rows += "{i + 1},{at - @times[0]}"
    for channel in @channels { rows += ",{channel.counts[i] else 99_999}" }
    for flips in @breakers {
      rows += if is_closed(flips, at) { ",1" } else { ",0" }
    }

    rows += "\n"
  }

  write_file("{@name}.dat", rows)
}

fn time_of_day(at: Int) -> Text {
  of_day = 36_000_000_000 + at
  parts = [of_day / 3_600_000_000, of_day / 60_000_000 % 60, of_day / 1_000_000 % 60]
  parts.map(part => part.zero_pad(2)).join(":") + ".{(of_day % 1_000_000).zero_pad(6)}"
}

// The times are printed to the microsecond, so without its point a time is a count of those.
fn micros(printed: Str) -> Int { printed.replace(".", "").to_int() else panic("it's a time") }

fn words(line: Str) -> List<Text> { line.words().map(word => "{word}") }

fn run_on_any_relays(seed: u64, check: fn([Relay], Str, Str)) {
  scenarios.run(main.main, autostart: false, () => {
    var rng = random.new(seed)
    relays = List.filled_by(3, i => any_relay(edit rng, "r{i}"))
    for relay in relays { relay.save() }
    ran = run_command("r0.cfg r1.cfg r2.cfg -o all.csv")
    expect ran.exit_code == 0
    check(relays, ran.stdout, read_file("all.csv") else "")
  })
}

fn Relay.printed_correction(self, report: Str) -> Int {
  line =
    report.lines().first_where(each => each.starts_with("  {@name} ")) else panic("it's listed")
  correction = words(line).last() else ""
  expect (correction == "unaligned") == not @sees_fault
  if correction is "reference" | "unaligned" { 0 } else { micros(correction) }
}

fn Channel.value_at(self, times: [Int], at: Int) -> F64? {
  next = try times.find_where(time => time + @skew >= at)
  after = F64(try @counts[next])
  if times[next] + @skew == at { return @real(after) }
  before = F64(try (try @counts.get(next - 1)))
  share = F64(times[next] + @skew - at) / F64(times[next] - times[next - 1])
  @real(after + share * (before - after))
}

fn Relay.check_cells(self, cell: fn(Str) -> Text, at: Int) {
  label = if @sees_fault { @name } else { "{@name} (unaligned)" }
  for i, channel in @channels {
    written = cell("{label}:I{i} [A]")
    if channel.value_at(@times, at) is some(value) {
      count = (channel.real(1.0) - channel.real(0.0)).abs()
      expect written.to_float() is some(read) and (read - value).abs() <= count / 20.0
    } else {
      expect written == ""
    }
  }

  for i, flips in @breakers {
    expected = match @times.last_where(time => time <= at) {
      some(sampled) if at <= @times[@times.size - 1] => if is_closed(flips, sampled) {
        "1"
      } else {
        "0"
      }
      else => ""
    }

    expect cell("{label}:52A{i}") == expected
  }
}

test "the record has every reading in real amperes, and nothing else" (seed: u64) with scenarios {
  run_on_any_relays(seed, (relays, report, record) => {
    shifts = relays.map(relay => relay.printed_correction(report))
    var times = List<Int>()
    for i, relay in relays {
      for channel in relay.channels {
        times += relay.times.map(at => at + channel.skew + shifts[i])
      }
    }

    times.sort()
    times.dedup()
    rows = record.lines().map(line => line.split(',').map(cell => "{cell}"))
    expect rows.size == 1 + times.size
    for row, at in times {
      cells = rows[row + 1]
      expect cells.size == rows[0].size
      expect cells[1] == "2026-03-02T{time_of_day(at)}"
      expect micros(cells[0]) - micros(rows[1][0]) == at - times[0]
      for i, relay in relays {
        relay.check_cells(
          name => cells[rows[0].find(name) else panic("it has a column")],
          at - shifts[i],
        )
      }
    }
  })
}

// `after` is how long after the fault it really opened.
data Opened { breaker: Text, after: Int }

fn Relay.openings(self) -> List<Opened> {
  var all = List<Opened>()
  for i, flips in @breakers {
    all.push(Opened { breaker: "{@name}:52A{i}", after: flips[0] - @fault })
    if flips.get(2) is some(again) {
      all.push(Opened { breaker: "{@name}:52A{i} (opening 2)", after: again - @fault })
    }
  }

  all
}

fn check_table(report: Str, title: Str, truths: [Opened]) {
  sections = report.split_text("\n\n").filter(section => section.starts_with(title))
  expect sections.size == min(truths.size, 1)
  lines = (sections.first() else return).lines()[2..]
  rows = lines.filter(line => not line.contains("No known order"))
  expect rows.size == truths.size

  row_of = truths.map(truth => {
    rows.find_where(row => row.contains(" {truth.breaker}  ")) else panic("it's listed")
  })

  for i, truth in truths {
    cells = words(rows[row_of[i]])
    (first, last) = cells[0].cut('-')
    expect micros(first) <= 1 + truths.count(other => other.after < truth.after)
    expect micros(last else first) >= truths.count(other => other.after <= truth.after)
    if title.ends_with("in ms") {
      expect micros(cells[cells.size - 2]) < truth.after <= micros(cells[cells.size - 1])
    }

    for j, other in truths {
      if row_of[j] <= row_of[i] { continue }
      is_unknown = lines.has("  No known order: {truth.breaker} and {other.breaker}")
      expect is_unknown or truth.after < other.after
      if other.after - truth.after > 15_000 { expect not is_unknown }
    }
  }
}

test "the report lists every opening once, and tells no false order" (seed: u64) with scenarios {
  run_on_any_relays(seed, (relays, report, _) => {
    aligned = relays.filter(relay => relay.sees_fault).flat_map(relay => relay.openings())
    check_table(report, "Breaker openings, in ms", aligned)
    for relay in relays {
      own = if relay.sees_fault { [] } else { relay.openings() }
      check_table(report, "Breaker openings in {relay.name} (unaligned)", own)
    }
  })
}

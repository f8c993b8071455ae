// Runs the real main on drawn files, and checks all that it writes and prints against what's known
// to have happened. This covers what the proofs leave out: scaling, interpolating and laying out.
import math { tau }
import random
import server/scenarios { read_file, run_command, write_file }
import ./main

// A count is worth `scale` of `unit`, on the secondary side if there's a `ratio`.
data Channel {
  unit: Text,
  prefix: F64,
  scale: F64,
  offset: F64,
  ratio: Int?,
  skew: Int,
  counts: List<Int?>,
}

fn Channel.real(self, count: F64) -> F64 {
  (count * @scale + @offset) * @prefix * F64(@ratio else 1)
}

// All times are microseconds after 10:00 by the relay's own clock. Each breaker starts closed, and
// flips at the given times.
data Relay {
  name: Text,
  fault: Int,
  sees_fault: Bool,
  gaps: (Int, Int),
  times: List<Int>,
  channels: List<Channel>,
  breakers: List<List<Int>>,
  said: Said = :nothing,
}

// What the user says of a relay by hand. It's always true.
type Said = nothing | fault(at: Int, within: Int) | clock(other: Int, within: Int) | unaligned

fn Relay.is_aligned(self, relays: [Relay]) -> Bool {
  match @said {
    :nothing => @sees_fault
    :fault(_, _) => true
    :clock(other, _) => relays[other].is_aligned(relays)
    :unaligned => false
  }
}

fn Relay.owner(self, relays: [Relay]) -> Text {
  if @said is :clock(other, _) { relays[other].name } else { @name }
}

// How much its margin may have grown by, on each side.
fn Relay.widening(self, relays: [Relay]) -> Int {
  match @said {
    :nothing | :unaligned => 0
    :fault(_, within) => within
    :clock(other, within) => within + relays[other].widening(relays)
  }
}

fn Relay.option(self) -> Text {
  match @said {
    :nothing => ""
    :fault(at, within) => " --fault {@name}=2026-03-02T{time_of_day(at)},{millis(within)}"
    :clock(other, within) => " --clock {@name}=r{other},{millis(within)}"
    :unaligned => " --unaligned {@name}"
  }
}

// Returns a leeway, and an error that's within it and often at its very edge.
fn any_error(edit rng: random.Rng) -> (Int, Int) {
  within = [0, 500, rng.below(3000), rng.below(1_000_001)][rng.below(4)]
  (within, [-within, within, rng.between(-within, within)][rng.below(3)])
}

fn say_anything_true(edit rng: random.Rng, edit relays: List<Relay>) {
  owners = [rng.below(relays.size), rng.below(relays.size)]
  for i in 0..relays.size {
    (within, error) = any_error(edit rng)
    if not owners.has(i) and rng.chance(0.7) {
      other = owners[rng.below(2)]
      fault = relays[other].fault + error
      relays[i].set_clock(fault)
      relays[i].said = :clock(other, within)
    } else {
      choices: List<Said> = [:nothing, :fault(relays[i].fault + error, within), :unaligned]
      relays[i].said = choices[rng.below(3)]
    }
  }
}

// Sets the relay's clock so that it gives the fault this time.
fn Relay.set_clock(edit self, fault: Int) {
  step = fault - @fault
  @times = @times.map(at => at + step)
  @breakers = @breakers.map(flips => flips.map(at => at + step))
  @fault = fault
}

const first_rate_samples = 50

fn any_relay(edit rng: random.Rng, name: Str) -> Relay {
  gaps = ([1000, 1250, 2000][rng.below(3)], [800, 1000, 2500][rng.below(3)])
  var times: List<Int> = [rng.below([100_000, 3_000_000_000][rng.below(2)])]
  fault = times[0] + rng.between(45_000, 60_000)
  while times.size <= first_rate_samples or times[times.size - 1] < fault + 50_000 {
    times.push(
      times[times.size - 1] + if times.size < first_rate_samples { gaps.0 } else { gaps.1 }
    )
  }

  sees_fault = rng.chance(0.75)
  current = any_channel(edit rng, times.map(at => (at - fault, sees_fault and at >= fault)))
  var other = any_channel(edit rng, times.map(at => (at - fault, false)))
  other.skew = rng.between(-1500, 1500)
  other.counts[rng.below(times.size)] = none
  breakers: List<List<Int>> = List.filled_by(rng.between(0, 2), _ => {
    opens = fault + rng.between(20_000, 32_000)
    if rng.chance(0.3) { [opens, opens + 6000, opens + 12_000] } else { [opens] }
  })

  Relay { name, fault, sees_fault, gaps, times, channels: [current, other], breakers }
}

// Each sample is given by its time since the fault, and whether the fault's current is flowing.
fn any_channel(edit rng: random.Rng, samples: [(Int, Bool)]) -> Channel {
  units: List<(Text, F64)> = [("A", 1.0), ("kA", 1000.0), ("mA", 0.001)]
  (unit, prefix) = units[rng.below(3)]
  scale = [1.0, 0.25, 0.003, -0.5][rng.below(4)]
  angle = tau * rng.float()
  Channel {
    unit,
    prefix,
    scale,
    offset: scale * F64(rng.between(-20, 20)),
    ratio: if rng.chance(0.5) { rng.between(2, 2000) } else { none },
    skew: 0,
    counts: samples.map(((at, is_faulted)) => {
      peak = if is_faulted { 30_000.0 } else { 2000.0 }
      (peak * (angle + tau * F64(at) / 20_000.0).sin()).round().to_int()
    }),
  }
}

fn is_closed(flips: [Int], at: Int) -> Bool { flips.count(flip => flip <= at) % 2 == 0 }

fn Relay.save(self) {
  var cfg = "Pit,R,1999\n{2 + @breakers.size},2A,{@breakers.size}D\n"
  for i, channel in @channels {
    ratio = if channel.ratio is some(n) { "{5 * n},5,S" } else { "600,5,P" }
    cfg += "{i + 1},I{i},,,{channel.unit},{channel.scale},{channel.offset},{channel.skew},"
    cfg += "-32767,32767,{ratio}\n"
  }

  for i in 0..@breakers.size { cfg += "{i + 1},52A{i},,,0\n" }
  cfg += "50\n2\n{1_000_000 / @gaps.0},{first_rate_samples}\n{1_000_000 / @gaps.1},{@times.size}\n"
  start = "02/03/2026,{time_of_day(@times[0])}"
  write_file("{@name}.cfg", cfg + "{start}\n{start}\nASCII\n1\n")

  var rows = ""
  for i, at in @times {
    rows += "{i + 1},{at - @times[0]}"
    for channel in @channels { rows += ",{channel.counts[i] else 99_999}" }
    for flips in @breakers {
      rows += if is_closed(flips, at) { ",1" } else { ",0" }
    }

    rows += "\n"
  }

  write_file("{@name}.dat", rows)
}

fn time_of_day(at: Int) -> Text {
  of_day = 36_000_000_000 + at
  parts = [of_day / 3_600_000_000, of_day / 60_000_000 % 60, of_day / 1_000_000 % 60]
  parts.map(part => part.zero_pad(2)).join(":") + ".{(of_day % 1_000_000).zero_pad(6)}"
}

// The times are printed to the microsecond, so without its point a time is a count of those.
fn micros(printed: Str) -> Int { printed.replace(".", "").to_int() else panic("it's a time") }

fn millis(micros: Int) -> Text { "{micros / 1000}.{(micros % 1000).zero_pad(3)}" }

fn words(line: Str) -> List<Text> { line.words().map(word => "{word}") }

fn arguments(relays: [Relay]) -> Text {
  relays.map(relay => "{relay.name}.cfg{relay.option()}").join(" ")
}

fn run_on_any_relays(seed: u64, check: fn([Relay], Str, Str)) {
  scenarios.run(main.main, autostart: false, () => {
    var rng = random.new(seed)
    by_hand = each(false, true)
    var relays = List.filled_by(if by_hand { 4 } else { 3 }, i => any_relay(edit rng, "r{i}"))
    if by_hand { say_anything_true(edit rng, edit relays) }
    for relay in relays { relay.save() }
    ran = run_command("-o all.csv {arguments(relays)}")
    expect ran.exit_code == 0
    check(relays, ran.stdout, read_file("all.csv") else "")
  })
}

fn Relay.printed_correction(self, report: Str, relays: [Relay]) -> Int {
  line =
    report.lines().first_where(each => each.starts_with("  {@name} ")) else panic("it's listed")
  correction = words(line).last() else ""
  expect (correction == "unaligned") == not @is_aligned(relays)
  if correction is "reference" | "unaligned" { 0 } else { micros(correction) }
}

fn Channel.value_at(self, times: [Int], at: Int) -> F64? {
  next = try times.find_where(time => time + @skew >= at)
  after = F64(try @counts[next])
  if times[next] + @skew == at { return @real(after) }
  before = F64(try (try @counts.get(next - 1)))
  share = F64(times[next] + @skew - at) / F64(times[next] - times[next - 1])
  @real(after + share * (before - after))
}

fn Relay.check_cells(self, is_aligned: Bool, cell: fn(Str) -> Text, at: Int) {
  label = if is_aligned { @name } else { "{@name} (unaligned)" }
  for i, channel in @channels {
    written = cell("{label}:I{i} [A]")
    if channel.value_at(@times, at) is some(value) {
      count = (channel.real(1.0) - channel.real(0.0)).abs()
      expect written.to_float() is some(read) and (read - value).abs() <= count / 20.0
    } else {
      expect written == ""
    }
  }

  for i, flips in @breakers {
    expected = match @times.last_where(time => time <= at) {
      some(sampled) if at <= @times[@times.size - 1] => if is_closed(flips, sampled) {
        "1"
      } else {
        "0"
      }
      else => ""
    }

    expect cell("{label}:52A{i}") == expected
  }
}

test "the record has every reading in real amperes, and nothing else" (seed: u64) with scenarios {
  run_on_any_relays(seed, (relays, report, record) => {
    shifts = relays.map(relay => relay.printed_correction(report, relays))
    if relays.find_where(relay => relay.is_aligned(relays)) is some(first) {
      expect shifts[first] == 0
    }

    for i, relay in relays {
      if relay.said is :clock(other, _) { expect shifts[i] == shifts[other] }
      if relay.said is :fault(at, _) {
        cells = record.lines()[1].split(',').list()
        expect cells[1] == "2026-03-02T{time_of_day(at + shifts[i] + micros(cells[0]))}"
      }
    }

    var times = List<Int>()
    for i, relay in relays {
      for channel in relay.channels {
        times += relay.times.map(at => at + channel.skew + shifts[i])
      }
    }

    times.sort()
    times.dedup()
    rows = record.lines().map(line => line.split(',').map(cell => "{cell}"))
    expect rows.size == 1 + times.size
    for row, at in times {
      cells = rows[row + 1]
      expect cells.size == rows[0].size
      expect cells[1] == "2026-03-02T{time_of_day(at)}"
      expect micros(cells[0]) - micros(rows[1][0]) == at - times[0]
      for i, relay in relays {
        relay.check_cells(
          relay.is_aligned(relays),
          name => cells[rows[0].find(name) else panic("it has a column")],
          at - shifts[i],
        )
      }
    }
  })
}

// `after` is how long after the fault it really opened.
data Opened { breaker: Text, after: Int, relay: Relay }

// README.md's rule, for two openings on one relay's clock or on clocks that are tied to it.
fn Opened.is_seen_before(self, other: Opened) -> Bool {
  seen_open =
    @relay.times.first_where(at => at >= @relay.fault + @after) else panic("it's recorded")
  last_closed = other.relay.times.last_where(at => at < other.relay.fault + other.after)
    else panic("it began closed")
  leeways =
    [@relay.said, other.relay.said].map(said => if said is :clock(_, within) { within } else { 0 })
  last_closed - seen_open >= if @relay.name == other.relay.name { 0 } else { leeways.sum() }
}

fn Relay.openings(self) -> List<Opened> {
  var all = List<Opened>()
  for i, flips in @breakers {
    all.push(Opened { breaker: "{@name}:52A{i}", after: flips[0] - @fault, relay: self })
    if flips.get(2) is some(again) {
      all.push(Opened { breaker: "{@name}:52A{i} (opening 2)", after: again - @fault, relay: self })
    }
  }

  all
}

fn check_table(report: Str, title: Str, truths: [Opened], relays: [Relay]) {
  sections = report.split_text("\n\n").filter(section => section.starts_with(title))
  expect sections.size == min(truths.size, 1)
  lines = (sections.first() else return).lines()[2..]
  rows = lines.filter(line => not line.contains("No known order"))
  expect rows.size == truths.size

  row_of = truths.map(truth => {
    rows.find_where(row => row.contains(" {truth.breaker}  ")) else panic("it's listed")
  })

  for i, truth in truths {
    cells = words(rows[row_of[i]])
    (first, last) = cells[0].cut('-')
    expect micros(first) <= 1 + truths.count(other => other.after < truth.after)
    expect micros(last else first) >= truths.count(other => other.after <= truth.after)
    if title.ends_with("in ms") {
      expect micros(cells[cells.size - 2]) < truth.after <= micros(cells[cells.size - 1])
    }

    for j, other in truths {
      if row_of[j] <= row_of[i] { continue }
      is_unknown = lines.has("  No known order: {truth.breaker} and {other.breaker}")
      expect is_unknown or truth.after < other.after
      widening = truth.relay.widening(relays) + other.relay.widening(relays)
      if other.after - truth.after > 15_000 + 2 * widening { expect not is_unknown }
      if truth.relay.owner(relays) == other.relay.owner(relays) {
        expect is_unknown != truth.is_seen_before(other)
        expect not other.is_seen_before(truth)
      }
    }
  }
}

test "the report lists every opening once, and tells no false order" (seed: u64) with scenarios {
  run_on_any_relays(seed, (relays, report, _) => {
    aligned = relays.filter(relay => relay.is_aligned(relays)).flat_map(relay => relay.openings())
    check_table(report, "Breaker openings, in ms", aligned, relays)
    for relay in relays {
      tied = relays.filter(each => each.owner(relays) == relay.owner(relays))
      own = if relay.is_aligned(relays) { [] } else { tied.flat_map(each => each.openings()) }
      labels = tied.map(each => "{each.name} (unaligned)").join(" and ")
      check_table(report, "Breaker openings in {labels},", own, relays)
    }

    expect report.count(":52A") - 2 * report.count("No known order:")
      == relays.sum(relay => relay.openings().size)
  })
}

test "the report shows all that was said by hand, and disputes nothing true" (seed: u64)
    with scenarios {
  run_on_any_relays(seed, (relays, report, _) => {
    var placed = ""
    for relay in relays {
      match relay.said {
        :fault(_, within) =>
          placed += "\n  {relay.name}: by the fault's time, within {millis(within)} ms"
        :clock(other, within) =>
          placed += "\n  {relay.name}: by the clock of r{other}, within {millis(within)} ms"
        :nothing | :unaligned => {}
      }

      expect report.contains("  {relay.name}: you asked for that\n") == (relay.said is :unaligned)
      expect report.contains("  {relay.name}: it shares the clock of {relay.owner(relays)}\n")
        == (relay.said is :clock(_, _) and not relay.is_aligned(relays))
    }

    sections = report.split_text("\n\n").filter(section => section.starts_with("Placed by hand:"))
    expect sections.join("") == if placed == "" { "" } else { "Placed by hand:{placed}" }
  })
}

// The breaker and the time that a reader of the report would give as first. That's its top row, if
// there's one table and that row's Order is 1.
fn first_in(report: Str) -> (Text, Text)? {
  [table] = report.split_text("\n\n").filter(section => section.starts_with("Breaker openings"))
    else return none
  cells = words(table.lines()[2])
  if cells[0] != "1" { return none }
  if table.starts_with("Breaker openings, in ms") {
    (cells[1], "{cells[2]} ms after the fault began")
  } else {
    (cells[1], "at {cells[2]} by its own clock")
  }
}

test "--first adds only its line, and names no breaker that wasn't first" (seed: u64)
    with scenarios {
  run_on_any_relays(seed, (relays, report, record) => {
    var named = "not known"
    if first_in(report) is some((breaker, when)) {
      named = "{breaker}, {when}"
      truths = relays.flat_map(relay => relay.openings())
      first = truths.first_where(truth => truth.breaker == breaker) else panic("it opened")
      expect truths.count(truth => truth.after <= first.after) == 1
    }

    ran = run_command("--first -o first.csv {arguments(relays)}")
    expect ran.exit_code == 0 and ran.stdout == "First to open: {named}\n\n{report}"
    expect read_file("first.csv") == record
  })
}

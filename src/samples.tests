import random

// `rates` has the description's lines from the count of sample rates to the last rate.
fn read(rates: Str, rows: Str, revision: Str = "1999", tick: F64 = 1.0) -> Recording {
  described = description.parse("""
    Shaft,7,{revision}
    2,1A,1D
    1,IA,A,,A,0.5,1,0,-200000,200000,400,5,S
    1,52A,,,1
    50
    {rates}
    01/01/1970,00:00:01.000000
    01/01/1970,00:00:01.000000
    ASCII
    {tick}
    """)
  parse(described, rows)
}

test "raw readings become primary amperes" {
  found = read("1\n1000,3", "1,0,0,1\r\n2, 1000, -10, 1,\r\n3,2000,1,0\r\n\u{1a}")
  expect found.analogs[0].values == [80.0, -320.0, 120.0]
  expect found.analogs[0].resolution == 40.0
  expect found.statuses[0].states == [true, true, false]
  expect found.times == [1_000_000, 1_001_000, 1_002_000]
}

test "a missed reading has no value" {
  rows = "1,,,1\n2,,99999,1\n3,,999999,1"
  expect read("1\n1000,3", rows).analogs[0].values == [none, none, none]
  expect read("1\n1000,3", rows, "2013").analogs[0].values == [none, 4_000_040.0, none]
}

fn offsets(rates: Str, stamps: [Str]) -> List<Int> {
  var rows = ""
  for at, stamp in stamps { rows += "{at + 1},{stamp},0,0\n" }
  read(rates, rows).times.map(at => at - clock.second)
}

test "the sample rate may change" {
  rates = "2\n1000,2\n4000,4"
  expect offsets(rates, ["", "", "", ""]) == [0, 1000, 1250, 1500]
  expect offsets(rates, ["0", "1000", "1250", "1500"]) == [0, 1000, 1250, 1500]
  expect offsets(rates, ["0", "1000", "2000", "2250"]) == [0, 1000, 2000, 2250]
  expect offsets("2\n4000,2\n1000,4", ["0", "0", "0", "0"]) == [0, 250, 1250, 2250]
}

test "rounding doesn't add up over a long recording" {
  expect offsets("1\n960,961", List.filled(961, "0")).last() == clock.second
}

test "timestamps time the samples if there's no rate" {
  expect offsets("0\n0,3", ["-500", "0", "70"]) == [0, 500, 570]
}

fn problem(rates: Str, rows: Str) -> Text {
  _ = read(rates, rows) catch e { return "{e.line}: {e.problem}" }
  "accepted"
}

test problem {
  "1\n1000,2", ""                   => "1: expected 4 fields, but found 1"
  "1\n1000,2", "1,0,5,1\n"          => "1: the description promises 2 samples, but there are 1"
  "1\n1000,1", "1,0,5,1\n2,0,5,1"   => "2: the description promises 1 samples, but there are 2"
  "1\n1000,2", "1,0,5,1\n2,0,5"     => "2: expected 4 fields, but found 3"
  "1\n1000,2", "1,0,5,1\n3,0,5,1"   => "2: sample 3 comes after sample 1"
  "1\n1000,1", "n,0,5,1"            => "1: expected a sample number"
  "1\n1000,1", "1,0,x,1"            => "1: IA isn't a number"
  "1\n1000,1", "1,0,1e308,1"        => "1: IA is too large"
  "1\n1000,1", "1,0,5,0.5"          => "1: 52A isn't 0 or 1"
  "1\n1000,1", "1,0,5,"             => "1: 52A isn't 0 or 1"
  "1\n1e-300,2", "1,0,5,1\n2,0,5,1" => "2: the time is out of range"
  "0\n0,2", "1,7,5,1\n2,7,5,1"      => "2: this sample isn't later than the one before it"
  "0\n0,1", "1,,5,1"                => "1: the timestamp is missing, and the description has no sample rate"
}

// Returns the line that's refused as the first after a pause, if there is one.
fn paused_line(rates: Str, stamps: [Text], tick: F64 = 1.0) -> Int? {
  var rows = ""
  for at, stamp in stamps { rows += "{at + 1},{stamp},0,0\n" }
  _ = read(rates, rows, tick: tick) catch e {
    expect e.problem.contains("timestamp shows a pause")
    return e.line
  }

  none
}

fn pause_in(rates: Str, stamps: Str, tick: F64) -> Int? {
  paused_line(rates, stamps.split(',').map(stamp => "{stamp}"), tick)
}

test pause_in {
  // It's longer than one and a half gaps and one unit.
  "1\n1000,3", "0,1000,2501", 1.0                        => none
  "1\n1000,3", "0,1000,2502", 1.0                        => 3
  "1\n1000,3", "0,1000000,2500001", 0.001                => none
  "1\n1000,3", "0,1000000,2500002", 0.001                => 3
  "1\n1000,3", "0,1,3", 1000.0                           => none
  "1\n1000,3", "0,1,4", 1000.0                           => 3

  // The gap before it was within 2%.
  "1\n1000,4", "0,1000,2020,9000", 1.0                   => 4
  "1\n1000,4", "0,1000,2021,9000", 1.0                   => none
  "1\n1000,4", "0,1000,1980,9000", 1.0                   => 4
  "1\n1000,4", "0,1000,1979,9000", 1.0                   => none
  "1\n1000,4", "0,9000,10000,11000", 1.0                 => none
  "1\n1000,5", "0,1000,,9000,19000", 1.0                 => none

  // The first one is named, and timestamps that start again show none.
  "1\n1000,5", "0,1000,9000,10000,19000", 1.0            => 3
  "1\n1000,4", "0,1000,0,1000", 1.0                      => none

  // At a change of rate the longer gap counts, and the gap before may be either rate's.
  "2\n1000,2\n4000,4", "0,1000,2501,2751", 1.0           => none
  "2\n1000,2\n4000,4", "0,1000,2502,2752", 1.0           => 3
  "2\n4000,2\n1000,4", "0,250,1751,2751", 1.0            => none
  "2\n4000,2\n1000,4", "0,250,1752,2752", 1.0            => 3
  "2\n1000,2\n4000,4", "0,1000,1250,1627", 1.0           => 4
  "2\n1000,2\n4000,4", "0,1000,2000,2377", 1.0           => 4
  "2\n1000,3\n4000,4", "0,1000,1250,9000", 1.0           => 4

  // These are twice what they should be throughout, so that one matches the other rate.
  "2\n1000,3\n2000,6", "0,2000,4000,5000,6000,7000", 1.0 => none
  "2\n2000,3\n1000,6", "0,1000,2000,4000,6000,8000", 1.0 => none

  // With no rate, the timestamps time the samples.
  "0\n0,4", "0,1000,2000,9000", 1.0                      => none
}

// A description's lines for its rates, and the true microseconds from each sample to the next.
data Sampling { rates: Text, gaps: List<F64> }

// It has up to three rates, and either may space the first sample after a change.
fn any_sampling(edit rng: random.Rng) -> Sampling {
  count = rng.between(1, 3)
  var rates = "{count}", gaps = List<F64>(), last = 0
  for _ in 0..count {
    hertz = if rng.chance(0.5) {
      200.0 * F64(rng.between(1, 8))
    } else {
      200.0 * 40.0.pow(rng.float())
    }

    if gaps.last() is some(old_gap) { gaps.push([old_gap, 1e6 / hertz][rng.below(2)]) }
    last += rng.between(3, 12)
    gaps.grow_to(last - 1, 1e6 / hertz)
    rates += "\n{hertz},{last}"
  }

  Sampling { rates, gaps }
}

fn stamps_of(gaps: [F64], tick: F64, first: F64) -> List<Text> {
  List.filled_by(gaps.size + 1, i => "{(first + gaps[..i].sum() / tick).floor()}")
}

test "a pause is refused wherever it comes, by the first line after it" (seed: u64) {
  var rng = random.new(seed), sampling = any_sampling(edit rng)
  tick = [0.001, 0.5, 1.0][rng.below(3)]
  at = rng.between(1, sampling.gaps.size - 1)  // The first gap has none before it.
  longest = sampling.gaps.max() else panic("it has a gap")
  sampling.gaps[at] = 1.5 * longest + 3.0 * tick + 100_000.0 * rng.float().powi(4)
  stamps = stamps_of(sampling.gaps, tick, 1e6 * rng.float())
  expect paused_line(sampling.rates, stamps, tick) == at + 2
}

test "timestamps that agree with the rates show no pause, in any unit" (seed: u64) {
  var rng = random.new(seed)
  sampling = any_sampling(edit rng)
  tick = [0.001, 1.0, 10.0, 100.0, 1000.0, 10_000.0][rng.below(6)]
  var stamps = stamps_of(sampling.gaps, tick, 1e6 * rng.float())
  if rng.chance(0.3) { stamps[rng.below(stamps.size)] = "" }
  expect paused_line(sampling.rates, stamps, tick) is none
}

test "timestamps that are blank, zero or wrong throughout show no pause" (seed: u64) {
  var rng = random.new(seed)
  sampling = any_sampling(edit rng)
  factor = each(0.0, 0.001, 0.5, 0.9, 1.1, 2.0, 3.0, 1000.0)
  stamps = stamps_of(sampling.gaps.map(gap => factor * gap), 1.0, 0.0)
  expect paused_line(sampling.rates, stamps) is none
  expect paused_line(sampling.rates, stamps.map(_ => "")) is none
}

// Returns the lines that follow a pause, in a file with no sample rate.
fn resumed_lines(stamps: Str, tick: F64) -> List<Int> {
  var rows = "", count = 0
  for stamp in stamps.split(',') {
    count += 1
    rows += "{count},{stamp},0,0\n"
  }

  read("0\n0,{count}", rows, tick: tick).after_pauses.map(sample => sample + 1)
}

test resumed_lines {
  // It's over one and a half times the longer neighbour, plus one unit.
  "0,1000,2501,3001", 1.0            => []
  "0,1000,2502,3002", 1.0            => [3]
  "0,500,2001,3001", 1.0             => []
  "0,500,2002,3002", 1.0             => [3]
  "0,2,6,8", 1000.0                  => []
  "0,2,7,9", 1000.0                  => [3]
  "0,1000000,2500002,3500002", 0.001 => [3]

  // A first or last gap has one neighbour, and an only gap has none.
  "0,9000,10000,11000,20000", 1.0    => [2, 5]
  "0,9000", 1.0                      => []
  "0", 1.0                           => []

  // A change of rate is no pause, and nor are two long gaps in a row.
  "0,250,500,5500,10500,10750", 1.0  => []
  "0,1000,21000,41000,42000", 1.0    => []
  "0,1000,21000,61000,62000", 1.0    => [4]
}

test "a file that's timed by its rates has no pause left in it" {
  expect read("3\n1000,2\n100,3\n1000,4", "1,,0,0\n2,,0,0\n3,,0,0\n4,,0,0").after_pauses.is_empty()
}

fn read_channel(
  multiplier: Str,
  readings: [Text],
  unit: Str = "kV",
  ratio: Str = "1,1,P",
) -> Analog {
  described = description.parse("""
    Shaft,7,1999
    1,1A,0D
    1,VA,A,,{unit},{multiplier},0.5,0,-99998,99998,{ratio}
    50
    1
    200,{readings.size}
    01/01/1970,00:00:01.000000
    01/01/1970,00:00:01.000000
    ASCII
    """)
  var rows = ""
  for at, reading in readings { rows += "{at + 1},,{reading}\n" }
  parse(described, rows).analogs[0]
}

// Nothing after this sees the files, so the same channel gives the same report and record.
test "wherever its decimal point is written, a channel is read exactly the same" (seed: u64) {
  var rng = random.new(seed)
  largest = [3, 300, 99_990][rng.below(3)]
  var counts = List.filled_by(rng.between(1, 12), _ => rng.between(-largest, largest))

  // It needs every place.
  counts.insert(rng.below(counts.size), 10 * rng.below(largest / 10 + 1) + 1)
  (digits, exponent) = ([1, 5, -25, rng.between(1, 999_999)][rng.below(4)], rng.between(-9, 0))
  (unit, ratio) =
    (["V", "kV", "mA"][rng.below(3)], ["1,1,P", "11000,110,S", "400,3,S"][rng.below(3)])
  whole = read_channel("{digits}e{exponent}", counts.map(count => "{count}"), unit, ratio)

  (places, zeros) = (rng.between(0, 8), rng.between(0, 3))
  readings = counts.map(count => if rng.chance(0.8) {
    (F64(count) / 10.0.powi(places)).to_fixed(places + zeros)
  } else {
    "{count}E-{places}"
  })

  expect read_channel("{digits}e{exponent + places}", readings, unit, ratio) == whole
}

fn count_in(readings: Str) -> F64 {
  read_channel("1", readings.split(',').map(reading => "{reading}")).resolution
}

test "a count is the last place that any reading needs" {
  expect count_in(each("1885,-1885", "1885.000,-1885.000")) == 1000.0
  expect count_in(each("1.885,-1.885", "1.885000,,-1.9,99999", "1.8850000000000002,-1.88")) == 1.0
}

test "a decimal isn't a missed reading's mark, and isn't lost beside a far larger one" {
  expect read_channel("1", ["99.999", "99999.000"]).values == [100_499.0, none]
  expect read_channel("1e20", ["3.4e38", "1.5e-20"]).values[1] is some(volts)
    and (volts - 2000.0).abs() < 1e-9
}

// Reads a relay's raw samples, which are a COMTRADE .dat file, as its description says to.
import ./clock { Instant }
import ./decimal
import ./description { AnalogChannel, Damaged, Description, Rate, Revision }
import ./recording { Analog, Recording, Status }

// The file's columns, as far as they've been read. Row `i` is on line `i + 1`.
type Columns {
  stamps: List<F64?> = [],
  readings: List<List<F64?>>,  // as they're written, or none if they were missed
  states: List<List<Bool>>,
  last_number: u64? = none,
}

pub fn parse(described: Description, file: [u8]) -> Recording {
  var columns = Columns {
    readings: List.filled(described.analogs.size, List<F64?>()),
    states: List.filled(described.status_names.size, List<Bool>()),
  }

  for line in description.without_marks(file).split('\n') { columns.add_row(described, line) }
  count = columns.stamps.size
  if count != described.sample_count {
    fail Damaged {
      line: min(count, described.sample_count + 1),
      problem: "the description promises {described.sample_count} samples, but there are {count}",
    }
  }

  (offsets, after_pauses) = match described.timing {
    :rates(rates) => {
      if first_pause_by_rates(rates, columns.stamps, described.micros_per_tick) is some(at) {
        fail Damaged {
          line: at + 1,
          problem: "the timestamp shows a pause that the sample rate doesn't",
        }
      }

      (offsets_by_rate(rates, columns.stamps, described.micros_per_tick), Set<Int>())
    }
    :timestamps => {
      ticks = all_stamps(columns.stamps)
      (
        ticks.map(tick => (tick - ticks[0]) * described.micros_per_tick),
        pauses_by_neighbours(ticks),
      )
    }
  }

  var analogs = List<Analog>(), statuses = List<Status>()
  for at, readings in take columns.readings {
    analogs.push(in_real_units(described.analogs[at], readings))
  }

  for at, states in take columns.states {
    statuses.push(Status { name: described.status_names[at], states })
  }

  Recording {
    station: described.station,
    device: described.device,
    line_hertz: described.line_hertz,
    times: sample_times(described.start, offsets),
    after_pauses,
    analogs,
    statuses,
  }
}

fn Columns.add_row(edit self, described: Description, row: [u8]) {
  line = @stamps.size + 1
  fields = row.split(',').map(field => field.trim())
  expected = 2 + @readings.size + @states.size
  has_trailing_comma = fields.size == expected + 1 and fields[expected].is_empty()
  if fields.size != expected and not has_trailing_comma {
    fail Damaged { line, problem: "expected {expected} fields, but found {fields.size}" }
  }

  number = fields[0].to_u64() else fail Damaged { line, problem: "expected a sample number" }
  if @last_number is some(last) and last.checked_add(1) != number {
    fail Damaged { line, problem: "sample {number} comes after sample {last}" }
  }

  @last_number = number
  @stamps.push(optional_number(fields[1], line, "the timestamp"))

  for at, channel in described.analogs {
    raw = optional_number(fields[2 + at], line, channel.name)
    is_missed = raw is some(mark) and is_missing_mark(mark, channel, described.revision)
    @readings[at].push(if is_missed { none } else { raw })
  }

  for at, name in described.status_names {
    field = fields[2 + @readings.size + at]
    if field != "0" and field != "1" { fail Damaged { line, problem: "{name} isn't 0 or 1" } }
    @states[at].push(field == "1")
  }
}

fn optional_number(field: [u8], line: Int, what: Str) -> F64? {
  if field.is_empty() { return none }
  number = field.to_float() else fail Damaged { line, problem: "{what} isn't a number" }
  number
}

// Each revision marks a missed reading in its own way, and some relays use another's mark.
fn is_missing_mark(raw: F64, channel: AnalogChannel, revision: Revision) -> Bool {
  is_out_of_range = channel.largest_raw is some(largest) and raw > largest
  (raw == 99_999.0 and (revision is :of_1999 or is_out_of_range))
    or (raw == 999_999.0 and (revision is :of_1991 or is_out_of_range))
}

// Readings with decimals are first made whole counts of their last place. So 1.885 with a
// multiplier of 1 gives exactly what 1885 does with one of 0.001.
fn in_real_units(channel: AnalogChannel, readings: [F64?]) -> Analog {
  places = readings.filter_map(reading => decimal.places(try reading)).max() else 0
  scale = decimal.shifted(channel.multiplier, -places) * channel.factor
  values = readings.map(reading => reading.map(raw => {
    decimal.shifted(raw, places) * scale + channel.offset
  }))

  if values.find_where(value => value is some(real) and not real.is_finite()) is some(at) {
    fail Damaged { line: at + 1, problem: "{channel.name} is too large" }
  }

  Analog {
    name: channel.name,
    unit: channel.unit,
    skew: channel.skew,
    resolution: resolution_of(values, scale),
    values,
  }
}

// This is one count, unless the readings have more places than a count can.
fn resolution_of(values: [F64?], scale: F64) -> F64 {
  var smallest = scale.abs()
  for i in 1..values.size {
    if values[i - 1] is some(before) and values[i] is some(after) and before != after {
      smallest = min(smallest, (after - before).abs())
    }
  }

  smallest
}

// Whether a gap is a pause, beside the `usual` one. Both are in ticks, and rounding may add one.
fn is_pause(gap: F64, usual: F64) -> Bool { gap > 1.5 * usual + 1.0 }

// Finds the samples that follow a pause, where there's no rate to say how long a gap should be.
fn pauses_by_neighbours(ticks: [F64]) -> Set<Int> {
  gaps = List.filled_by(max(ticks.size - 1, 0), i => ticks[i + 1] - ticks[i])
  var found = Set<Int>()
  for i, gap in gaps {
    longer = [i - 1, i + 1].filter_map(beside => gaps.get(beside)).max() else continue
    if is_pause(gap, longer) { found.add(i + 1) }
  }

  found
}

// Finds a sample whose timestamp is well past its rate's gap, where the gap before it was right.
// The rates would time that sample, and all those after it, too soon.
fn first_pause_by_rates(rates: [Rate], stamps: [F64?], micros_per_tick: F64) -> Int? {
  var due = List<F64>()  // the gap of each sample's rate, in ticks
  for rate in rates {
    due.grow_to(rate.last_sample, 1e6 / rate.hertz / micros_per_tick)
  }

  // Timestamps that are wrong throughout may still match the other rate, at a change.
  is_ever_right = any i in 1..due.size { due[i - 1] == due[i] and is_near(stamps, i, due[i]) }
  if not is_ever_right { return none }

  for i in 2..due.size {
    if ticks_before(stamps, i) is some(gap)
        and is_pause(gap, max(due[i - 1], due[i]))
        and due[i - 2..i + 1].any(either => is_near(stamps, i - 1, either)) {
      return i
    }
  }

  none
}

// Whether the timestamps' gap before sample `at` is within 2% of `ticks`.
fn is_near(stamps: [F64?], at: Int, ticks: F64) -> Bool {
  ticks_before(stamps, at) is some(gap) and 50.0 * (gap - ticks).abs() <= ticks
}

fn ticks_before(stamps: [F64?], at: Int) -> F64? { try stamps[at] - try stamps[at - 1] }

// Returns each sample's microseconds after the first. They're counted from the start of each rate,
// so that rounding doesn't add up.
fn offsets_by_rate(rates: [Rate], stamps: [F64?], micros_per_tick: F64) -> List<F64> {
  var offsets = List<F64>(), old_interval = 0.0
  for rate in rates {
    interval = 1e6 / rate.hertz
    first = offsets.size
    start = if offsets.last() is some(last) {
      last + gap_between_rates(old_interval, interval, stamped_gap(stamps, first, micros_per_tick))
    } else {
      0.0
    }

    for i in first..rate.last_sample { offsets.push(start + F64(i - first) * interval) }
    old_interval = interval
  }

  offsets
}

fn stamped_gap(stamps: [F64?], at: Int, micros_per_tick: F64) -> F64? {
  (try ticks_before(stamps, at)) * micros_per_tick
}

// Relays disagree on which rate spaces the first sample after a change. Most use the new one.
fn gap_between_rates(old_interval: F64, new_interval: F64, stamped: F64?) -> F64 {
  if stamped is some(gap)
      and gap > 0.0
      and (gap - old_interval).abs() < (gap - new_interval).abs() {
    old_interval
  } else {
    new_interval
  }
}

fn all_stamps(stamps: [F64?]) -> List<F64> {
  var ticks = List<F64>()
  for at, stamp in stamps {
    ticks.push(stamp else fail Damaged {
      line: at + 1,
      problem: "the timestamp is missing, and the description has no sample rate",
    })
  }

  ticks
}

fn sample_times(start: Instant, offsets: [F64]) -> List<Instant> {
  var times = List<Instant>()
  for at, offset in offsets {
    line = at + 1
    time = instant_after(start, offset)
      else fail Damaged { line, problem: "the time is out of range" }
    if times.last() is some(last) and time <= last {
      fail Damaged { line, problem: "this sample isn't later than the one before it" }
    }

    times.push(time)
  }

  times
}

fn instant_after(start: Instant, micros: F64) -> Instant? {
  Instant.of(try Int(start).checked_add(try micros.round().to_int()))
}

// Compares one channel with itself a cycle earlier. A steady load repeats every cycle, whatever its
// harmonics, so what's left of the difference is the disturbance.
import math { tau }
import ./clock { Instant }
import ./description { Unit }
import ./phasor { Fit, Phasor }
import ./recording { Analog }

pub const clear_over_noise = 10.0  // A real change is over this many times the noise.

pub const idle_counts = 7.0  // This many or fewer are taken for noise.

// Noise alone stays within this many times its settled difference, or about nine standard
// deviations.
pub const noise_peak_over_settled = 20.0

// A reading, and what the channel read a cycle before it.
pub data Pair { now: F64, before: F64 }

pub fn Pair.difference(self) -> F64 { (@now - @before).abs() }

pub type Waveform {
  pub readonly unit: Unit,
  pub readonly times: [Instant],  // without the skew
  pub readonly values: [F64?],
  pub readonly cycle: F64,  // in microseconds
  pub readonly skew: Int,
  pub readonly resolution: F64,
  pub readonly pairs: List<Pair?>,
}

pub fn Waveform.new(analog: Analog, times: [Instant], cycle: F64) -> Waveform {
  var pairs = List<Pair?>(), earlier = 0
  for i in 0..analog.values.size {
    while F64(times[i] - times[min(earlier + 1, i)]) >= cycle { earlier += 1 }
    has_cycle_before = F64(times[i] - times[earlier]) >= cycle
    pairs.push(
      if has_cycle_before { pair_at(analog.values, times, i, earlier, cycle) } else { none }
    )
  }

  Waveform {
    unit: analog.unit,
    times,
    values: analog.values,
    cycle,
    skew: analog.skew,
    resolution: analog.resolution,
    pairs,
  }
}

// The time a cycle before sample `i` is between samples `earlier` and `earlier + 1`. This draws a
// sine wave through them, since a straight line's error at a slow rate could pass for a fault.
fn pair_at(values: [F64?], times: [Instant], i: Int, earlier: Int, cycle: F64) -> Pair? {
  gap = tau * F64(times[earlier + 1] - times[earlier]) / cycle
  if gap > tau / 3.0 { return none }
  into = tau * (F64(times[i] - times[earlier]) - cycle) / cycle
  before = (try values[earlier] * (gap - into).sin() + try values[earlier + 1] * into.sin())
  Pair { now: try values[i], before: before / gap.sin() }
}

// How far sample `i` is from what the channel read a cycle before.
pub fn Waveform.difference(self, i: Int) -> F64? {
  pair = try (try @pairs.get(i))
  pair.difference()
}

pub fn Waveform.cycles_between(self, from: Int, to: Int) -> F64 {
  F64(@times[to] - @times[from]) / @cycle
}

pub fn Waveform.first_reading(self) -> Int? {
  @time_of(try @values.find_where(value => value is not none))
}

pub fn Waveform.settled_noise(self) -> F64 { max(@resolution, @settled_difference()) }

// The difference that a quarter of the recording stays under, which a disturbance hardly raises.
pub fn Waveform.settled_difference(self) -> F64 {
  var differences = @pairs.filter_map(pair => pair.map(each => each.difference()))
  differences.sort_by(each => each)
  differences.get(differences.size / 4) else 0.0
}

// Returns the pairs from one number of cycles after `at` until another.
pub fn Waveform.pairs_after(self, at: Int, from: F64, until: F64) -> List<Pair> {
  first = @times.partition_point(time => F64(time - at) < from * @cycle)
  end = @times.partition_point(time => F64(time - at) < until * @cycle)
  @pairs[first..end].filter_map(pair => pair)
}

// Returns the sine wave that fits the half cycle from a number of cycles after `at`. If that has
// too few readings, it takes in as many as it needs from the next half cycle.
pub fn Waveform.phasor_after(self, at: Int, from: F64) -> Phasor? {
  start = at - 2  // Times are rounded, which mustn't decide where a reading on the edge belongs.
  end = @reading_after(start, from + 0.5)
  var fit = Fit()
  for i in @reading_after(start, from)..@reading_after(start, from + 1.0) {
    if i >= end and fit.phasor() is not none { break }
    if @values[i] is some(value) { fit.add(tau * F64(@time_of(i) - at) / @cycle, value) }
  }

  fit.phasor()
}

// Returns the size of the largest reading from one number of cycles after `at` until another.
pub fn Waveform.peak_after(self, at: Int, from: F64, until: F64) -> F64 {
  readings = @values[@reading_after(at, from)..@reading_after(at, until)]
  readings.filter_map(value => value?.abs()).max() else 0.0
}

// Lengthens a number of cycles after `at` just enough to take in the next reading, unless there's
// a gap in the samples.
pub fn Waveform.past_next_reading(self, at: Int, cycles: F64) -> F64 {
  next = @times.get(@reading_after(at, cycles)) else return cycles
  min(F64(next + @skew + 1 - at) / @cycle, cycles + 1.0 / 3.0)
}

// When sample `i` was read, which is later than the sample's time by the channel's skew.
pub fn Waveform.time_of(self, i: Int) -> Int { @times[i] + @skew }

// Returns the first sample that was read at least a number of cycles after `at`.
pub fn Waveform.reading_after(self, at: Int, cycles: F64) -> Int {
  @times.partition_point(time => F64(time + @skew - at) < cycles * @cycle)
}

// Returns the largest `peak_after` of the waves in one unit.
pub fn largest_peak(waves: [Waveform], unit: Unit, at: Int, from: F64, until: F64) -> F64 {
  peaks = waves.map(wave => if wave.unit == unit { wave.peak_after(at, from, until) } else { 0.0 })
  peaks.max() else 0.0
}

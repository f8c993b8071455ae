// Compares one channel with itself a cycle earlier. A steady load repeats every cycle, whatever its
// harmonics, so what's left of the difference is the disturbance.
import math { tau }
import ./clock { Instant }
import ./description { Unit }
import ./finding { Onset }
import ./phasor { Fit, Phasor }
import ./recording { Analog }

// A change is clear if it's this share of the steady peak, and also this many times the noise.
const clear_share = 0.1
pub const clear_over_noise = 10.0

pub const idle_counts = 7.0  // This many or fewer are taken for noise.

// Noise alone stays within this many times its settled difference, or about nine standard
// deviations.
pub const noise_peak_over_settled = 20.0

// A reading or a wave's size, and what it was in an earlier cycle.
pub data Pair { now: F64, before: F64 }

pub fn Pair.difference(self) -> F64 { (@now - @before).abs() }

pub type Waveform {
  pub readonly unit: Unit,
  pub readonly times: [Instant],  // without the skew
  pub readonly values: [F64?],
  pub readonly cycle: F64,  // in microseconds
  skew: Int,
  pub readonly resolution: F64,
  steady_peak: F64,
  pub readonly pairs: List<Pair?>,
}

pub fn Waveform.new(analog: Analog, times: [Instant], cycle: F64) -> Waveform {
  var pairs = List<Pair?>(), earlier = 0
  for i in 0..analog.values.size {
    while F64(times[i] - times[min(earlier + 1, i)]) >= cycle { earlier += 1 }
    has_cycle_before = F64(times[i] - times[earlier]) >= cycle
    pairs.push(
      if has_cycle_before { pair_at(analog.values, times, i, earlier, cycle) } else { none }
    )
  }

  Waveform {
    unit: analog.unit,
    times,
    values: analog.values,
    cycle,
    skew: analog.skew,
    resolution: analog.resolution,
    steady_peak: first_peak(analog.values, times, cycle),
    pairs,
  }
}

// The largest reading of the first cycle. If much of that was missed, this reads on until it has
// seen two thirds of a cycle, which is enough to come near a peak.
fn first_peak(values: [F64?], times: [Instant], cycle: F64) -> F64 {
  var peak = 0.0, seen = 0
  for i, value in values {
    if F64(times[i] - times[0]) >= cycle and F64(seen) >= cycle * 2.0 / 3.0 { break }
    reading = value else continue
    peak = max(peak, reading.abs())
    if times.get(i + 1) is some(next) { seen += next - times[i] }
  }

  peak
}

// The time a cycle before sample `i` is between samples `earlier` and `earlier + 1`. This draws a
// sine wave through them, since a straight line's error at a slow rate could pass for a fault.
fn pair_at(values: [F64?], times: [Instant], i: Int, earlier: Int, cycle: F64) -> Pair? {
  gap = tau * F64(times[earlier + 1] - times[earlier]) / cycle
  if gap > tau / 3.0 { return none }
  into = tau * (F64(times[i] - times[earlier]) - cycle) / cycle
  before = (try values[earlier] * (gap - into).sin() + try values[earlier + 1] * into.sin())
  Pair { now: try values[i], before: before / gap.sin() }
}

// How far sample `i` is from what the channel read a cycle before.
pub fn Waveform.difference(self, i: Int) -> F64? {
  pair = try (try @pairs.get(i))
  pair.difference()
}

// The median change around sample `i`, which a stray reading can't raise.
fn Waveform.typical_change(self, i: Int) -> F64? {
  var around = [0.0; 5]
  for k in 0..5 { around[k] = @difference(i + k - 2) else try @difference(i) }
  around.sort_by(change => change)
  around[2]
}

pub fn Waveform.cycles_between(self, from: Int, to: Int) -> F64 {
  F64(@times[to] - @times[from]) / @cycle
}

// Finds where the first clear and lasting change began. Each sample is judged against the noise up
// to a quarter of a cycle before it, once half a cycle of that has been seen.
//
// An `earlier` disturbance may have nudged this channel, as a starting motor dips the voltage. So
// the noise is only measured before that, or a dip of 5% would hide a sag of 50%. But a change has
// to be three times the nudge in its first half cycle, so as not to be just more of the same.
//
// At a slow rate, a fault's small first sample can be taken for noise, and hide the rest. A `keen`
// search stops measuring the noise a sample sooner, so it needs a longer steady lead.
//
// If a false start has been `passed` over, the search resumes a quarter of a cycle after it.
pub fn Waveform.onset(
  self,
  earlier: Onset? = none,
  keen: Bool = false,
  passed: Onset? = none,
) -> Onset? {
  first = try @pairs.find_where(pair => pair is not none)
  by_time = keen or earlier is not none
  slight = clear_share * @steady_peak
  var noise = @resolution, nudge = 0.0, measured = first
  for i in first..@pairs.size {
    while measured < i and @cycles_between(measured, if keen { i - 1 } else { i }) >= 0.25 {
      time = @times[measured] + @skew
      if earlier is some(known) and time >= known.earliest {
        if F64(time - known.latest) < 0.5 * @cycle
            and @difference(measured) is some(change)
            and change <= slight {
          nudge = max(nudge, change)
        }
      } else if @typical_change(measured) is some(change) {
        noise = max(noise, change)
      }

      measured += 1
    }

    clear = max(slight, max(clear_over_noise * noise, 3.0 * nudge))
    quiet = max(clear / 8.0, max(3.0 * noise, 2.0 * nudge))
    if @cycles_between(first, measured) >= 0.5
        and @difference(i) is some(change)
        and change > clear
        and not (passed is some(start) and F64(@times[i] + @skew - start.latest) < 0.25 * @cycle)
        and not @is_stray(i, quiet, by_time)
        and not @is_echo(i, quiet, clear)
        and @lasts(i, clear / 2.0, by_time) {
      if @is_only_noise(i) { return none }
      return @trace_back(i, quiet, change / (quiet + noise))
    }
  }

  none
}

// A slow relay's first few readings of an idle channel may repeat by chance, so that the rest seem
// to be a change at sample `i`. But such a channel begins with no steady wave, never grows much,
// and never settles.
fn Waveform.is_only_noise(self, i: Int) -> Bool {
  start = @first_reading() else return false
  (first, second) = (@phasor_after(start, 0.0), @phasor_after(start, 0.5))
  if first is some(a) and second is some(b) and a.distance(b) < 0.2 * a.peak() { return false }

  peak = @peak_after(start, 0.0, F64.infinity())
  peak < 10.0 * @peak_after(@times[i] + @skew, -F64.infinity(), 0.0)
    and peak < noise_peak_over_settled * @settled_noise()
}

pub fn Waveform.first_reading(self) -> Int? {
  @times[try @values.find_where(value => value is not none)] + @skew
}

fn Waveform.is_quiet(self, i: Int, level: F64) -> Bool {
  @difference(i) is some(change) and change <= level
}

// Whether the channel is quiet again straight after sample `i`. At a slow rate the next sample may
// fall just where the change passes through zero, so it takes two to tell. With `by_time`, those
// two are kept apart even if the rate rises.
fn Waveform.is_stray(self, i: Int, quiet: F64, by_time: Bool) -> Bool {
  if not @is_quiet(i + 1, quiet) { return false }
  if @cycles_between(i, i + 1) < 0.2 { return true }
  var next = i + 2
  while by_time and next < @times.size and @cycles_between(i + 1, next) < 0.15 { next += 1 }
  @is_quiet(next, quiet)
}

// Whether the change at sample `i` is only `clear` because it was compared with a stray reading.
fn Waveform.is_echo(self, i: Int, quiet: F64, clear: F64) -> Bool {
  pair = @pairs[i] else return false
  after = @reading_after(@times[i] + @skew, -1.0)
  after > 0 and [after - 1, after].any(source => {
    stray = @pairs[source] else return false
    if not (@is_quiet(source - 1, quiet) and @is_stray(source, quiet, by_time: true)) {
      return false
    }

    // This is the share that `pair_at` took of it.
    gap = tau * @cycles_between(after - 1, after)
    share = (gap - tau * (@cycles_between(source, i) - 1.0).abs()).sin() / gap.sin()
    echo = share * (stray.now - stray.before)
    echo.abs() > quiet and (pair.now - pair.before + echo).abs() <= clear
  })
}

// Whether the change is above `level` for a third of the cycle that begins at sample `from`. That
// is a third of its samples. With `by_time`, a third of its time will do, as the rate may change.
fn Waveform.lasts(self, from: Int, level: F64, by_time: Bool) -> Bool {
  var above = 0, cycles_above = 0.0, i = from
  while i < @times.size and @cycles_between(from, i) < 1.0 {
    if @difference(i) is some(change) and change > level {
      above += 1
      cycles_above += @cycles_between(i - 1, i)
    }

    i += 1
  }

  above >= 2 and (3 * above >= i - from or (by_time and 3.0 * cycles_above >= 1.0))
}

// Works out how much earlier than sample `clear` the disturbance may have begun. `growth` is the
// change at that sample, as a multiple of the most that a quiet sample could hide.
fn Waveform.trace_back(self, clear: Int, quiet: F64, growth: F64) -> Onset? {
  var stirred = clear
  for i in reverse 0..clear {
    if not @is_quiet(i, quiet) {
      stirred = i
    } else if stirred - i >= 2 and @cycles_between(i, clear) > 0.25 {
      break
    }
  }

  // The hardest fault to see comes just before a voltage zero. Its current is a parabola, which
  // dips as far as a quiet sample allows and then swings back through zero. The growth since the
  // last quiet sample says how wide that parabola can be.
  last_quiet = try @times.get(stirred - 1)
  half_width = F64(@times[clear] - last_quiet) / ((growth + 1.0).sqrt() - 2.0.sqrt())
  hidden = try (half_width * (1.0 + 2.0.sqrt()) / 2.0).ceil().to_int(0, 1 << 60)

  // Half of the hidden time is the swing. Only a sample before that can show that all was quiet.
  before_swing = try @times.get(@times.partition_point(at => at < last_quiet - hidden) - 1)
  Onset {
    earliest: before_swing - hidden + @skew,
    likeliest: (last_quiet + @times[stirred]) / 2 + @skew,
    latest: @times[clear] + @skew,
  }
}

pub fn Waveform.settled_noise(self) -> F64 { max(@resolution, @settled_difference()) }

// The difference that a quarter of the recording stays under, which a disturbance hardly raises.
pub fn Waveform.settled_difference(self) -> F64 {
  var changes = @pairs.filter_map(pair => pair.map(each => each.difference()))
  changes.sort_by(change => change)
  changes.get(changes.size / 4) else 0.0
}

// Returns the pairs from one number of cycles after `at` until another.
pub fn Waveform.pairs_after(self, at: Int, from: F64, until: F64) -> List<Pair> {
  first = @times.partition_point(time => F64(time - at) < from * @cycle)
  end = @times.partition_point(time => F64(time - at) < until * @cycle)
  @pairs[first..end].filter_map(pair => pair)
}

// Returns the sine wave that fits the half cycle from a number of cycles after `at`. If that has
// too few readings, it takes in as many as it needs from the next half cycle.
pub fn Waveform.phasor_after(self, at: Int, from: F64) -> Phasor? {
  start = at - 2  // Times are rounded, which mustn't decide where a reading on the edge belongs.
  end = @reading_after(start, from + 0.5)
  var fit = Fit()
  for i in @reading_after(start, from)..@reading_after(start, from + 1.0) {
    if i >= end and fit.phasor() is not none { break }
    if @values[i] is some(value) { fit.add(tau * F64(@times[i] + @skew - at) / @cycle, value) }
  }

  fit.phasor()
}

// Returns the size of the largest reading from one number of cycles after `at` until another.
pub fn Waveform.peak_after(self, at: Int, from: F64, until: F64) -> F64 {
  readings = @values[@reading_after(at, from)..@reading_after(at, until)]
  readings.filter_map(value => value?.abs()).max() else 0.0
}

// Lengthens a number of cycles after `at` just enough to take in the next reading, unless there's
// a gap in the samples.
pub fn Waveform.past_next_reading(self, at: Int, cycles: F64) -> F64 {
  next = @times.get(@reading_after(at, cycles)) else return cycles
  min(F64(next + @skew + 1 - at) / @cycle, cycles + 1.0 / 3.0)
}

// When sample `i` was read, which is later than the sample's time by the channel's skew.
pub fn Waveform.time_of(self, i: Int) -> Int { @times[i] + @skew }

// Returns the first sample that was read at least a number of cycles after `at`.
pub fn Waveform.reading_after(self, at: Int, cycles: F64) -> Int {
  @times.partition_point(time => F64(time + @skew - at) < cycles * @cycle)
}

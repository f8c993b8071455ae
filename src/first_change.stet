// Finds where one channel's first clear and lasting change began.
import math { tau }
import ./finding { Onset }
import ./waveform { Waveform, clear_over_noise }

// A change is clear if it's this share of the steady peak, and also well over the noise.
const clear_share = 0.1

const quiet_span = 0.15  // No change is near zero at both ends of this many cycles.

// How closely to look. At a slow rate, a fault's small first sample can be taken for noise and hide
// the rest, so the keen look leaves the last `unmeasured` samples out of the noise. That takes a
// longer steady lead. And where the rate rises, the many new samples can outvote the few slow ones,
// unless a look `allows_for_rate`.
pub table Look | unmeasured: Int | allows_for_rate: Bool {
  plain        | 0               | false
  keen         | 1               | true
  for_sequel   | 0               | true
}

// Returns the first change that's clear at sample `from` or later.
pub fn find(wave: Waveform, look: Look, from: Int = 0) -> Onset? {
  look.scan(wave, try background_of(wave), from)
}

// Returns the first change that's more than an `earlier` disturbance, in any channel, accounts for.
pub fn find_sequel(wave: Waveform, earlier: Onset) -> Onset? {
  Look.for_sequel.scan(wave, Background { ..try background_of(wave), earlier }, 0)
}

// Each sample is judged against the background up to a quarter of a cycle before it, once half a
// cycle of that has been seen.
fn Look.scan(self, wave: Waveform, initial: Background, from: Int) -> Onset? {
  var background = initial
  for i in max(background.start, from)..wave.pairs.size {
    while background.end < i and wave.cycles_between(background.end, i - @unmeasured) >= 0.25 {
      background.measure_next(wave)
    }

    (clear, quiet) = background.levels()
    if wave.cycles_between(background.start, background.end) >= 0.5
        and wave.difference(i) is some(difference)
        and difference > clear
        and not is_stray(wave, i, quiet, @least_quiet_span())
        and not is_echo(wave, i, quiet, clear)
        and @is_lasting(persistence(wave, i, clear / 2.0)) {
      if is_only_noise(wave, i) { return none }
      return trace_back(wave, i, quiet, difference / (quiet + background.noise))
    }
  }

  none
}

fn Look.least_quiet_span(self) -> F64 {
  if @allows_for_rate { quiet_span } else { 0.0 }
}

// A change has to show for a third of a cycle.
fn Look.is_lasting(self, seen: Persistence) -> Bool {
  seen.samples >= 2
    and (3 * seen.samples >= seen.out_of or (@allows_for_rate and 3.0 * seen.cycles >= 1.0))
}

// How much a channel differed from cycle to cycle, from sample `start` until `end`.
//
// An `earlier` disturbance may have nudged it, as a starting motor dips the voltage. So the noise
// is only measured before that, or a dip of 5% would hide a sag of 50%. The `nudge` is the largest
// difference in that disturbance's first half cycle, of those that are no more than `slight`.
data Background {
  start: Int,
  end: Int,
  slight: F64,
  noise: F64,
  earlier: Onset? = none,
  nudge: F64 = 0.0,
}

fn background_of(wave: Waveform) -> Background? {
  start = try wave.pairs.find_where(pair => pair is not none)
  Background { start, end: start, slight: clear_share * steady_peak(wave), noise: wave.resolution }
}

fn Background.measure_next(edit self, wave: Waveform) {
  time = wave.time_of(@end)
  if @earlier is some(known) and time >= known.earliest {
    if F64(time - known.latest) < 0.5 * wave.cycle
        and wave.difference(@end) is some(difference)
        and difference <= @slight {
      @nudge = max(@nudge, difference)
    }
  } else if typical_difference(wave, @end) is some(difference) {
    @noise = max(@noise, difference)
  }

  @end += 1
}

// Returns the difference above which a sample is a clear change, and that up to which it's quiet. A
// change has to be three times the nudge, so as not to be just more of the same.
fn Background.levels(self) -> (F64, F64) {
  clear = max(@slight, max(clear_over_noise * @noise, 3.0 * @nudge))
  quiet = max(clear / 8.0, max(3.0 * @noise, 2.0 * @nudge))
  (clear, quiet)
}

// The largest reading of the first cycle. If much of that was missed, this reads on until it has
// seen two thirds of a cycle, which is enough to come near a peak.
fn steady_peak(wave: Waveform) -> F64 {
  (times, cycle) = (wave.times, wave.cycle)
  var peak = 0.0, seen = 0
  for i, value in wave.values {
    if F64(times[i] - times[0]) >= cycle and F64(seen) >= cycle * 2.0 / 3.0 { break }
    reading = value else continue
    peak = max(peak, reading.abs())
    if times.get(i + 1) is some(next) { seen += next - times[i] }
  }

  peak
}

// The median difference around sample `i`, which a stray reading can't raise.
fn typical_difference(wave: Waveform, i: Int) -> F64? {
  var around = [0.0; 5]
  for k in 0..5 {
    around[k] = wave.difference(i + k - 2) else try wave.difference(i)
  }

  around.sort_by(difference => difference)
  around[2]
}

fn is_quiet(wave: Waveform, i: Int, level: F64) -> Bool {
  wave.difference(i) is some(difference) and difference <= level
}

// Whether the channel is quiet again straight after sample `i`. At a slow rate the next sample may
// fall just where the change passes through zero, so it takes two to tell, `span` cycles apart.
fn is_stray(wave: Waveform, i: Int, quiet: F64, span: F64) -> Bool {
  if not is_quiet(wave, i + 1, quiet) { return false }
  is_fast = wave.cycles_between(i, i + 1) < 0.2
  if is_fast { return true }
  var next = i + 2
  while next < wave.times.size and wave.cycles_between(i + 1, next) < span { next += 1 }
  is_quiet(wave, next, quiet)
}

// Whether the change at sample `i` is only `clear` because it was compared with a stray reading.
fn is_echo(wave: Waveform, i: Int, quiet: F64, clear: F64) -> Bool {
  pair = wave.pairs[i] else return false
  after = wave.reading_after(wave.time_of(i), -1.0)
  after > 0 and [after - 1, after].any(source => {
    stray = wave.pairs[source] else return false
    if not (is_quiet(wave, source - 1, quiet) and is_stray(wave, source, quiet, quiet_span)) {
      return false
    }

    // This is the share that `waveform.pair_at` took of it.
    gap = tau * wave.cycles_between(after - 1, after)
    share = (gap - tau * (wave.cycles_between(source, i) - 1.0).abs()).sin() / gap.sin()
    echo = share * (stray.now - stray.before)
    echo.abs() > quiet and (pair.now - pair.before + echo).abs() <= clear
  })
}

// How much of one cycle shows a change: as `samples` `out_of` all of them, and as a time.
data Persistence { samples: Int, out_of: Int, cycles: F64 }

// Measures how long the difference is above `level`, in the cycle that begins at sample `from`.
fn persistence(wave: Waveform, from: Int, level: F64) -> Persistence {
  var samples = 0, cycles = 0.0, i = from
  while i < wave.times.size and wave.cycles_between(from, i) < 1.0 {
    if wave.difference(i) is some(difference) and difference > level {
      samples += 1
      cycles += wave.cycles_between(i - 1, i)
    }

    i += 1
  }

  Persistence { samples, out_of: i - from, cycles }
}

// A slow relay's first few readings of an idle channel may repeat by chance, so that the rest seem
// to be a change at sample `i`. But such a channel begins with no steady wave, never grows much,
// and never settles.
fn is_only_noise(wave: Waveform, i: Int) -> Bool {
  start = wave.first_reading() else return false
  (first, second) = (wave.phasor_after(start, 0.0), wave.phasor_after(start, 0.5))
  begins_steady = first is some(a) and second is some(b) and a.distance(b) < 0.2 * a.peak()
  if begins_steady { return false }

  peak = wave.peak_after(start, 0.0, F64.infinity())
  peak < clear_over_noise * wave.peak_after(wave.time_of(i), -F64.infinity(), 0.0)
    and peak < waveform.noise_peak_over_settled * wave.settled_noise()
}

// Works out how much earlier than sample `clear` the disturbance may have begun. `growth` is the
// change at that sample, as a multiple of the most that a quiet sample could hide.
fn trace_back(wave: Waveform, clear: Int, quiet: F64, growth: F64) -> Onset? {
  var stirred = clear
  for i in reverse 0..clear {
    if not is_quiet(wave, i, quiet) {
      stirred = i
    } else if stirred - i >= 2 and wave.cycles_between(i, clear) > 0.25 {
      break
    }
  }

  // The hardest fault to see comes just before a voltage zero. Its current is a parabola, which
  // dips as far as a quiet sample allows and then swings back through zero. The growth since the
  // last quiet sample says how wide that parabola can be.
  times = wave.times
  last_quiet = try times.get(stirred - 1)
  half_width = F64(times[clear] - last_quiet) / ((growth + 1.0).sqrt() - 2.0.sqrt())
  hidden = try (half_width * (1.0 + 2.0.sqrt()) / 2.0).ceil().to_int(0, 1 << 60)

  // Half of the hidden time is the swing. Only a sample before that can show that all was quiet.
  before_swing = try times.get(times.partition_point(at => at < last_quiet - hidden) - 1)
  Onset {
    earliest: before_swing - hidden + wave.skew,
    likeliest: (last_quiet + times[stirred]) / 2 + wave.skew,
    latest: wave.time_of(clear),
  }
}

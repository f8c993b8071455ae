// A change of sample rate can pass for a disturbance, since harmonics are then sampled at new
// angles.
import ./change { Change, all_changes, change_in }
import ./finding { Onset }
import ./recording { Recording }
import ./voltage_sets
import ./waveform { Waveform }

const slow_per_cycle = 12.0  // With fewer samples than this, a relay can't see its harmonics.
const harmonic_share = 0.05  // They can shift a voltage by this share of the largest.

// A slow relay's harmonics first show as it speeds up, and can't be told from a fault just then.
pub fn spans_speed_up(recording: Recording, onset: Onset) -> Bool {
  any i, time in recording.times {
    onset.earliest <= time < onset.latest and is_last_slow_sample(recording, i)
  }
}

// Whether a change at `at` is within a cycle after a change of rate, and no wave really changed.
pub fn is_false_start(recording: Recording, waves: [Waveform], at: Int, cycle: F64) -> Bool {
  follows_new_rate(recording, at, cycle) and is_steady(waves, at)
}

// Whether the rate rises after sample `i`, from under 12 samples a cycle. It takes two gaps on each
// side, since one alone may be a pause, or a coarse timestamp's step.
fn is_last_slow_sample(recording: Recording, i: Int) -> Bool {
  hertz = recording.line_hertz else return false
  [a, b, c, d, e] = recording.times.slice(i - 2, i + 3) else return false
  (slow, fast) = (min(b - a, c - b), max(d - c, e - d))

  // Times are rounded to the microsecond, and timestamps may wander by more than that.
  is_even = max(b - a, c - b) - slow <= 1 and fast - min(d - c, e - d) <= 1
  slow - fast > (if is_even { 1 } else { slow / 10 })
    and F64(slow - 1) >= 1e6 / (slow_per_cycle * hertz)
}

fn follows_new_rate(recording: Recording, at: Int, cycle: F64) -> Bool {
  times = recording.times
  start = times.partition_point(time => F64(at - time) >= cycle)
  var gaps = List<Int>()
  for i in max(start, 1)..times.partition_point(time => time <= at) {
    gaps.push(times[i] - times[i - 1])
  }

  gaps.any(gap => (gap - gaps[0]).abs() > 1)  // Times are rounded to the microsecond.
}

// Whether every wave stays as it was, apart from a neutral's that stays small. A faulted phase may
// be mostly harmonics, so each voltage is also measured against the largest. Three phases are
// judged by themselves too, since they may be a transformer's low side.
fn is_steady(waves: [Waveform], at: Int) -> Bool {
  all_changes(waves, :amperes, at, :first).all(each => each.is_slight())
    and are_steady(all_changes(waves, :volts, at, :first))
    and voltage_sets.group(waves, at).sets.all(set => {
      set.size < 3 or are_steady(set.filter_map(i => change_in(waves[i], at, :first)))
    })
}

fn are_steady(voltages: [Change]) -> Bool {
  (now, before) = (voltages.map(each => each.now), voltages.map(each => each.before))
  largest = before.map(each => each.peak()).max() else 0.0
  voltages.all(each => {
    each.is_slight()
      or each.now.distance(each.before) < harmonic_share * largest
      or (each.now.is_neutral(now) and each.before.is_neutral(before))
  })
}

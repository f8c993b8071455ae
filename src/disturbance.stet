// Decides whether a recording shows a fault begin, clearly enough to set a clock by. A wrong answer
// would shift every event in the recording, so any doubt leaves it unaligned.
import ./change { Change, all_changes, change_in, sizes_of_readings }
import ./description { Unit }
import ./direct
import ./ends
import ./finding { Finding, Onset }
import ./first_change { Look }
import ./frequency
import ./recording { Recording }
import ./stages
import ./voltage_sets
import ./waveform { Pair, Waveform, largest_peak }

pub fn find(recording: Recording) -> Finding {
  finding = find_in_readings(recording)
  :found(onset) = finding else return finding

  // A slow relay's harmonics first show as it speeds up, and can't be told from a fault just then.
  spans_speed_up = any i, time in recording.times {
    onset.earliest <= time < onset.latest and is_last_slow_sample(recording, i)
  }

  if spans_speed_up { :unclear(:blurred) } else { finding }
}

// Whether the rate rises after sample `i`, from under 12 samples a cycle. It takes two gaps on each
// side, since one alone may be a pause, or a coarse timestamp's step.
fn is_last_slow_sample(recording: Recording, i: Int) -> Bool {
  hertz = recording.line_hertz else return false
  [a, b, c, d, e] = recording.times.slice(i - 2, i + 3) else return false
  (slow, fast) = (min(b - a, c - b), max(d - c, e - d))

  // Times are rounded to the microsecond, and timestamps may wander by more than that.
  is_even = max(b - a, c - b) - slow <= 1 and fast - min(d - c, e - d) <= 1
  slow - fast > (if is_even { 1 } else { slow / 10 }) and F64(slow - 1) >= 1e6 / (12.0 * hertz)
}

// What the readings show, if they can be trusted across a change of rate.
pub fn find_in_readings(recording: Recording) -> Finding {
  hertz = recording.line_hertz else return :unclear(:no_frequency)
  cycle = 1e6 / hertz
  waves = waves_of(recording, cycle)
  finding = first_stage(recording, waves, cycle)

  // A supply that's off its frequency differs from one cycle to the next, which hides a small
  // change. So look again by its own cycle.
  own_cycle = frequency.own_cycle(waves, cycle) else return finding
  tuned_waves = waves_of(recording, own_cycle)
  tuned = first_stage(recording, tuned_waves, own_cycle)
  :found(onset) = finding else return tuned

  // What was found stands if that's the same beginning. Seen a little sooner, a fault that grows
  // can pass for two.
  beginning: Onset? = match tuned {
    :found(own) => own
    :unclear(:two_faults) => soonest(search(recording, tuned_waves, own_cycle, Look.keen))
    :unclear(_) => none
  }

  is_same = beginning is some(own)
    and onset.earliest <= own.likeliest <= onset.latest
    and not onset.follows(own, cycle)
  if is_same { finding } else { tuned }
}

fn waves_of(recording: Recording, cycle: F64) -> List<Waveform> {
  var waves = List<Waveform>()
  for analog in recording.analogs {
    if analog.unit is :volts | :amperes { waves.push(Waveform(analog, recording.times, cycle)) }
  }

  // Beside the supply's AC, a DC channel is a trip coil's or a battery's. Alone, it may be RMS.
  if waves.any(wave => direct.is_ac(wave)) { waves.retain(wave => direct.is_ac(wave)) }
  waves
}

fn first_stage(recording: Recording, waves: [Waveform], cycle: F64) -> Finding {
  finding = first_beginning(recording, waves, cycle)
  :found(onset) = finding else return finding

  // What was found is only a later stage, if something began too near the start to be placed, or
  // was taken for noise.
  if stages.has_earlier(waves, onset) { :unclear(:blurred) } else { finding }
}

fn first_beginning(recording: Recording, waves: [Waveform], cycle: F64) -> Finding {
  onsets = search(recording, waves, cycle, Look.plain)
  finding = judge(recording, waves, onsets, cycle)
  if finding is not (:found(_) | :unclear(:no_change | :not_a_fault)) { return finding }

  // A keener search may find a beginning that was missed. It never moves one that wasn't.
  retried = search(recording, waves, cycle, Look.keen)
  missed = soonest(retried) else return finding
  if soonest(onsets) is some(first) and first.latest < missed.latest { return finding }
  second_look = judge(recording, waves, retried, cycle)

  // A beginning that was found stands, unless it now turns out to be the second of two, or its
  // margin starts after a change that's clear.
  :found(onset) = finding else return second_look
  is_second = onset.follows(missed, cycle) and second_look is :unclear(:two_faults | :later_sag)
  is_late = missed.latest < onset.earliest and second_look is :found(_)
  if is_second or is_late { second_look } else { finding }
}

// Finds each channel's first change. For a cycle after the rate changes, a harmonic is sampled at
// new angles and can pass for one, so that counts only if some wave really changed.
fn search(recording: Recording, waves: [Waveform], cycle: F64, look: Look) -> List<Onset?> {
  var passed: Onset? = none
  loop {
    onsets = waves.map(wave => {
      from = if passed is some(start) { wave.reading_after(start.latest, 0.25) } else { 0 }
      first_change.find(wave, look, from)
    })

    first = soonest(onsets) else return onsets
    if not (follows_new_rate(recording, first.latest, cycle) and is_steady(waves, first.latest)) {
      return onsets
    }

    passed = first
  }
}

fn follows_new_rate(recording: Recording, at: Int, cycle: F64) -> Bool {
  times = recording.times
  start = times.partition_point(time => F64(at - time) >= cycle)
  var gaps = List<Int>()
  for i in max(start, 1)..times.partition_point(time => time <= at) {
    gaps.push(times[i] - times[i - 1])
  }

  gaps.any(gap => (gap - gaps[0]).abs() > 1)  // Times are rounded to the microsecond.
}

// Whether every wave stays as it was, apart from a neutral's that stays small. A faulted phase may
// be mostly harmonics, so each voltage is also measured against the largest. Three phases are
// judged by themselves too, since they may be a transformer's low side.
fn is_steady(waves: [Waveform], at: Int) -> Bool {
  all_changes(waves, :amperes, at, :first).all(each => each.is_slight())
    and are_steady(all_changes(waves, :volts, at, :first))
    and voltage_sets.group(waves, at).sets.all(set => {
      set.size < 3 or are_steady(set.filter_map(i => change_in(waves[i], at, :first)))
    })
}

fn are_steady(voltages: [Change]) -> Bool {
  (now, before) = (voltages.map(each => each.now), voltages.map(each => each.before))
  largest = before.map(each => each.peak()).max() else 0.0
  voltages.all(each => {
    each.is_slight()
      or each.now.distance(each.before) < 0.05 * largest
      or (each.now.is_neutral(now) and each.before.is_neutral(before))
  })
}

fn judge(recording: Recording, waves: [Waveform], onsets: [Onset?], cycle: F64) -> Finding {
  onset = soonest(onsets) else return :unclear(:no_change)

  if F64(onset.width()) > 2.0 * cycle { return :unclear(:blurred) }
  if F64(recording.end() - onset.latest) < cycle { return :unclear(:cut_short) }
  if not ends.is_beginning(waves, onsets, onset.latest, cycle) { return :unclear(:not_a_fault) }
  if has_larger_sequel(waves, onsets, onset, cycle) { return :unclear(:two_faults) }
  if has_later_sag(waves, onset, cycle) { return :unclear(:later_sag) }
  :found(onset)
}

fn soonest(onsets: [Onset?]) -> Onset? {
  onsets.filter_map(each => each).min_by(each => (each.latest, each.width()))
}

// The first disturbance may be a motor starting or a leak to earth, which other relays didn't see.
fn has_larger_sequel(waves: [Waveform], onsets: [Onset?], first: Onset, cycle: F64) -> Bool {
  at = first.latest

  // A DC offset can hold one fault's current under a third of its peak for 150 degrees, so the
  // first half cycle has to take in a reading beyond that. As that may already be a second fault's,
  // look again with the shortest half cycle. By 130 degrees, one fault shows a sixth of its peak.
  for (began, degrees, ratio) in [(first.likeliest, 150.0, 3.0), (first.earliest, 130.0, 6.0)] {
    half_cycle = F64(began - at) / cycle + 0.5
    var early = 0.0, late = 0.0
    for i, wave in waves {
      if wave.unit is not :amperes { continue }
      end = if onsets[i] is some(own) and own.follows(first, cycle) {
        min(F64(own.likeliest - at) / cycle, 0.5)
      } else {
        max(wave.past_next_reading(at, degrees / 360.0), half_cycle)
      }

      early = max(early, wave.peak_after(at, -1.0, end))
      later = wave.peak_after(at, end, F64.infinity())
      if later > 10.0 * wave.resolution { late = max(late, later) }
    }

    if late > ratio * early { return true }
  }

  false
}

// A fault on another feeder draws no current here, and shows only as a sag.
fn has_later_sag(waves: [Waveform], first: Onset, cycle: F64) -> Bool {
  onsets = waves.map(wave => if wave.unit is :volts {
    first_change.find_sequel(wave, first)
  } else {
    none
  })

  second = soonest(onsets) else return false
  at = second.latest
  if F64(at - first.latest) < 0.5 * cycle and not second.follows(first, cycle) { return false }

  var changed = List<Waveform>()
  for i, wave in waves {
    if onsets[i] is some(own) and not own.follows(second, cycle) { changed.push(wave) }
  }

  is_cut = current_is_cut(waves, first, at) and voltage_dies(changed, at)
  not is_cut and changed.any(wave => sizes_of_readings(wave.pairs_after(at, 0.0, 1.0)).fall())
}

// Whether most of the current stops at `at`, or already had. A voltage that collapses while it goes
// on flowing shows a close fault.
fn current_is_cut(waves: [Waveform], first: Onset, at: Int) -> Bool {
  // By then, all of a breaker's poles have opened.
  left = largest_peak(waves, :amperes, at, 0.75, 1.5)
  left <= largest_peak(waves, :amperes, at, -1.0, 0.0) / 3.0
    or left <= 0.1 * largest_peak(waves, :amperes, first.latest, -1.0, 0.5)
}

// A voltage that's cut off stops, or else keeps falling for good, while motors run down.
fn voltage_dies(waves: [Waveform], at: Int) -> Bool {
  // Half a cycle may hold just one reading, near zero.
  left = largest_peak(waves, :volts, at, 0.5, 1.25)
  left < 0.1 * largest_peak(waves, :volts, at, -1.0, 0.0)
    or (sizes_of_readings(all_pairs(waves, :volts, at, 1.0, 1.75)).fall()
      and largest_peak(waves, :volts, at, 1.75, F64.infinity()) < left)
}

fn all_pairs(waves: [Waveform], unit: Unit, at: Int, from: F64, until: F64) -> List<Pair> {
  waves.flat_map(wave => if wave.unit == unit { wave.pairs_after(at, from, until) } else { [] })
}

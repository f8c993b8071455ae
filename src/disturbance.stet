// Decides whether a recording shows a fault begin, clearly enough to set a clock by. A wrong answer
// would shift every event in the recording, so any doubt leaves it unaligned.
import ./change { Change, Half, all_changes, change_in, sizes, sizes_of_readings }
import ./description { Unit }
import ./direct
import ./finding { Finding, Onset }
import ./first_change { Look }
import ./frequency
import ./recording { Recording }
import ./stages
import ./voltage_sets
import ./waveform { Pair, Waveform }

pub fn find(recording: Recording) -> Finding {
  finding = find_in_readings(recording)
  :found(onset) = finding else return finding

  // A slow relay's harmonics first show as it speeds up, and can't be told from a fault just then.
  spans_speed_up = any i, time in recording.times {
    onset.earliest <= time < onset.latest and is_last_slow_sample(recording, i)
  }

  if spans_speed_up { :unclear(:blurred) } else { finding }
}

// Whether the rate rises after sample `i`, from under 12 samples a cycle. It takes two gaps on each
// side, since one alone may be a pause, or a coarse timestamp's step.
fn is_last_slow_sample(recording: Recording, i: Int) -> Bool {
  hertz = recording.line_hertz else return false
  [a, b, c, d, e] = recording.times.slice(i - 2, i + 3) else return false
  (slow, fast) = (min(b - a, c - b), max(d - c, e - d))

  // Times are rounded to the microsecond, and timestamps may wander by more than that.
  is_even = max(b - a, c - b) - slow <= 1 and fast - min(d - c, e - d) <= 1
  slow - fast > (if is_even { 1 } else { slow / 10 }) and F64(slow - 1) >= 1e6 / (12.0 * hertz)
}

// What the readings show, if they can be trusted across a change of rate.
pub fn find_in_readings(recording: Recording) -> Finding {
  hertz = recording.line_hertz else return :unclear(:no_frequency)
  cycle = 1e6 / hertz
  waves = waves_of(recording, cycle)
  finding = first_stage(recording, waves, cycle)

  // A supply that's off its frequency differs from one cycle to the next, which hides a small
  // change. So look again by its own cycle.
  own_cycle = frequency.own_cycle(waves, cycle) else return finding
  tuned_waves = waves_of(recording, own_cycle)
  tuned = first_stage(recording, tuned_waves, own_cycle)
  :found(onset) = finding else return tuned

  // What was found stands if that's the same beginning. Seen a little sooner, a fault that grows
  // can pass for two.
  beginning: Onset? = match tuned {
    :found(own) => own
    :unclear(:two_faults) => soonest(search(recording, tuned_waves, own_cycle, Look.keen))
    :unclear(_) => none
  }

  is_same = beginning is some(own)
    and onset.earliest <= own.likeliest <= onset.latest
    and not onset.follows(own, cycle)
  if is_same { finding } else { tuned }
}

fn waves_of(recording: Recording, cycle: F64) -> List<Waveform> {
  var waves = List<Waveform>()
  for analog in recording.analogs {
    if analog.unit is :volts | :amperes { waves.push(Waveform(analog, recording.times, cycle)) }
  }

  // Beside the supply's AC, a DC channel is a trip coil's or a battery's. Alone, it may be RMS.
  if waves.any(wave => direct.is_ac(wave)) { waves.retain(wave => direct.is_ac(wave)) }
  waves
}

fn first_stage(recording: Recording, waves: [Waveform], cycle: F64) -> Finding {
  finding = first_beginning(recording, waves, cycle)
  :found(onset) = finding else return finding

  // What was found is only a later stage, if something began too near the start to be placed, or
  // was taken for noise.
  if stages.has_earlier(waves, onset) { :unclear(:blurred) } else { finding }
}

fn first_beginning(recording: Recording, waves: [Waveform], cycle: F64) -> Finding {
  onsets = search(recording, waves, cycle, Look.plain)
  finding = judge(recording, waves, onsets, cycle)
  if finding is not (:found(_) | :unclear(:no_change | :not_a_fault)) { return finding }

  // A keener search may find a beginning that was missed. It never moves one that wasn't.
  retried = search(recording, waves, cycle, Look.keen)
  missed = soonest(retried) else return finding
  if soonest(onsets) is some(first) and first.latest < missed.latest { return finding }
  second_look = judge(recording, waves, retried, cycle)

  // A beginning that was found stands, unless it now turns out to be the second of two, or its
  // margin starts after a change that's clear.
  :found(onset) = finding else return second_look
  is_second = onset.follows(missed, cycle) and second_look is :unclear(:two_faults | :later_sag)
  is_late = missed.latest < onset.earliest and second_look is :found(_)
  if is_second or is_late { second_look } else { finding }
}

// Finds each channel's first change. For a cycle after the rate changes, a harmonic is sampled at
// new angles and can pass for one, so that counts only if some wave really changed.
fn search(recording: Recording, waves: [Waveform], cycle: F64, look: Look) -> List<Onset?> {
  var passed: Onset? = none
  loop {
    onsets = waves.map(wave => {
      from = if passed is some(start) { wave.reading_after(start.latest, 0.25) } else { 0 }
      first_change.find(wave, look, from)
    })

    first = soonest(onsets) else return onsets
    if not (follows_new_rate(recording, first.latest, cycle) and is_steady(waves, first.latest)) {
      return onsets
    }

    passed = first
  }
}

fn follows_new_rate(recording: Recording, at: Int, cycle: F64) -> Bool {
  times = recording.times
  start = times.partition_point(time => F64(at - time) >= cycle)
  var gaps = List<Int>()
  for i in max(start, 1)..times.partition_point(time => time <= at) {
    gaps.push(times[i] - times[i - 1])
  }

  gaps.any(gap => (gap - gaps[0]).abs() > 1)  // Times are rounded to the microsecond.
}

// Whether every wave stays as it was, apart from a neutral's that stays small. A faulted phase may
// be mostly harmonics, so each voltage is also measured against the largest. Three phases are
// judged by themselves too, since they may be a transformer's low side.
fn is_steady(waves: [Waveform], at: Int) -> Bool {
  all_changes(waves, :amperes, at, :first).all(each => each.is_slight())
    and are_steady(all_changes(waves, :volts, at, :first))
    and voltage_sets.group(waves, at).sets.all(set => {
      set.size < 3 or are_steady(set.filter_map(i => change_in(waves[i], at, :first)))
    })
}

fn are_steady(voltages: [Change]) -> Bool {
  (now, before) = (voltages.map(each => each.now), voltages.map(each => each.before))
  largest = before.map(each => each.peak()).max() else 0.0
  voltages.all(each => {
    each.is_slight()
      or each.now.distance(each.before) < 0.05 * largest
      or (each.now.is_neutral(now) and each.before.is_neutral(before))
  })
}

fn judge(recording: Recording, waves: [Waveform], onsets: [Onset?], cycle: F64) -> Finding {
  onset = soonest(onsets) else return :unclear(:no_change)

  if F64(onset.width()) > 2.0 * cycle { return :unclear(:blurred) }
  if F64(recording.end() - onset.latest) < cycle { return :unclear(:cut_short) }
  if not is_fault(waves, onsets, onset.latest, cycle) { return :unclear(:not_a_fault) }
  if has_larger_sequel(waves, onsets, onset, cycle) { return :unclear(:two_faults) }
  if has_later_sag(waves, onset, cycle) { return :unclear(:later_sag) }
  :found(onset)
}

fn soonest(onsets: [Onset?]) -> Onset? {
  onsets.filter_map(each => each).min_by(each => (each.latest, each.width()))
}

// A relay that triggers late records only the end of a fault, and one downstream may notice only
// that its supply was cut. Neither is the moment that the other relays saw.
fn is_fault(waves: [Waveform], onsets: [Onset?], at: Int, cycle: F64) -> Bool {
  has_changed = onsets.map(onset => onset is some(own) and F64(own.latest - at) <= cycle)
  grouping = voltage_sets.group(waves, at)
  sets = grouping.sets.map(channels => judged(channels, waves, has_changed, at))
  loose = grouping.loose.map(i => judged([i], waves, has_changed, at))

  // Loose voltages say little one by one, so they're judged together, with any phases they match.
  var together = still_live(loose)
  if grouping.loose_match and not together.is_empty() { together += still_live(sets) }
  rest = judged(together, waves, has_changed, at)

  // One set's recovery shows a fault's end. But a dead cable's voltage also rises if it's closed
  // onto a fault, so that gives way to a far larger set's sag, and a loose voltage's rise to any.
  sagging = sizes_of(sets, :sags)
  if sets.any(set => set.recovers and set.is_sizeable_beside(sagging)) { return false }
  if rest.recovers and sagging.is_empty() { return false }
  if sizes(all_changes(waves, :amperes, at, :first)).rise() { return true }

  // Beside a set that's cut, one or two small voltages may be only neutrals.
  cut = sizes_of(sets + loose, :cut)
  for set in sets + [rest] {
    if set.course is :sags and (set.channels.size >= 3 or set.is_sizeable_beside(cut)) {
      return true
    }
  }

  cut.is_empty() and any i, wave in waves {
    wave.unit is :amperes
      and has_changed[i]
      and change_in(wave, at, :second) is some(change)
      and change.rises()
  }
}

// What some voltages show when they're taken as one supply's. `before` is their size together.
data VoltageSet { channels: List<Int>, before: F64, recovers: Bool, course: Course }

type Course = sags | cut | neither

fn judged(channels: [Int], waves: [Waveform], has_changed: [Bool], at: Int) -> VoltageSet {
  own = channels.map(i => waves[i])
  changed = channels.filter(i => has_changed[i]).map(i => waves[i])
  currents_stop = sizes(all_changes(waves, :amperes, at, :second)).stop()
  VoltageSet {
    channels,
    before: voltage_after(own, at, -1.0) else 0.0,
    recovers: Half.all.any(half => voltage_recovers(all_changes(own, :volts, at, half))),
    course: course_of(own, changed, currents_stop, at),
  }
}

fn VoltageSet.is_sizeable_beside(self, others: [F64]) -> Bool {
  others.all(size => @before >= 0.1 * size)
}

fn sizes_of(sets: [VoltageSet], course: Course) -> List<F64> {
  sets.filter(set => set.course == course).map(set => set.before)
}

fn still_live(sets: [VoltageSet]) -> List<Int> {
  sets.filter(set => set.course is not :cut).flat_map(set => set.channels)
}

// `changed` are those of a set's `waves` in which the change is clear.
fn course_of(waves: [Waveform], changed: [Waveform], currents_stop: Bool, at: Int) -> Course {
  // By the second half cycle, all of a breaker's poles have opened.
  voltages = all_changes(waves, :volts, at, :second)
  if currents_stop or sizes(voltages).stop() {
    return if is_close_fault(waves, at) { :sags } else { :cut }
  }

  if runs_down(waves, at) { return :cut }

  // At a slow rate, only the load's current may show clearly when a sag began.
  if sizes(voltages).now < 0.9 * sizes(voltages).before { return :sags }
  if loses_balance(voltages) { return :sags }
  one_falls = Half.all.any(half => {
    all = all_changes(waves, :volts, at, half)
    all_changes(changed, :volts, at, half).any(each => each.falls() and not each.is_neutral(all))
  })

  if one_falls { :sags } else { :neither }
}

// A close fault leaves a small, steady voltage, which comes back when it's cleared. A supply that's
// cut leaves none, or one that runs down.
fn is_close_fault(waves: [Waveform], at: Int) -> Bool {
  voltages = sizes(all_changes(waves, :volts, at, :second))
  (left, before) = (voltages.now, voltages.before)
  0.01 * before < left < 0.15 * before
    and voltage_after(waves, at, 1.0) is some(next)
    and next > 0.9 * left
    and peak(waves, :volts, at, 1.0, F64.infinity()) > 0.5 * peak(waves, :volts, at, -1.0, 0.0)
}

// Motors hold up a supply that's been cut, so it falls smoothly from the first moment until it's
// gone. A sag holds its level for a cycle, even if the supply is cut after that.
fn runs_down(waves: [Waveform], at: Int) -> Bool {
  before = voltage_after(waves, at, -1.0) else return false
  var halves = List<F64>()
  while voltage_after(waves, at, 0.5 * F64(halves.size)) is some(size) {
    if halves.size >= 2 and size >= 0.96 * halves[halves.size - 2] { return false }
    halves.push(size)
    if size < min(0.1 * before, 0.5 * halves[0]) { break }
  }

  halves.size >= 2
    and halves[1] < 0.99 * halves[0]
    and every i in 1..min(halves.size, 4) { halves[i] > 0.1 * halves[i - 1] }
}

// The size of all the voltages together, over the half cycle from a number of cycles after `at`.
fn voltage_after(waves: [Waveform], at: Int, from: F64) -> F64? {
  phasors =
    waves.filter_map(wave => if wave.unit is :volts { wave.phasor_after(at, from) } else { none })
  if phasors.is_empty() { none } else { phasors.sum(each => each.peak().powi(2)).sqrt() }
}

// When a fault is cleared, the load's current rises with the voltage. And when an earth fault is
// cleared from a mine's resistance-earthed supply, two phases fall back to the level of the third.
fn voltage_recovers(voltages: [Change]) -> Bool {
  if regains_balance(voltages) { return true }
  if loses_balance(voltages) { return false }

  // A voltage that rises from nothing may be a neutral's, unless it then balances another.
  phases = voltages.filter(each => not each.is_neutral(voltages))
  was_live = sizes(phases).before > 0.1 * sizes(phases).now
  (was_live or phases.any(a => phases.any(b => a.now.balances(b.now))))
    and sizes(phases).rise()
    and not phases.any(each => each.falls())
}

// A fault can also balance a pair by chance, such as a phase and a line voltage, so the pairs vote.
// If one phase is wired backwards they may tie, and then the sizes alone decide.
fn regains_balance(voltages: [Change]) -> Bool {
  (gained, lost) = (rebalanced_pairs(voltages), rebalanced_pairs(undone(voltages)))
  now = balanced_count(voltages.map(each => each.now.peak()))
  before = balanced_count(voltages.map(each => each.before.peak()))
  (gained > 0 or voltages.any(each => each.rises())) and (gained, now) > (lost, before)
}

fn loses_balance(voltages: [Change]) -> Bool { regains_balance(undone(voltages)) }

fn undone(changes: [Change]) -> List<Change> {
  changes.map(change => Change { now: change.before, before: change.now })
}

// A sag may even out a supply that was a little unequal, so it takes more if neither voltage rises.
fn rebalanced_pairs(voltages: [Change]) -> Int {
  voltages.sum(a => voltages.count(b => {
    gain = a.before.imbalance(b.before) - a.now.imbalance(b.now)
    a.now.balances(b.now) and gain > (if a.rises() or b.rises() { 0.03 } else { 0.15 })
  }))
}

// Counts the sizes that match two others, as those of three healthy phases do.
fn balanced_count(all: [F64]) -> Int {
  all.count(size => all.count(other => (other - size).abs() < 0.1 * size) >= 3)
}

// The first disturbance may be a motor starting or a leak to earth, which other relays didn't see.
fn has_larger_sequel(waves: [Waveform], onsets: [Onset?], first: Onset, cycle: F64) -> Bool {
  at = first.latest

  // A DC offset can hold one fault's current under a third of its peak for 150 degrees, so the
  // first half cycle has to take in a reading beyond that. As that may already be a second fault's,
  // look again with the shortest half cycle. By 130 degrees, one fault shows a sixth of its peak.
  for (began, degrees, ratio) in [(first.likeliest, 150.0, 3.0), (first.earliest, 130.0, 6.0)] {
    half_cycle = F64(began - at) / cycle + 0.5
    var early = 0.0, late = 0.0
    for i, wave in waves {
      if wave.unit is not :amperes { continue }
      end = if onsets[i] is some(own) and own.follows(first, cycle) {
        min(F64(own.likeliest - at) / cycle, 0.5)
      } else {
        max(wave.past_next_reading(at, degrees / 360.0), half_cycle)
      }

      early = max(early, wave.peak_after(at, -1.0, end))
      later = wave.peak_after(at, end, F64.infinity())
      if later > 10.0 * wave.resolution { late = max(late, later) }
    }

    if late > ratio * early { return true }
  }

  false
}

// A fault on another feeder draws no current here, and shows only as a sag.
fn has_later_sag(waves: [Waveform], first: Onset, cycle: F64) -> Bool {
  onsets = waves.map(wave => if wave.unit is :volts {
    first_change.find_sequel(wave, first)
  } else {
    none
  })

  second = soonest(onsets) else return false
  at = second.latest
  if F64(at - first.latest) < 0.5 * cycle and not second.follows(first, cycle) { return false }

  var changed = List<Waveform>()
  for i, wave in waves {
    if onsets[i] is some(own) and not own.follows(second, cycle) { changed.push(wave) }
  }

  is_cut = current_is_cut(waves, first, at) and voltage_dies(changed, at)
  not is_cut and changed.any(wave => sizes_of_readings(wave.pairs_after(at, 0.0, 1.0)).fall())
}

// Whether most of the current stops at `at`, or already had. A voltage that collapses while it goes
// on flowing shows a close fault.
fn current_is_cut(waves: [Waveform], first: Onset, at: Int) -> Bool {
  left = peak(waves, :amperes, at, 0.75, 1.5)  // By then, all of a breaker's poles have opened.
  left <= peak(waves, :amperes, at, -1.0, 0.0) / 3.0
    or left <= 0.1 * peak(waves, :amperes, first.latest, -1.0, 0.5)
}

// A voltage that's cut off stops, or else keeps falling for good, while motors run down.
fn voltage_dies(waves: [Waveform], at: Int) -> Bool {
  left = peak(waves, :volts, at, 0.5, 1.25)  // Half a cycle may hold just one reading, near zero.
  left < 0.1 * peak(waves, :volts, at, -1.0, 0.0)
    or (sizes_of_readings(all_pairs(waves, :volts, at, 1.0, 1.75)).fall()
      and peak(waves, :volts, at, 1.75, F64.infinity()) < left)
}

fn peak(waves: [Waveform], unit: Unit, at: Int, from: F64, until: F64) -> F64 {
  peaks = waves.map(wave => if wave.unit == unit { wave.peak_after(at, from, until) } else { 0.0 })
  peaks.max() else 0.0
}

fn all_pairs(waves: [Waveform], unit: Unit, at: Int, from: F64, until: F64) -> List<Pair> {
  waves.flat_map(wave => if wave.unit == unit { wave.pairs_after(at, from, until) } else { [] })
}

// Tells a fault's beginning from its end. A relay that triggers late records only the end, and one
// downstream may notice only that its supply was cut. Neither is the moment that the others saw.
import ./change { Change, Half, all_changes, change_in, negligible, sizes }
import ./finding { Onset }
import ./voltage_sets
import ./waveform { Waveform, largest_peak }

// A set sags if it falls under this share of its size. That's twice the fall that `Change.falls`
// asks of a voltage whose change is clear, since this has to hold with no clear change in any.
const sagged_together = 0.9

// A close fault leaves between these shares of the voltage, and keeps most of that.
const least_left_by_close_fault = 0.01
const most_left_by_close_fault = 0.15
const least_kept_by_close_fault = 0.9  // over the next half cycle
const least_restored = 0.5  // Once it's cleared, over this share of the voltage comes back.

// A voltage that runs down by 5% a cycle keeps under these shares of itself, with room for noise.
const most_kept_over_cycle = 0.96
const most_kept_over_half_cycle = 0.99

// How much of their imbalance two phases have to lose. A sag may even out a supply that was a
// little unequal, so it takes more if neither voltage rises.
const least_gain_with_rise = 0.03
const least_gain_without_rise = 0.15

const healthy_spread = 0.1  // Healthy phases' sizes are within this share of each other.

// Whether the change that's clear by `at` is a beginning. `onsets` has each wave's first change.
pub fn is_beginning(waves: [Waveform], onsets: [Onset?], at: Int, cycle: F64) -> Bool {
  has_changed = onsets.map(onset => onset is some(own) and F64(own.latest - at) <= cycle)
  currents_stop = sizes(all_changes(waves, :amperes, at, :second)).stop()
  seen = Evidence { waves, at, has_changed, currents_stop }
  grouping = voltage_sets.group(waves, at)
  sets = grouping.sets.map(channels => seen.as_set(channels))
  loose = grouping.loose.map(i => seen.as_set([i]))

  // Loose voltages say little one by one, so they're judged together, with any phases they match.
  var together = still_live(loose)
  if grouping.loose_match and not together.is_empty() { together += still_live(sets) }
  rest = seen.as_set(together)

  // One set's recovery shows a fault's end. But a dead cable's voltage also rises if it's closed
  // onto a fault, so that gives way to a far larger set's sag, and a loose voltage's rise to any.
  sagging = sizes_before(sets, :sags)
  if sets.any(set => set.recovers and set.is_sizeable_beside(sagging)) { return false }
  if rest.recovers and sagging.is_empty() { return false }
  if sizes(all_changes(waves, :amperes, at, :first)).rise() { return true }

  // Beside a set that's cut, one or two small voltages may be only neutrals.
  cut = sizes_before(sets + loose, :cut)
  for set in sets + [rest] {
    if set.course is :sags and (set.channels.size >= 3 or set.is_sizeable_beside(cut)) {
      return true
    }
  }

  cut.is_empty() and seen.one_current_rises()
}

// What's known of a change that's clear by `at`. `has_changed` says in which waves it's clear.
data Evidence { waves: [Waveform], at: Int, has_changed: List<Bool>, currents_stop: Bool }

fn Evidence.one_current_rises(self) -> Bool {
  any i, wave in @waves {
    wave.unit is :amperes
      and @has_changed[i]
      and change_in(wave, @at, :second) is some(change)
      and change.rises()
  }
}

// What some voltages show when they're taken as one supply's. `before` is their size together.
data VoltageSet { channels: List<Int>, before: F64, recovers: Bool, course: Course }

type Course = sags | cut | neither

fn Evidence.as_set(self, channels: [Int]) -> VoltageSet {
  own = channels.map(i => @waves[i])
  changed = channels.filter(i => @has_changed[i]).map(i => @waves[i])
  VoltageSet {
    channels,
    before: voltage_after(own, @at, -1.0) else 0.0,
    recovers: Half.all.any(half => voltage_recovers(all_changes(own, :volts, @at, half))),
    course: course_of(own, changed, @currents_stop, @at),
  }
}

fn VoltageSet.is_sizeable_beside(self, others: [F64]) -> Bool {
  others.all(size => @before >= negligible * size)
}

fn sizes_before(sets: [VoltageSet], course: Course) -> List<F64> {
  sets.filter(set => set.course == course).map(set => set.before)
}

fn still_live(sets: [VoltageSet]) -> List<Int> {
  sets.filter(set => set.course is not :cut).flat_map(set => set.channels)
}

// `changed` are those of a set's `waves` in which the change is clear.
fn course_of(waves: [Waveform], changed: [Waveform], currents_stop: Bool, at: Int) -> Course {
  // By the second half cycle, all of a breaker's poles have opened.
  voltages = all_changes(waves, :volts, at, :second)
  size = sizes(voltages)
  if currents_stop or size.stop() {
    return if is_close_fault(waves, at) { :sags } else { :cut }
  }

  if runs_down(waves, at) { return :cut }

  // At a slow rate, only the load's current may show clearly when a sag began.
  if size.now < sagged_together * size.before { return :sags }
  if loses_balance(voltages) { return :sags }
  one_falls = Half.all.any(half => {
    all = all_changes(waves, :volts, at, half)
    all_changes(changed, :volts, at, half).any(each => each.falls() and not each.is_neutral(all))
  })

  if one_falls { :sags } else { :neither }
}

// A close fault leaves a small, steady voltage, which comes back when it's cleared. A supply that's
// cut leaves none, or one that runs down.
fn is_close_fault(waves: [Waveform], at: Int) -> Bool {
  voltages = sizes(all_changes(waves, :volts, at, :second))
  (left, before) = (voltages.now, voltages.before)
  least_left_by_close_fault * before < left < most_left_by_close_fault * before
    and voltage_after(waves, at, 1.0) is some(next)
    and next > least_kept_by_close_fault * left
    and largest_peak(waves, :volts, at, 1.0, F64.infinity())
      > least_restored * largest_peak(waves, :volts, at, -1.0, 0.0)
}

// Motors hold up a supply that's been cut, so it falls smoothly from the first moment until it's
// gone. A sag holds its level for a cycle, even if the supply is cut after that.
fn runs_down(waves: [Waveform], at: Int) -> Bool {
  before = voltage_after(waves, at, -1.0) else return false
  var halves = List<F64>()
  while voltage_after(waves, at, 0.5 * F64(halves.size)) is some(size) {
    if halves.size >= 2 and size >= most_kept_over_cycle * halves[halves.size - 2] { return false }
    halves.push(size)
    is_gone = size < min(negligible * before, 0.5 * halves[0])
    if is_gone { break }
  }

  halves.size >= 2
    and halves[1] < most_kept_over_half_cycle * halves[0]
    and every i in 1..min(halves.size, 4) { halves[i] > negligible * halves[i - 1] }
}

// The size of all the voltages together, over the half cycle from a number of cycles after `at`.
fn voltage_after(waves: [Waveform], at: Int, from: F64) -> F64? {
  phasors =
    waves.filter_map(wave => if wave.unit is :volts { wave.phasor_after(at, from) } else { none })
  if phasors.is_empty() { none } else { phasors.sum(each => each.peak().powi(2)).sqrt() }
}

// When a fault is cleared, the load's current rises with the voltage. And when an earth fault is
// cleared from a mine's resistance-earthed supply, two phases fall back to the level of the third.
fn voltage_recovers(voltages: [Change]) -> Bool {
  if regains_balance(voltages) { return true }
  if loses_balance(voltages) { return false }

  // A voltage that rises from nothing may be a neutral's, unless it then balances another.
  phases = voltages.filter(each => not each.is_neutral(voltages))
  size = sizes(phases)
  was_live = size.before > negligible * size.now
  (was_live or phases.any(a => phases.any(b => a.now.balances(b.now))))
    and size.rise()
    and not phases.any(each => each.falls())
}

// A fault can also balance a pair by chance, such as a phase and a line voltage, so the pairs vote.
// If one phase is wired backwards they may tie, and then the sizes alone decide.
fn regains_balance(voltages: [Change]) -> Bool {
  (gained, lost) = (rebalanced_pairs(voltages), rebalanced_pairs(undone(voltages)))
  now = balanced_count(voltages.map(each => each.now.peak()))
  before = balanced_count(voltages.map(each => each.before.peak()))
  (gained > 0 or voltages.any(each => each.rises())) and (gained, now) > (lost, before)
}

fn loses_balance(voltages: [Change]) -> Bool { regains_balance(undone(voltages)) }

fn undone(changes: [Change]) -> List<Change> {
  changes.map(change => Change { now: change.before, before: change.now })
}

// A sag may even out a supply that was a little unequal, so it takes more if neither voltage rises.
fn rebalanced_pairs(voltages: [Change]) -> Int {
  voltages.sum(a => voltages.count(b => {
    gain = a.before.imbalance(b.before) - a.now.imbalance(b.now)
    a.now.balances(b.now)
      and gain > if a.rises() or b.rises() { least_gain_with_rise } else { least_gain_without_rise }
  }))
}

// Counts the sizes that match two others, as those of three healthy phases do.
fn balanced_count(all: [F64]) -> Int {
  all.count(size => all.count(other => (other - size).abs() < healthy_spread * size) >= 3)
}

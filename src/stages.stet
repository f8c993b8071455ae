// Looks for a first stage that the search for an onset took for noise. This goes by each wave's
// size alone, which hardly depends on the supply's frequency or on where the samples fall.
import math { tau }
import ./direct
import ./finding { Onset }
import ./phasor { Fit, Phasor }
import ./waveform { Waveform, clear_over_noise }

// A size is a stage if it passes one of these, as a multiple of the size that came before it.
const doubled = 2.0
const early_sag = 0.8  // This is the deepest, since one half cycle is a rougher guide.
const median_sag = 0.9  // for the median of a few stretches, with room to spare for a sag of 15%
const sag_throughout = 0.95  // for the largest of them
const sag_near_onset = 0.91  // for the largest, where it has to stand in for the median

// A voltage of over this many counts isn't a dead bus's. Its noise is mostly its harmonics, which
// mustn't hide a sag, so that needs to be only a few times as large.
const live_counts = 500.0
const clear_over_harmonics = 3.0

const first_reading_share = 0.05  // One reading shows a sag if it's off by this share of the size.
const stretch_cycles = 0.33
const most_stretches_per_cycle = 16.0

// It takes two checks, since they cover different times. The finer one compares a wave with its
// usual size, which needs a steady cycle or more. Near the recording's start there's no usual size
// yet, so a coarser one compares it with the first half cycle.
pub fn has_earlier(waves: [Waveform], onset: Onset) -> Bool {
  voltages = waves.filter_map(wave => first_voltage(wave))
  waves.any(wave => leaves_first_size(wave, onset)) or waves.any(wave => {
    is_neutral = first_voltage(wave) is some(own) and own.is_neutral(voltages)
    not is_neutral and leaves_usual_size(wave, onset)
  })
}

fn first_voltage(wave: Waveform) -> Phasor? {
  if wave.unit is :volts { wave.phasor_after(try wave.first_reading(), 0.0) } else { none }
}

// Whether the wave doubled in its first two cycles, or a voltage fell by a fifth, and did so before
// `onset`. It takes two half cycles running, since a stray reading can do that to one.
fn leaves_first_size(wave: Waveform, onset: Onset) -> Bool {
  start = wave.first_reading() else return false

  // A margin may reach back further, but no onset is found without a quiet cycle and a quarter.
  last_half = max(F64(onset.earliest - start) / wave.cycle, 1.25) - 0.5
  first = wave.phasor_after(start, 0.0)?.peak() else return false
  [0.5, 1.0, 1.5, 2.0].any(from => [from, from + 0.5].all(half => {
    size = wave.phasor_after(start, min(half, last_half))?.peak() else return false
    (size > doubled * first or (wave.unit is :volts and size < early_sag * first))
      and (size - first).abs() > clear_over_noise * wave.settled_noise()
  }))
}

// Whether a voltage had fallen by a tenth before `onset`, or a current had doubled.
fn leaves_usual_size(wave: Waveform, onset: Onset) -> Bool {
  stretches = stretches_of(wave, onset.earliest, 2.0)
  noise = wave.settled_noise()
  for i, usual in usual_sizes(stretches, wave.cycle) {
    level = usual else continue
    stretch = stretches[i]
    if stretch.until > onset.earliest
        and not changed_sooner(wave, stretches[i - 1], stretch, level, onset) {
      continue
    }

    // A step has to last until a stretch that has no reading in common, or it may be a stray one.
    last = i + (stretches[i..].find_where(each => each.from > stretch.until) else break)
    sizes = sorted_sizes(stretches[i..=last])
    (least, middle, most) = (sizes[0], sizes[sizes.size / 2], sizes[sizes.size - 1])

    is_live = wave.unit is :volts and level > live_counts * wave.resolution
    clear = noise * if is_live { clear_over_harmonics } else { clear_over_noise }
    is_step = if wave.unit is :amperes {
      least > doubled * level and least - level > clear
    } else if stretches[last].until <= onset.likeliest {
      most < sag_throughout * level and middle < median_sag * level and level - middle > clear
    } else {
      // The later stretches would be low for the onset's own sake, so all rests on the first.
      most < sag_near_onset * level and level - most > 2.0 * clear
    }

    if is_step { return true }
  }

  false
}

// Whether a stretch that ends inside the margin shows a change from before the margin.
fn changed_sooner(
  wave: Waveform,
  previous: Stretch,
  stretch: Stretch,
  level: F64,
  onset: Onset,
) -> Bool {
  if wave.unit is not :volts or previous.from > onset.earliest { return false }

  // If the margin begins among missed readings, the change may have come with the first of those.
  // Even the slowest relay otherwise begins a stretch every quarter of a cycle.
  follows_gap = F64(stretch.from - previous.from) > 0.3 * wave.cycle
  if follows_gap and stretch.until < onset.latest { return true }

  // Otherwise its first reading has to show it, before the margin or as the first one in it. In the
  // margin that could be the onset itself, unless the whole stretch comes before its likeliest
  // time.
  earlier = wave.pairs_after(stretch.from, -2.0, -0.5).map(pair => pair.difference())
  (stretch.from <= onset.earliest or stretch.until <= onset.likeliest)
    and stretch.first_difference is some(difference)
    and difference > max(first_reading_share * level, 2.0 * (earlier.max() else 0.0))
}

// A wave's size over its readings from one time until another, and how much the first of them
// differs from a cycle before.
data Stretch { from: Int, until: Int, size: F64, first_difference: F64? }

// Returns overlapping stretches of about a third of a cycle, up to a number of cycles after `at`.
// Even at four samples a cycle, a sag of one cycle holds two that have no reading in common.
fn stretches_of(wave: Waveform, at: Int, until: F64) -> List<Stretch> {
  is_ac = direct.is_ac(wave)
  spacing = wave.cycle / most_stretches_per_cycle
  var found = List<Stretch>()
  for first in 0..wave.reading_after(at, until) {
    from = wave.time_of(first)
    is_due = not (found.last() is some(latest) and F64(from - latest.from) < spacing)
    if wave.values[first] is none or not is_due { continue }
    var fit = Fit(), readings = List<F64>(), last = first
    for i in first..wave.reading_after(from, 1.0) {
      if wave.cycles_between(first, i) > stretch_cycles and fit.phasor() is not none { break }
      value = wave.values[i] else continue
      fit.add(tau * wave.cycles_between(first, i), value)
      readings.push(value.abs())
      last = i
    }

    fitted = fit.phasor() else continue
    size = if is_ac { fitted.peak() } else { readings.sum() / F64(readings.size) }
    first_difference = wave.difference(first)
    found.push(Stretch { from, until: wave.time_of(last), size, first_difference })
  }

  found
}

// The median size of the last five cycles before each stretch, or none until there's about one.
// That's long enough for a sag that takes a few cycles to grow, and three steady ones are most of
// it.
fn usual_sizes(stretches: [Stretch], cycle: F64) -> List<F64?> {
  var levels = List<F64?>(), first = 0, end = 0
  for stretch in stretches {
    while stretches[end].until < stretch.from { end += 1 }
    while span(stretches[first..end]) > 5.0 * cycle { first += 1 }
    sizes = sorted_sizes(stretches[first..end])
    levels.push(
      if span(stretches[first..end]) > 0.9 * cycle { sizes[sizes.size / 2] } else { none }
    )
  }

  levels
}

fn span(stretches: [Stretch]) -> F64 {
  first = stretches.first() else return 0.0
  F64(stretches[stretches.size - 1].from - first.from)
}

fn sorted_sizes(stretches: [Stretch]) -> List<F64> {
  stretches.map(stretch => stretch.size).sorted_by(size => size)
}

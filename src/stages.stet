// Looks for a first stage that the search for an onset took for noise. This goes by each wave's
// size alone, which hardly depends on the supply's frequency or on where the samples fall.
import ./finding { Onset }
import ./waveform { Stretch, Waveform }

// Whether a voltage had fallen by a tenth before `onset`, or a current had doubled.
pub fn has_earlier(waves: [Waveform], onset: Onset, cycle: F64) -> Bool {
  voltages = waves.filter_map(wave => if wave.unit is :volts { wave.first_phasor() } else { none })
  waves.any(wave => {
    is_neutral =
      wave.unit is :volts and wave.first_phasor() is some(own) and own.is_neutral(voltages)
    not is_neutral and steps_before(wave, onset, cycle)
  })
}

fn steps_before(wave: Waveform, onset: Onset, cycle: F64) -> Bool {
  stretches = wave.stretches(onset.earliest, 2.0)
  noise = wave.settled_noise()
  for i, usual in usual_sizes(stretches, cycle) {
    level = usual else continue
    stretch = stretches[i]
    if stretch.until > onset.earliest
        and not changed_sooner(wave, stretches[i - 1], stretch, level, onset, cycle) {
      continue
    }

    // A step has to last until a stretch that has no reading in common, or it may be a stray one.
    last = i + (stretches[i..].find_where(each => each.from > stretch.until) else break)
    sizes = sorted_sizes(stretches[i..=last])
    (least, middle, most) = (sizes[0], sizes[sizes.size / 2], sizes[sizes.size - 1])

    // A small voltage may be a dead bus's, and mostly noise. A large one's noise is mostly its
    // harmonics, which mustn't hide a sag.
    clear = noise * if wave.unit is :volts and level > 500.0 * wave.resolution { 3.0 } else { 10.0 }
    is_step = if wave.unit is :amperes {
      least > 2.0 * level and least - level > clear
    } else if stretches[last].until <= onset.likeliest {
      most < 0.95 * level and middle < 0.9 * level and level - middle > clear
    } else {
      // The later stretches would be low for the onset's own sake, so all rests on the first.
      most < 0.91 * level and level - most > 2.0 * clear
    }

    if is_step { return true }
  }

  false
}

// Whether a stretch that ends inside the margin shows a change from before the margin.
fn changed_sooner(
  wave: Waveform,
  previous: Stretch,
  stretch: Stretch,
  level: F64,
  onset: Onset,
  cycle: F64,
) -> Bool {
  if wave.unit is not :volts or previous.from > onset.earliest { return false }

  // If the margin begins among missed readings, the change may have come with the first of those.
  follows_gap = F64(stretch.from - previous.from) > 0.3 * cycle
  if follows_gap and stretch.until < onset.latest { return true }

  // Otherwise its first reading has to show it, before the margin or as the first one in it. In the
  // margin that could be the onset itself, unless the whole stretch comes before its likeliest
  // time.
  earlier = wave.pairs_after(stretch.from, -2.0, -0.5).map(pair => (pair.now - pair.before).abs())
  (stretch.from <= onset.earliest or stretch.until <= onset.likeliest)
    and stretch.first_change is some(change)
    and change > max(0.05 * level, 2.0 * (earlier.max() else 0.0))
}

// The median size of the last five cycles before each stretch, or none until there's about one.
// That's long enough for a sag that takes a few cycles to grow, and three steady ones are most of
// it.
fn usual_sizes(stretches: [Stretch], cycle: F64) -> List<F64?> {
  var levels = List<F64?>(), first = 0, end = 0
  for stretch in stretches {
    while stretches[end].until < stretch.from { end += 1 }
    while span(stretches[first..end]) > 5.0 * cycle { first += 1 }
    sizes = sorted_sizes(stretches[first..end])
    levels.push(
      if span(stretches[first..end]) > 0.9 * cycle { sizes[sizes.size / 2] } else { none }
    )
  }

  levels
}

fn span(stretches: [Stretch]) -> F64 {
  first = stretches.first() else return 0.0
  F64(stretches[stretches.size - 1].from - first.from)
}

fn sorted_sizes(stretches: [Stretch]) -> List<F64> {
  stretches.map(stretch => stretch.size).sorted_by(size => size)
}

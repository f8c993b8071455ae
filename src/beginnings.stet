// Looks for a second beginning after the first. One recording can't say which of the two the other
// relays saw.
import ./change { negligible, sizes_of_readings }
import ./finding { Onset }
import ./first_change
import ./waveform { Waveform, clear_over_noise, largest_peak }

// A later current is another fault's if it's `ratio` times what was seen in the first `degrees`.
//
// A DC offset can hold one fault's current under a third of its peak for 150 degrees, so the first
// half cycle has to take in a reading beyond that. As that may already be a second fault's, the
// shortest half cycle that the margin allows is tried too. By 130 degrees, one fault shows a sixth
// of its peak.
table FirstHalf | degrees: F64 | ratio: F64 {
  likeliest     | 150.0        | 3.0
  shortest      | 130.0        | 6.0
}

// The first disturbance may be a motor starting or a leak to earth, which other relays didn't see.
pub fn has_larger_current(waves: [Waveform], onsets: [Onset?], first: Onset, cycle: F64) -> Bool {
  at = first.latest
  for half in FirstHalf.all {
    began = match half {
      :likeliest => first.likeliest
      :shortest => first.earliest
    }

    half_cycle = F64(began - at) / cycle + 0.5
    var early = 0.0, late = 0.0
    for i, wave in waves {
      if wave.unit is not :amperes { continue }
      end = if onsets[i] is some(own) and own.follows(first, cycle) {
        min(F64(own.likeliest - at) / cycle, 0.5)
      } else {
        max(wave.past_next_reading(at, half.degrees / 360.0), half_cycle)
      }

      early = max(early, wave.peak_after(at, -1.0, end))
      later = wave.peak_after(at, end, F64.infinity())
      if later > clear_over_noise * wave.resolution { late = max(late, later) }
    }

    if late > half.ratio * early { return true }
  }

  false
}

// A fault on another feeder draws no current here, and shows only as a sag.
pub fn has_later_sag(waves: [Waveform], first: Onset, cycle: F64) -> Bool {
  onsets = waves.map(wave => if wave.unit is :volts {
    first_change.find_sequel(wave, first)
  } else {
    none
  })

  second = finding.soonest(onsets) else return false
  at = second.latest
  if F64(at - first.latest) < 0.5 * cycle and not second.follows(first, cycle) { return false }

  var changed = List<Waveform>()
  for i, wave in waves {
    if onsets[i] is some(own) and not own.follows(second, cycle) { changed.push(wave) }
  }

  is_cut = current_is_cut(waves, first, at) and voltage_dies(changed, at)
  not is_cut and changed.any(wave => sizes_of_readings(wave.pairs_after(at, 0.0, 1.0)).fall())
}

// Whether most of the current stops at `at`, or already had. A voltage that collapses while it goes
// on flowing shows a close fault.
fn current_is_cut(waves: [Waveform], first: Onset, at: Int) -> Bool {
  // After three quarters of a cycle, all of a breaker's poles have opened.
  left = largest_peak(waves, :amperes, at, 0.75, 1.5)
  left <= largest_peak(waves, :amperes, at, -1.0, 0.0) / 3.0
    or left <= negligible * largest_peak(waves, :amperes, first.latest, -1.0, 0.5)
}

// A voltage that's cut off stops, or else keeps falling for good, while motors run down.
fn voltage_dies(voltages: [Waveform], at: Int) -> Bool {
  // Half a cycle may hold just one reading, near zero.
  left = largest_peak(voltages, :volts, at, 0.5, 1.25)
  left < negligible * largest_peak(voltages, :volts, at, -1.0, 0.0)
    or (sizes_of_readings(voltages.flat_map(wave => wave.pairs_after(at, 1.0, 1.75))).fall()
      and largest_peak(voltages, :volts, at, 1.75, F64.infinity()) < left)
}

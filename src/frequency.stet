// Measures the supply's own frequency, which may be off the line frequency in its description. A
// drift is how far it's above that, as a share of it.
import math { tau }
import ./waveform { Waveform, clear_over_noise }

const least_drift = 0.0015  // A smaller one can't hide a change.
const most_drift = 0.05     // With a larger one, the line frequency must be wrong.
const steady_share = 0.05   // If a wave's size changes by this share, a fault may have turned it.
const most_places = 50.0    // A long recording is measured in only about this many.

// Returns the length of the supply's own cycle, if it's surely not the line frequency's `cycle`.
pub fn own_cycle(waves: [Waveform], cycle: F64) -> F64? {
  drifts = waves.flat_map(wave => drifts_of(wave)).sorted_by(each => each)
  middle = try drifts.get(drifts.size / 2)
  spread = drifts[drifts.size * 3 / 4] - drifts[drifts.size / 4]
  if max(least_drift, spread) < middle.abs() < most_drift { cycle / (1.0 + middle) } else { none }
}

// Returns the drift in each cycle that keeps its size.
fn drifts_of(wave: Waveform) -> List<F64> {
  step = max(0.5, wave.cycles_between(0, wave.times.size - 1) / most_places)
  var drifts = List<F64>(), last = 0
  for i, time in wave.times {
    if i > 0 and wave.cycles_between(last, i) < step { continue }
    last = i
    first = wave.phasor_after(time, 0.0) else continue
    next = wave.phasor_after(time, 1.0) else continue
    keeps_size = (next.peak() - first.peak()).abs() < steady_share * first.peak()
    if keeps_size and first.peak() > clear_over_noise * wave.resolution {
      drifts.push(next.lead_over(first) / tau)
    }
  }

  drifts
}

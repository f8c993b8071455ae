import random
import ./synthetic { Plan, Step, any_plan }

test "a wave's size doesn't depend on where the samples fall, or on a missed one" (seed: u64) {
  var rng = random.new(seed)
  at = rng.between(45_000, 120_000)
  plan = Plan { ..any_plan(edit rng), noise: 0.0, voltage: [Step { at, size: 0.5 }] }
  var volts = plan.volts()
  volts.values[plan.times().partition_point(time => time < at) + rng.below(4)] = none

  // A plan's fifth harmonic is 2%, and at a slow rate it can't be told from the wave itself. A
  // missed reading may leave two that are only 45 degrees apart, which magnifies it up to 2.6
  // times.
  for (analog, error) in [(plan.volts(), 0.04), (volts, 0.053)] {
    wave = Waveform(analog, plan.times(), 1e6 / plan.line_hertz)
    for (from, peak) in [(-1.5, 9000.0), (0.0, 4500.0), (0.5, 4500.0)] {
      expect wave.phasor_after(at + 2, from) is some(fit)
        and (fit.peak() / peak - 1.0).abs() < error
    }
  }
}

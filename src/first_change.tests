import random
import ./draws { margin_holds }
import ./recording { Analog }
import ./synthetic { Plan, Step, any_plan }

fn onset_of(plan: Plan, analog: Analog) -> Onset? {
  find(Waveform(analog, plan.times(), 1e6 / plan.line_hertz), :plain)
}

test "a fault is found, and it began within its onset" (seed: u64) {
  var rng = random.new(seed)
  at = rng.between(45_000, 120_000)
  plan = Plan {
    ..any_plan(edit rng),
    current: [Step { at, size: 3.0 + 20.0 * rng.float() }],
    voltage: [Step { at, size: 0.85 * rng.float() }],
  }

  // As in `disturbance.find`, a keen look follows one that found nothing.
  wave = Waveform(plan.amperes(), plan.times(), 1e6 / plan.line_hertz)
  expect (find(wave, :plain) else find(wave, :keen)) is some(onset) and margin_holds(onset, at)
  if onset_of(plan, plan.volts()) is some(sag) { expect margin_holds(sag, at) }
}

test "a steady load has no onset, even where the rate falls" (seed: u64, slows: Bool) {
  var rng = random.new(seed), plan = any_plan(edit rng)
  if slows { plan.rates = [(4800.0, 70_000), (1000.0, 160_000)] }
  expect onset_of(plan, plan.amperes()) is none
  expect onset_of(plan, plan.volts()) is none
}

test "a sharp fault is placed between two samples, with a margin" {
  plan = Plan { voltage: [Step { at: 80_200, size: 0.2 }] }
  expect onset_of(plan, plan.volts()) is some(onset)
    and onset.latest == 80_500
    and onset.likeliest == 80_250
    and 79_000 < onset.earliest < 79_500
}

test "a stray reading isn't a fault, and doesn't hide one" {
  plan = Plan { line_hertz: 60.0, voltage: [Step { at: 150_200, size: 0.5 }] }
  var volts = plan.volts()
  volts.values[each(10, 100, 101, 280)] = 30_000.0
  expect onset_of(plan, volts) is some(onset) and onset.latest == 150_500
}

test "missed readings widen the onset" {
  plan = Plan { voltage: [Step { at: 80_200, size: 0.2 }] }
  var volts = plan.volts()
  for i in 158..164 { volts.values[i] = none }
  expect onset_of(plan, volts) is some(onset) and onset.earliest < 78_500 and onset.latest == 82_000
}

test "a channel's skew moves its onset" {
  plan = Plan { voltage: [Step { at: 80_200, size: 0.2 }] }
  plain = onset_of(plan, plan.volts()) else panic("it's a clear sag")
  skew = each(40, -40)
  expect onset_of(plan, Analog { ..plan.volts(), skew })
    == Onset { earliest: plain.earliest + skew, likeliest: 80_250 + skew, latest: 80_500 + skew }
}

test "the last few counts of an idle channel aren't a fault" {
  plan = Plan {}
  values: List<F64?> = plan.times().map(at => some(if at < 100_000 { 0.0 } else { 3.0 }))
  expect onset_of(plan, Analog { ..plan.amperes(), values }) is none
}

// Each of these once began before its onset, because the change crossed zero at a sample.
test "a fault just before a voltage zero began within its onset" {
  (rates, frequency_error, angle, at, size) = each(
    ([(600.0, 160_000), (600.0, 160_000)], 0.031, 5.8975, 50_762, 4.3),
    ([(4800.0, 160_000), (4800.0, 160_000)], -0.0255, 3.3684, 119_159, 11.58),
    ([(200.0, 63_539), (4800.0, 160_000)], -0.0416, 1.5469, 62_309, 22.0),
  )
  plan = Plan {
    rates,
    frequency_error,
    angle,
    noise: 0.001,
    current: [Step { at, size }],
    voltage: [Step { at, size: 0.8 }],
  }

  for analog in [plan.amperes(), plan.volts()] {
    expect onset_of(plan, analog) is some(onset) and margin_holds(onset, at)
  }
}

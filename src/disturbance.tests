import math { tau }
import random
import ./draws { margin_holds }
import ./synthetic { Plan, Step }

const fault_at = 80_200

// Each channel steps to the first size at `fault_at`, and to the second four cycles later.
fn steps(sizes: [F64; 2]) -> List<Step> {
  [Step { at: fault_at, size: sizes[0] }, Step { at: fault_at + 80_000, size: sizes[1] }]
}

fn verdict(recording: Recording) -> Text {
  match find(recording) {
    :found(onset) => if margin_holds(onset, fault_at) { "found" } else { "wrong" }
    :unclear(doubt) => doubt.name
  }
}

fn outcome(voltage: [F64; 2], current: [F64; 2]) -> Text {
  angle = F64(each(0..12)) * 0.52
  verdict(Plan { angle, voltage: steps(voltage), current: steps(current) }.recording())
}

test "a relay in the fault's path finds it" { expect outcome([0.5, 1.0], [9.0, 0.0]) == "found" }

test "a relay on a stiff supply finds it by the current alone" {
  expect outcome([1.0, 1.0], [4.0, 1.0]) == "found"
}

test "a relay on another feeder finds it by the sag, even if its supply is then cut" {
  expect outcome([0.7, 0.0], [0.7, 0.0]) == "found"
}

test "a steady load is no disturbance, and nor is a slight change" {
  expect outcome([1.0, 1.0], [1.0, 1.0]) == "no_change"
  expect outcome([0.96, 1.0], [1.03, 1.0]) == "no_change"
}

test "a breaker opening isn't taken for the fault" {
  expect outcome([1.0, 1.0], [0.0, 0.0]) == "not_a_fault"
  expect outcome([0.0, 0.0], [0.0, 0.0]) == "not_a_fault"
  expect outcome([2.0, 2.0], [0.2, 0.2]) == "not_a_fault"
}

test "a motor that starts before the fault isn't taken for it" {
  expect outcome([1.0, 0.5], [1.5, 15.0]) == "two_faults"
}

test "a fault at the very start or end of a recording isn't used" {
  early = [Step { at: 25_000, size: 9.0 }, Step { at: 100_000, size: 0.0 }]
  expect find(Plan { current: early }.recording()) is :unclear(_)
  late = Plan { rates: [(2000.0, 95_000)], current: steps([9.0, 9.0]) }
  expect verdict(late.recording()) == "cut_short"
}

test "a small earth fault is found beside a large load" {
  plan = Plan { current: steps([20.0, 20.0]) }
  earth = plan.amperes()
  load = Plan {}.amperes()
  heavy = recording.Analog { ..load, values: load.values.map(value => value.map(v => v * 900.0)) }
  expect verdict(Recording { ..plan.recording(), analogs: [heavy, earth] }) == "found"
}

test "a fault that began during a long gap in the samples isn't used" {
  plan = Plan { current: [Step { at: 110_000, size: 9.0 }] }
  var amperes = plan.amperes()
  for i in 160..260 { amperes.values[i] = none }
  expect find(Recording { ..plan.recording(), analogs: [amperes] }) is :unclear(_)
}

test "only volts and amperes count, and they need a line frequency" {
  plan = Plan { current: steps([9.0, 0.0]) }
  other = recording.Analog { ..plan.amperes(), unit: :other("Hz") }
  expect verdict(Recording { ..plan.recording(), analogs: [other] }) == "no_change"
  expect verdict(Recording { ..plan.recording(), line_hertz: none }) == "no_frequency"
  absurd = each(1e-320, 1e-9, 1e9, 1e308)
  expect verdict(Recording { ..plan.recording(), line_hertz: absurd }) == "no_change"
}

test "a flicker on an idle feeder isn't a second disturbance" {
  plan = Plan { voltage: steps([0.5, 1.0]) }
  var idle = recording.Analog {
    ..plan.amperes(),
    values: List.filled(plan.times().size, some(0.0)),
  }

  idle.values[400] = 1.0
  expect verdict(Recording { ..plan.recording(), analogs: [plan.volts(), idle] }) == "found"
}

test "the end of a sag isn't taken for the fault, though the load's current rises" {
  expect outcome([1.5, 1.5], [1.5, 1.5]) == "not_a_fault"
}

// The three phase voltages of a resistance-earthed supply, which change at `fault_at`.
fn phases(before: [F64; 3], after: [F64; 3]) -> Recording {
  rates: List<(F64, Int)> = [(each(480.0, 1000.0, 4000.0), 160_000)]
  angle = F64(each(0..6)) * 0.52
  analogs = List.filled_by(3, i => {
    voltage: List<Step> = [Step { at: 0, size: before[i] }, Step { at: fault_at, size: after[i] }]
    Plan { rates, angle: angle + 2.094 * F64(i), voltage }.volts()
  })

  Recording { ..Plan { rates }.recording(), analogs }
}

test "an earth fault is found by its voltages" {
  expect verdict(phases([1.0, 1.0, 1.0], [0.05, 1.7, 1.7])) == "found"
}

test "a fault on all three phases is found by its voltages" {
  expect verdict(phases([1.0, 1.0, 1.0], [0.5, 0.5, 0.5])) == "found"
}

test "the end of an earth fault isn't taken for its start" {
  expect verdict(phases([0.05, 1.7, 1.7], [1.0, 1.0, 1.0])) == "not_a_fault"
}

// The current's readings are missed from one time until another.
fn with_gap(plan: Plan, from: Int, until: Int) -> Recording {
  var amperes = plan.amperes()
  for i, at in plan.times() {
    if from <= at < until { amperes.values[i] = none }
  }

  Recording { ..plan.recording(), analogs: [amperes] }
}

test "a slight change is no disturbance, though the first cycle's readings were missed" {
  plan = Plan { noise: 0.0, current: steps([1.07, 1.07]) }
  expect verdict(with_gap(plan, 0, 21_000)) == "no_change"
}

test "whichever readings are missed, a slight change is no disturbance" (seed: u64) {
  var rng = random.new(seed)
  plan = Plan {
    rates: [(50.0 * F64(rng.between(4, 40)), 240_000)],
    angle: tau * rng.float(),
    noise: 0.0,
    current: [Step { at: rng.between(80_000, 160_000), size: 1.0 + 0.04 * rng.float() }],
  }

  for _ in 0..10 {
    from = rng.between(-10_000, [10_000, 160_000][rng.below(2)])
    expect verdict(with_gap(plan, from, from + rng.below(50_000))) == "no_change"
  }
}

test "a current that takes three slow samples to show is found" {
  current: List<Step> = [Step { at: 54_937, size: 3.076 }]
  plan = Plan {
    rates: [(200.0, 160_000)],
    frequency_error: 0.0839,
    angle: 3.736,
    noise: 0.0,
    current,
  }

  expect find(plan.recording()) is :found(onset) and margin_holds(onset, 54_937)
}

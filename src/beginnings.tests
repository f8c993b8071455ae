// Draws faults whose true beginnings are known, and checks which recordings may set a clock.
import math { tau }
import random
import ./breakers
import ./circuit { Circuit, Witness }
import ./contacts { Choices }
import ./disturbance
import ./draws { Ranges, between, is_aligned_on, margin_holds, micros }
import ./finding { Doubt, Finding }
import ./three_phase { Relay, Wave, load, sag, supply, surge }
import ./timeline { Source }

fn per_cycle(relay: Relay) -> F64 { relay.rate / relay.line_hertz }

// The lead has room for a first beginning five cycles before the fault. The rate is steady, since
// the least gap between two beginnings is counted in samples. The clock is far from the other
// relay's in `is_told_false_order`.
const ranges = Ranges {
  per_cycle: :any_of([:whole(4, 11), :even(4.0, 12.0), :whole(12, 63), :even(12.0, 64.0)]),
  lead: :micros(170_000, 180_000),
  new_rate_chance: 0.0,
  new_rate_within: 5000,  // This only varies the length.
  tail: 155_000,
  fault: (1 << 30, 1 << 50),
}

fn any_fault(edit rng: random.Rng, until: Int) -> Wave {
  x_over_r = between(edit rng, -2.0, 4.0).exp()
  fault = surge(between(edit rng, 4000.0, 12_000.0), 0, until, x_over_r)
  Wave { ..fault, offset: if rng.chance(0.7) { 1.0 } else { rng.float() } }
}

// Half a cycle or more, even as the samples place it: a slow relay may take a few to show the first
// beginning. Most gaps are close to that, where two beginnings are hardest to tell from one.
fn any_gap(edit rng: random.Rng, relay: Relay) -> Int {
  samples = if per_cycle(relay) < 16.0 { 3.0 } else { 1.0 }
  micros(relay, 0.5 + samples / per_cycle(relay) + 4.0 * rng.float().powi(3))
}

fn finding(relay: Relay) -> Finding { disturbance.find(relay.recording()) }

fn has_one_beginning(relay: Relay) -> Bool { is_aligned_on(finding(relay), relay.fault) }

// Two beginnings is the last reason to be given, so a first one that can't be placed even when it's
// `alone` is reported as that.
fn expected(alone: Relay, doubt: Doubt) -> Finding {
  :unclear(
    if per_cycle(alone) < 12.0 and finding(alone) == :unclear(:blurred) { :blurred } else { doubt }
  )
}

// Joins `relay` with one that saw only the fault, and whose breaker opened `delay` after its own.
fn is_told_false_order(relay: Relay, delay: Int) -> Bool {
  opens = relay.opens + delay
  other = Relay { currents: [load(600.0, opens), surge(4000.0, 0, opens)], opens }
  sources = [relay, other].map(each => {
    Source { name: "relay", finding: finding(each), recording: each.recording() }
  })

  events = breakers.survey(timeline.align(sources), Choices {}).events
  [first, second] = events.sorted_by(event => event.opening.recording) else panic("both opened")
  second.opening.is_known_before(first.opening)
}

test "whatever comes before a much larger current, no false order is told" (seed: u64) {
  var rng = random.new(seed), relay = ranges.any_relay(edit rng)
  gap = any_gap(edit rng, relay)
  fault = any_fault(edit rng, 80_000)
  relay.currents = [load(100.0, 80_000)]
  match rng.below(3) {
    0 => relay.earth = [surge(10.0, -gap, 80_000, x_over_r: 0.1)]
    1 => relay.currents.push(surge(400.0, -gap, 80_000))
    else => relay.voltages = [supply(), sag(0.4, -gap, 80_000)]
  }

  alone = relay
  relay.currents.push(fault)
  expect not is_told_false_order(relay, gap / 4)
  expect finding(relay) == expected(alone, :two_faults)
}

test "a sag isn't missed before a fault, on one channel at four samples a cycle" {
  relay = Relay {
    angle: tau * F64(each(0..180)) / 360.0,
    lead: 170_400,
    samples: 66,
    rate: 200.0,
    phases: 1,
    currents: [load(100.0, 80_000), surge(4000.0, 0, 80_000)],
    voltages: [supply(), sag(0.4, -each(50_400, 52_000), 80_000)],
  }

  expect finding(relay) == :unclear(:two_faults)
}

test "a fault that grows isn't taken for two because a keener search finds it a little sooner" {
  fault = Circuit {
    line_hertz: 60.0,
    frequency_error: -0.2835,
    angle: 3.9796,
    harmonics: 0.04838,
    phases: [1],
    x_over_r: 3.41,
    source_share: 0.1825,
    growth: 41_169,
  }.fault()

  witness = Witness {
    has_voltages: false,
    load: 0.12665,
    lead: 77_740,
    rate: 1825.342,
    new_rate: (11_214, 4063.437),
  }

  expect is_aligned_on(disturbance.find(witness.recording(fault)), 0)
}

test "a first beginning that can't be placed is the reason given, with a second or without" {
  var relay = Relay {
    lead: 172_059,
    samples: 101,
    rate: 303.45875223813755,
    line_hertz: 60.0,
    angle: 0.7790690585278395,
    noise: 0.6154481341188537,
    seed: 16771243213945715569,
    phases: 1,
    currents: [load(100.0, 80_000), surge(400.0, -20_554, 80_000)],
  }

  expect finding(relay) == :unclear(:blurred)
  relay.currents.push(surge(4000.0, 0, 80_000))
  expect finding(relay) == :unclear(:blurred)
}

test "a fault that starts at once has one beginning, at any angle, offset and rate" (seed: u64) {
  var rng = random.new(seed), relay = ranges.any_relay(edit rng)
  cleared = rng.between(25_000, 150_000)
  relay.currents = [load(600.0 * rng.float(), cleared), any_fault(edit rng, cleared)]
  if rng.chance(0.7) {
    relay.voltages = [supply(), sag(rng.float().powi(2), 0, cleared)]
  }

  expect has_one_beginning(relay)
}

test "a fault that spreads to a third phase has one beginning" (seed: u64) {
  var rng = random.new(seed), relay = Relay { ..ranges.any_relay(edit rng), phases: 3 }
  from = any_gap(edit rng, relay)
  relay.currents = [load(200.0, 140_000)] + any_fault(edit rng, 140_000).spreading(from)
  relay.voltages = [supply()] + sag(0.4, 0, 140_000).spreading(from)
  expect has_one_beginning(relay)
}

fn each_angle() -> F64 { tau * F64(each(0..24)) / 24.0 }

test "a larger current is a second beginning after half a cycle, but not after a quarter" {
  (gap, is_aligned) = each((10_000, false), (5000, true))
  var relay = Relay { angle: each_angle(), rate: each(400.0, 1000.0, 4000.0), samples: 600 }
  relay.currents = [load(100.0, 80_000), surge(4000.0, 0, 80_000)]
  if each(true, false) {
    relay.earth = [surge(10.0, -gap, 80_000, x_over_r: 0.1)]
  } else {
    relay.currents.push(surge(400.0, -gap, 80_000))
  }

  expect if is_aligned {
    finding(relay) is :found(_)
  } else {
    finding(relay) is :unclear(:two_faults)
  }
}

test "a later current has to be over three times as large" {
  (times, from) = (each(2.9, 3.1), each(10_000, 30_000, 60_000))
  currents: List<Wave> = [
    Wave { peak: 200.0 },
    Wave { peak: 800.0, from: 0 },
    Wave { peak: 1000.0 * (times - 1.0), from },
  ]
  found = finding(Relay { angle: each_angle(), currents })
  expect if times < 3.0 { found is :found(_) } else { found is :unclear(:two_faults) }
}

test "missed readings as a fault begins don't make it two" {
  relay = Relay { angle: each_angle(), currents: [load(100.0, 80_000), surge(4000.0, 0, 80_000)] }
  var recording = relay.recording()
  (from, until) = each((62, 72), (73, 76), (53, 60))
  for edit analog in recording.analogs {
    for i in from..until { analog.values[i] = none }
  }

  expect disturbance.find(recording) is :found(_)
}

fn is_unaligned_by_sag(relay: Relay) -> Bool {
  finding(relay) is :unclear(doubt) and doubt.reason.starts_with("a voltage sag follows")
}

test "whatever current comes before a sag, no false order is told" (seed: u64) {
  var rng = random.new(seed), relay = ranges.any_relay(edit rng)
  gap = any_gap(edit rng, relay)
  phases = List.filled_by(rng.between(1, 3), phase => phase)
  relay.opens = rng.between(30_000 - gap, 100_000)
  relay.currents = [load(100.0, relay.opens)]
  fault = Wave { ..sag(between(edit rng, 0.25, 0.8), 0, 80_000), phases }
  relay.voltages = [supply()]
  if rng.chance(0.3) {
    relay.earth = [surge(10.0, -gap, relay.opens, x_over_r: 0.1)]
  } else {
    relay.currents.push(surge(400.0, -gap, relay.opens))
    if rng.chance(0.5) {
      relay.voltages.push(sag(0.05 * rng.float(), -gap, relay.opens))
    }
  }

  alone = relay
  relay.voltages.push(fault)
  expect not is_told_false_order(relay, gap / 4)
  expect finding(relay) == expected(alone, :later_sag)
}

test "a fault whose supply is cut has one beginning, however the poles open" (seed: u64) {
  var rng = random.new(seed), relay = ranges.any_relay(edit rng)
  fault = any_fault(edit rng, 0)
  cut = rng.between(25_000, 160_000)  // It may be as the recording ends.
  is_cleared_first = rng.chance(0.5)
  for phase in 0..3 {
    until = cut + micros(relay, 0.5 * rng.float())
    cleared = if is_cleared_first { 25_000 } else { until }
    relay.currents.push(Wave { ..load(200.0, until), phases: [phase] })
    relay.currents.push(Wave { ..fault, until: cleared, phases: [phase] })
    relay.voltages.push(Wave { ..supply(), until, phases: [phase] })
  }

  expect has_one_beginning(relay)
}

// Their motor starts `gap` before the fault, and `changes` are added to a healthy supply.
fn pumps(gap: Int, changes: List<Wave>) -> Relay {
  Relay {
    angle: each_angle(),
    lead: 170_400,
    samples: 320,
    currents: [load(100.0, 80_000), surge(400.0, -gap, 80_000)],
    voltages: [supply()] + changes,
  }
}

test "a sag is a second beginning after half a cycle, but not after a quarter" {
  depth = each(0.15, 0.4)
  expect is_unaligned_by_sag(pumps(10_000, [sag(depth, 0, 80_000)]))
  expect finding(pumps(5000, [sag(depth, 0, 80_000)])) is :found(_)
}

test "a sag counts even if it's brief, or the recording ends during it" {
  expect is_unaligned_by_sag(pumps(100_000, [sag(0.4, 0, 10_000)]))
  expect is_unaligned_by_sag(Relay { ..pumps(100_000, [sag(0.4, 0, 80_000)]), samples: 188 })
}

test "a slight dip or a swell isn't a sag" {
  expect finding(pumps(100_000, [sag(each(0.08, -0.3), 0, 80_000)])) is :found(_)
}

test "a sag isn't a second beginning if a voltage had already changed" {
  (depth, from) = each((0.3, -100_000), (-0.3, -50_000))
  earlier = Wave { ..sag(depth, from, 80_000), phases: [0] }
  expect finding(pumps(100_000, [earlier, sag(0.4, 0, 80_000)])) is :found(_)
}

test "a voltage that collapses while current flows wasn't cut by a breaker" {
  expect is_unaligned_by_sag(pumps(100_000, [sag(0.97, 0, 80_000)]))
}

test "after the current stops, a voltage that dies away was cut, but one that recovers sagged" {
  steps = List.filled_by(10, i => sag(0.1, 8000 * i, 1_000_000))
  currents: List<Wave> = [load(100.0, 0), surge(400.0, -100_000, 0)]
  expect finding(Relay { ..pumps(100_000, steps), currents }) is :found(_)
  recovering = steps.first_items(5).map(step => Wave { ..step, until: 80_000 })
  expect is_unaligned_by_sag(Relay { ..pumps(100_000, recovering), currents })
}

test "a voltage that drops as the breaker opens, and then runs down slowly, is taken for a sag" {
  run_down = List.filled_by(20, i => sag(0.005, 5000 * (i + 1), 1_000_000))
  currents: List<Wave> = [load(100.0, 0), surge(400.0, -100_000, 0)]
  relay = pumps(100_000, [sag(0.15, 0, 1_000_000)] + run_down)
  expect is_unaligned_by_sag(Relay { ..relay, currents })
}

test "a larger current is the reason given, if a sag comes with it" {
  var relay = pumps(each(20_000, 100_000), [sag(0.4, 0, 80_000)])
  relay.currents.push(surge(4000.0, 0, 80_000))
  expect finding(relay) == :unclear(:two_faults)
}

// Times are rounded, so half a cycle may hold just one of these samples.
test "a sag isn't taken for a cut because a slow relay read the voltage near zero" {
  currents: List<Wave> = [load(100.0, 0), surge(400.0, -100_000, 0)]
  relay = Relay { ..pumps(100_000, [sag(0.6, 0, 80_000)]), currents, line_hertz: 60.0, rate: 240.0 }
  expect is_unaligned_by_sag(Relay { ..relay, phases: 1, lead: 170_400 + 4167 * each(0..3) })
}

// This is a wrong answer, and one of README.md's limits. Looking further past a stray reading mends
// it, but unaligns more recordings that would otherwise be rightly aligned.
test "at five samples a cycle, a sag after a dip can pass for a stray reading" {
  relay = Relay {
    lead: 179_499,
    samples: 85,
    rate: 255.766,
    angle: 2.19004,
    phases: 1,
    currents: [load(100.0, -2217), surge(400.0, -52_734, -2217)],
    voltages: [supply(), sag(0.0487, -52_734, -2217), sag(0.2914, 0, 80_000)],
  }

  expect finding(relay) is :found(onset) and onset.latest == -50_475
}

test "a leak near the start of a recording isn't passed over for the fault that follows" {
  relay = Relay {
    angle: each_angle(),
    lead: 50_000 + each(15_000, 20_000, 25_000),
    currents: [load(100.0, 80_000), surge(4000.0, 0, 80_000)],
    earth: [surge(10.0, -50_000, 80_000, x_over_r: 0.1)],
  }

  expect finding(relay) == :unclear(:blurred)
}

test "a fault near the start of a recording isn't placed where it spreads to a third phase" {
  currents = [load(200.0, 100_000)] + surge(4000.0, 0, 100_000).spreading(40_000)
  expect finding(Relay { angle: each_angle(), lead: 20_000, currents }) == :unclear(:blurred)
}

// README.md's limit is a beginning in the first half cycle, when there's nothing to compare it
// with.
test "however soon the first beginning comes, a later stage isn't aligned" (seed: u64) {
  var rng = random.new(seed)
  for _ in 0..5 {
    var relay = Relay { ..ranges.any_relay(edit rng), phases: 3 }
    relay.lead = micros(relay, between(edit rng, 0.5, 2.5))
    (gap, end) = (any_gap(edit rng, relay), 200_000)
    fault = any_fault(edit rng, end)
    later = surge(4000.0, gap, end)
    relay.currents = [load(100.0, end)]
    match rng.below(4) {
      0 => relay.currents += fault.spreading(gap)
      1 => {
        relay.earth = [surge(10.0, 0, end, x_over_r: 0.1)]
        relay.currents.push(later)
      }
      2 => {
        relay.currents.push(surge(400.0, 0, end))
        relay.voltages = [supply(), sag(0.4, gap, end)]
      }
      else => {
        relay.voltages = [supply(), sag(between(edit rng, 0.25, 0.8), 0, end)]
        relay.currents.push(later)
      }
    }

    if finding(relay) is :found(onset) { expect margin_holds(onset, relay.fault) }
  }
}

test "two beginnings aren't aligned on the second, though both are in the first cycle and a half" {
  relay = Relay {
    angle: each_angle(),
    lead: each(12_000, 15_000, 18_000),
    currents: [load(100.0, 80_000), surge(4000.0, 11_000, 80_000)],
    earth: [surge(10.0, 0, 80_000, x_over_r: 0.1)],
  }

  expect finding(relay) is :unclear(_)
}

test "a stray reading or a load that stops, near the start, isn't a first beginning" {
  relay = Relay { currents: [load(100.0, 80_000), surge(4000.0, 0, 80_000)] }
  var recording = relay.recording()
  recording.analogs[0].values[each(0..40)] = 3000.0
  expect disturbance.find(recording) is :found(_)
  expect has_one_beginning(Relay { ..relay, earth: [load(10.0, -50_000)] })
}

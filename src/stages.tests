// Draws faults that come in two stages, and checks that none is aligned on its second.
import math { tau }
import random
import ./disturbance
import ./draws { Ranges, between, is_aligned_on, micros, sample_count, sometimes }
import ./recording { Recording }
import ./three_phase { NewRate, Relay, Wave, earth_fault, load, phase_fault, sag, supply, surge }

const draws_per_seed = 10
const end = 400_000

// These lean to the edges of what NOTES.md promises: four samples a cycle, three steady cycles,
// and a supply that's 1 Hz off. The tail has room for a second stage six cycles on.
const ranges = Ranges {
  per_cycle: :any_of([:exactly(4.0), :whole(4, 24), :mostly_low(4.0, 40.0, 3)]),
  lead: :cycles(:mostly_low(3.0, 7.0, 2)),
  new_rate_chance: 0.25,
  tail: 220_000,
  frequency_error: :any_of([
    :exactly(0.0),
    :exactly(-1.0),
    :exactly(1.0),
    :even(-1.0, 1.0),
    :even(-0.3, 0.3),
  ]),
  noise: :mostly_low(0.0, 20.0, 3),
  phases: [1, 3, 3, 3],
}

// It lowers phase A by at least `depth`.
fn any_sag(edit rng: random.Rng, depth: F64, until: Int) -> List<Wave> {
  match rng.below(5) {
    0 => earth_fault(depth, 0, until)
    1 => phase_fault(min(1.5 * depth, 1.0), 0, until, 0)
    2 => [sag(depth, 0, until)]
    else => [Wave { ..sag(depth, 0, until), phases: [0] }]
  }
}

// The first stage is a sag of 15% or more, for a cycle or longer. The second is on other phases, or
// is deeper, or draws a current.
fn any_two_stages(edit rng: random.Rng) -> Relay {
  var relay = ranges.any_relay(edit rng)
  depth = 0.15 + 0.45 * rng.float().powi(2)
  until = if rng.chance(0.3) { micros(relay, 1.0 + sometimes(edit rng, 0.0, 1.0)) } else { end }
  second = micros(relay, 1.0 + 5.0 * rng.float().powi(2))
  relay.voltages = [
    Wave {
      ..supply(),
      third_harmonic: sometimes(edit rng, 0.0, 0.01),
      fifth_harmonic: sometimes(edit rng, 0.0, 0.015),
    },
  ] + any_sag(edit rng, depth, until)
  if rng.chance(0.3) { relay.currents = [load(200.0, end)] }
  match rng.below(4) {
    0 => relay.currents = [load(200.0, end), surge(4000.0, second, end)]
    1 => relay.voltages.push(sag(between(edit rng, 0.2, 1.0) * (0.9 - depth), second, end))
    else => {
      phases = List.filled_by(rng.between(1, 2), i => i + 1)
      relay.voltages.push(Wave { ..sag(between(edit rng, 0.15, 0.8), second, end), phases })
    }
  }

  relay
}

// Every channel misses up to a cycle of readings, at the fault or in the cycle before it.
fn with_gap(edit rng: random.Rng, relay: Relay) -> Recording {
  var recording = relay.recording()
  from = rng.between(-20_000, 0)
  until = from + micros(relay, rng.float())
  for edit analog in recording.analogs {
    for i, at in recording.times {
      if from <= at < until { analog.values[i] = none }
    }
  }

  recording
}

fn is_aligned_late(recording: Recording) -> Bool {
  disturbance.find(recording) is :found(onset) and onset.earliest > 0
}

test "a sag of 15% is never passed over for a later stage" (seed: u64) {
  var rng = random.new(seed)
  for _ in 0..draws_per_seed {
    expect not is_aligned_late(any_two_stages(edit rng).recording())
  }
}

test "a lasting sag isn't passed over because its first readings were missed" (seed: u64) {
  var rng = random.new(seed)
  for _ in 0..draws_per_seed {
    var relay = ranges.any_relay(edit rng)
    first = any_sag(edit rng, between(edit rng, 0.15, 0.6), end)
    relay.voltages = [supply()] + first + [Wave { ..sag(0.4, 60_000, end), phases: [1] }]
    relay.currents = [load(200.0, end), surge(4000.0, 60_000, end)]
    expect not is_aligned_late(with_gap(edit rng, relay))
  }
}

test "a fault's current isn't passed over because its first readings were missed" (seed: u64) {
  var rng = random.new(seed)
  for _ in 0..draws_per_seed {
    currents = [load(200.0, end)] + surge(2000.0, 0, end).spreading(60_000)
    expect not is_aligned_late(with_gap(edit rng, Relay { ..ranges.any_relay(edit rng), currents }))
  }
}

fn spreading(depth: F64) -> List<Wave> {
  [
    supply(),
    Wave { ..sag(depth, 0, end), phases: [0] },
    Wave { ..sag(0.5, 60_000, end), phases: [1] },
  ]
}

test "a sag that takes up to three cycles to grow isn't passed over for a later stage" {
  (angle, growth) = (tau * F64(each(0..6)) / 12.0, each(10_000, 30_000, 60_000))
  steps = List.filled_by(15, i => Wave { ..sag(0.01, growth * i / 15, end), phases: [0] })
  voltages = [supply()] + steps + [Wave { ..sag(0.5, 100_000, end), phases: [1] }]
  found = disturbance.find(Relay { angle, voltages }.recording())
  expect not (found is :found(onset) and onset.earliest > growth)
}

test "a sag in a relay's RMS values isn't passed over for a later stage" {
  (angle, rate) = (tau * F64(each(0..12)) / 24.0, each(200.0, 1000.0))
  relay = Relay { angle, rate, is_rms: true, voltages: spreading(each(0.15, 0.3)) }
  expect not is_aligned_late(relay.recording())
}

// The tests above would pass if nothing were aligned.
test "a sag of a fifth is aligned on its first stage, within 1 Hz of the line frequency" {
  (angle, frequency_error) = (tau * F64(each(0..12)) / 24.0, each(-1.0, -0.2, 0.0, 0.5))
  (rate, spreads) = (each(200.0, 1000.0), each(false, true))
  voltages = spreading(0.2).first_items(if spreads { 3 } else { 2 })
  found = disturbance.find(Relay { angle, rate, frequency_error, voltages }.recording())

  // At four samples a cycle the first sag can pass for a mere dip, which makes two beginnings.
  if rate == 200.0 and spreads and found == :unclear(:later_sag) { return }
  expect is_aligned_on(found, 0)
}

test "a neutral's noise isn't a first stage, however long it goes on" {
  relay = Relay { lead: 2_000_000, samples: 430, rate: 200.0, noise: 3.0, seed: u64(each(0..10)) }
  supplied = Wave { ..supply(), from: -3_000_000 }
  var recording = Relay { ..relay, voltages: [supplied, sag(0.4, 0, end)] }.recording()
  neutral = Relay { ..relay, phases: 1, voltages: [Wave { ..supplied, peak: 50.0 }] }
  recording.analogs += neutral.recording().analogs
  expect disturbance.find(recording) is :found(_)
}

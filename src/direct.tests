// Draws DC channels beside the supply's, and checks which of them have a say in the finding.
import math { tau }
import random
import ./disturbance
import ./draws { Ranges, between, is_aligned_on, sample_count }
import ./recording { Analog, Recording }
import ./three_phase {
  Direct, NewRate, Relay, Wave, battery, earth_fault, load, sag, supply, surge, trip_coil,
}

const draws_per_seed = 5

// The noise can pass the seven counts under which an idle channel is always DC.
const ranges = Ranges {
  per_cycle: :even_by_ratio(4.0, 40.0),
  new_rate_within: 40_000,
  tail: 170_000,
  noise: :mostly_low(0.0, 3.0, 2),
}

// It sees a fault begin, or only end, or a leak, or a sag, or nothing.
fn any_witness(edit rng: random.Rng) -> Relay {
  var relay = ranges.any_relay(edit rng)
  (from, until) = ([0, -300_000][rng.below(2)], rng.between(40_000, 100_000))
  match rng.below(5) {
    0 => relay.currents = [load(200.0, until), surge(4000.0, from, until)]
    1 => relay.earth = [surge(2.0, from, until, x_over_r: 0.1)]
    2 => relay.voltages = [supply()] + earth_fault(0.6, from, until)
    3 => {
      relay.currents = [load(200.0, until), surge(4000.0, from, until)]
      relay.voltages = [supply(), sag(0.4, from, until)]
    }
    else => relay.voltages = [supply()]
  }

  relay
}

// A coil or a battery, wired either way round, with noise and perhaps missed readings. One that's
// well away from zero for long enough may also have hum, a zero that's a little out, and one stray
// reading.
fn any_direct(edit rng: random.Rng, relay: Relay) -> Analog {
  from = rng.between(-60_000, 60_000)
  until = from + rng.below(150_000)
  direct = match rng.below(4) {
    0 => battery(110.0, 110.0 * rng.float(), from, until)
    1 => trip_coil(0.0, from, until)
    else => trip_coil(between(edit rng, 2.0, 20.0), from, until)
  }

  bare = Relay { ..relay, currents: [], earth: [], voltages: [], seed: rng.next() }
  is_plain = direct.level > 0.0 and until - from > 50_000
  noise = rng.float() * if is_plain { direct.level / 2.0 } else { 1.5 }  // A count is a hundredth.
  recording = Relay { ..bare, direct: [direct], noise }.recording()
  var analog = recording.analogs[0]
  (hum, zero) = (0.01 * rng.float(), between(edit rng, -0.01, 0.01))
  (side, missed) = ([1.0, -1.0][rng.below(2)], [0.0, 0.03][rng.below(2)])
  for i, at in recording.times {
    var reading = analog.values[i] else panic("none is missed")
    if is_plain {
      reading += direct.level * (zero + hum * (tau * F64(at) / 20_000.0).sin())
    }

    analog.values[i] = if rng.chance(missed) { none } else { side * reading }
  }

  if is_plain and rng.chance(0.3) {
    analog.values[rng.below(relay.samples)] = -side * direct.level * 3.0 * rng.float()
  }

  analog
}

test "adding a trip coil or a battery to an AC recording never changes its finding" (seed: u64) {
  var rng = random.new(seed)
  for _ in 0..draws_per_seed {
    relay = any_witness(edit rng)
    var recording = relay.recording()
    without = disturbance.find(recording)
    for _ in 0..rng.between(1, 3) {
      var analogs = copy recording.analogs
      analogs.insert(rng.below(analogs.size + 1), any_direct(edit rng, relay))
      recording.analogs = analogs
      expect disturbance.find(recording) == without
    }
  }
}

test "a noisy coil doesn't change the finding, if it's idle or has only a brief pulse" {
  relay = Relay {
    noise: each(3.0, 10.0, 40.0),
    seed: u64(each(0..10)),
    earth: [surge(20.0, -300_000, 100_000)],
  }

  coil = trip_coil(each(0.0, 20.0, -20.0), 0, 15_000)
  expect disturbance.find(Relay { ..relay, direct: [coil] }.recording())
    == disturbance.find(relay.recording())
}

// The tests above would pass if every channel but one were passed over. About one draw in 600,000
// here still is, at under five samples a cycle, which is a limit in README.md. A long search can
// also find a draw whose frequency is mismeasured without the voltages, as in frequency.tests.
test "a current counts as AC, however small, brief, distorted or offset it is" (seed: u64) {
  var rng = random.new(seed)
  for _ in 0..draws_per_seed {
    amperes = 15.0 * 800.0.pow(rng.float())
    fault = surge(amperes, 0, rng.between(25_000, 250_000), between(edit rng, -2.0, 4.0).exp())
    steady = Wave { ..load(0.2 * amperes * rng.float().powi(3), 250_000), third_harmonic: 0.1 }
    relay = Relay { ..ranges.any_relay(edit rng), phases: 1, noise: 0.0, currents: [steady, fault] }
    alone = relay.recording()
    readings = alone.analogs[0].values.filter_map(value => value)

    // A few samples of a fault that's fully offset can all be on one side of zero.
    if not (readings.any(each => each > 7.0) and readings.any(each => each < -7.0)) { continue }
    expect disturbance.find(Relay { ..relay, voltages: [supply()] }.recording())
      == disturbance.find(alone)
  }
}

test "a current is AC though its offset is still dying away for most of the recording" {
  currents: List<Wave> = [load(30.0, 250_000), surge(8000.0, 0, each(130_000, 160_000), 50.0)]
  relay = Relay { angle: tau * F64(each(0..12)) / 12.0, samples: 240, phases: 1, currents }
  expect disturbance.find(Relay { ..relay, voltages: [supply()] }.recording()) is :found(_)
}

test "an offset current is AC though it fills a slow relay's recording, on a feeder that was idle" {
  currents: List<Wave> = [surge(757.0, 0, 160_186, 41.6)]
  relay = Relay { angle: 2.6603, rate: 229.436, samples: 58, lead: 75_078, phases: 1, currents }

  expect disturbance.find(Relay { ..relay, voltages: [supply()] }.recording())
    == disturbance.find(relay.recording())
}

test "a stray reading in the middle of a coil's pulse doesn't make it AC" {
  relay = Relay { voltages: [supply()], direct: [trip_coil(5.0, 0, 40_000)] }
  var recording = relay.recording()
  recording.analogs[3].values[93] = -10.0
  expect disturbance.find(recording) == :unclear(:no_change)
}

test "an idle channel's noise isn't AC, so it doesn't displace RMS values" {
  rms = Relay { currents: [load(200.0, 80_000), surge(4000.0, 0, 80_000)], is_rms: true }
  idle = Relay { earth: [load(0.0, 0)], noise: each(0.0, 1.0, 3.0, 20.0), seed: u64(each(0..10)) }
  analogs = rms.recording().analogs + idle.recording().analogs
  expect is_aligned_on(disturbance.find(Recording { ..rms.recording(), analogs }), 0)
}

test "an alternating channel in another unit doesn't displace RMS values" {
  rms = Relay { currents: [load(200.0, 80_000), surge(4000.0, 0, 80_000)], is_rms: true }
  other = Analog { ..Relay { voltages: [supply()] }.recording().analogs[0], unit: :other("mm/s") }
  analogs = rms.recording().analogs + [other]
  expect disturbance.find(Recording { ..rms.recording(), analogs }) is :found(_)
}

// This is a wrong answer, and one of README.md's limits.
test "a leak that stays on one side of zero is passed over, like a trip coil" {
  relay = Relay { lead: 120_400, currents: [load(100.0, 80_000), surge(4000.0, 0, 80_000)] }
  var recording =
    Relay { ..relay, earth: [surge(10.0, -50_000, 80_000, x_over_r: 0.1)] }.recording()
  expect disturbance.find(recording) == :unclear(:two_faults)
  for i in 0..relay.samples {
    if edit recording.analogs[3].values[i] is some(value) { value = max(value, 0.0) }
  }

  expect disturbance.find(recording) == disturbance.find(relay.recording())
}

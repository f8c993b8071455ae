// Every known order rests on the fault's having begun within each recording's margin. These tests
// try that on faults and relays that the margins weren't tuned on.
import math { tau }
import random
import ./circuit { Circuit, Fault, Witness }
import ./disturbance
import ./draws { between, is_aligned_on, margin_holds, sometimes }
import ./finding { Finding }

const witnesses = 4  // for each fault

fn bolted_fault(edit rng: random.Rng) -> Circuit {
  first = rng.below(3)
  Circuit {
    line_hertz: [50.0, 60.0][rng.below(2)],
    angle: tau * rng.float(),
    phases: List.filled_by(rng.between(1, 3), i => (first + i) % 3),
    x_over_r: between(edit rng, 0.0, 3.5).exp(),
    source_share: between(edit rng, 0.15, 0.85),
  }
}

// It may have resistance or take up to 10 ms to grow, on a supply that's distorted or off its
// frequency.
fn any_fault(edit rng: random.Rng) -> Circuit {
  Circuit {
    ..bolted_fault(edit rng),
    frequency_error: sometimes(edit rng, -0.3, 0.3),
    harmonics: sometimes(edit rng, 0.0, 0.06),
    resistance: sometimes(edit rng, 0.0, 5.0),
    growth: rng.below([1, 2000, 10_000][rng.below(3)]),
  }
}

fn any_rate(edit rng: random.Rng, circuit: Circuit, least_per_cycle: F64) -> F64 {
  per_cycle = least_per_cycle * (128.0 / least_per_cycle).pow(rng.float())
  circuit.line_hertz * if rng.chance(0.5) { per_cycle.floor() } else { per_cycle }
}

// It may be noisy, skewed or clipped, miss readings, and raise or lower its rate near the fault.
fn any_witness(edit rng: random.Rng, circuit: Circuit) -> Witness {
  (channels, changes_rate) = (rng.below(3), rng.chance(0.5))

  // README.md's limit on harmonics, which has tests of its own below.
  slowest = if circuit.harmonics > 0.025 { 12.0 } else { 4.0 }
  new_rate = (rng.between(-30_000, 30_000), any_rate(edit rng, circuit, slowest))
  Witness {
    carries_fault: rng.chance(0.5),
    has_currents: channels != 0,
    has_voltages: channels != 1,
    load: between(edit rng, 0.02, 0.2),
    lead: rng.between(60_000, 80_000),
    rate: any_rate(edit rng, circuit, slowest),
    new_rate: if changes_rate { new_rate } else { none },
    noise: sometimes(edit rng, 0.0, 0.01),
    skew: rng.below([1, 150][rng.below(2)]),
    full_scale: between(edit rng, 0.3, 3.0),
    missed: sometimes(edit rng, 0.0, 0.03),
    seed: rng.next(),
  }
}

fn finding(fault: Fault, witness: Witness) -> Finding { disturbance.find(witness.recording(fault)) }

test "if a recording is aligned, the fault began within its margin" (seed: u64) {
  var rng = random.new(seed)
  fault = any_fault(edit rng).fault()
  for _ in 0..witnesses {
    if finding(fault, any_witness(edit rng, fault.circuit)) is :found(onset) {
      expect margin_holds(onset, 0)
    }
  }
}

// Just before a voltage zero, an arc may go out and strike again, and a ringing bus may not move
// until the voltage has turned. The samples then show nothing of the first moments.
test "an arc or a ringing bus began at most a millisecond before its margin" (seed: u64) {
  var rng = random.new(seed), circuit = any_fault(edit rng)
  circuit.arc = sometimes(edit rng, 0.02, 0.15)
  if circuit.arc == 0.0 or rng.chance(0.5) {
    circuit.ringing_hertz = between(edit rng, 300.0, 2000.0)
  }

  fault = circuit.fault()
  for _ in 0..witnesses {
    if finding(fault, any_witness(edit rng, circuit)) is :found(onset) {
      expect onset.earliest - 1000 <= fault.struck() <= onset.latest
    }
  }
}

// A slow relay may see nothing of such a fault's first cycle or so.
test "a fault that grows for longer is placed between its beginning and its full size" (seed: u64) {
  var rng = random.new(seed), circuit = any_fault(edit rng)
  circuit.arc = sometimes(edit rng, 0.02, 0.15)
  circuit.growth = rng.between(10_000, 60_000)
  fault = circuit.fault()
  for _ in 0..witnesses {
    if finding(fault, any_witness(edit rng, circuit)) is :found(onset) {
      expect fault.struck() <= onset.latest and onset.earliest <= circuit.growth
    }
  }
}

// The tests above would pass if nothing were aligned, or if every margin were huge.
test "a relay that carries a bolted fault places it within half a cycle" (seed: u64) {
  var rng = random.new(seed)
  circuit = Circuit { ..bolted_fault(edit rng), arc: sometimes(edit rng, 0.02, 0.15) }
  witness = Witness { rate: any_rate(edit rng, circuit, 16.0), has_voltages: rng.chance(0.5) }
  expect finding(circuit.fault(), witness) is :found(onset)
    and F64(onset.width()) < 0.5e6 / circuit.line_hertz
}

// What the relay records if one reading of its first channel, the last before a time, is `off` by
// a share of that channel's healthy peak.
fn with_stray(fault: Fault, witness: Witness, before: Int, off: F64) -> Finding {
  var recording = witness.recording(fault)
  healthy = if witness.has_currents { 10_000.0 * witness.load } else { 8981.0 }
  sample = recording.times.partition_point(time => time < before) - 1
  if edit recording.analogs[0].values[sample] is some(value) { value += off * healthy }
  disturbance.find(recording)
}

test "a stray reading doesn't put the margin before a fault that comes over a cycle later" {
  fault = Circuit { line_hertz: 60.0, phases: [0, 1, 2] }.fault()
  expect is_aligned_on(
    with_stray(fault, Witness { has_currents: false }, -each(18_000, 21_000, 24_000), 0.45),
    0,
  )
}

// README.md's limit is a stray reading in the last two samples, which looks just like the fault.
test "wherever a stray reading comes, the fault began within its margin" (seed: u64) {
  var rng = random.new(seed)
  fault = bolted_fault(edit rng).fault()
  for _ in 0..witnesses {
    rate = any_rate(edit rng, fault.circuit, 4.0)
    witness = Witness { has_currents: rng.chance(0.5), lead: rng.between(90_000, 100_000), rate }
    two_samples = (2e6 / rate).ceil().to_int(0, 10_000) else panic("it's four a cycle or more")
    before = -rng.between(two_samples, 45_000)
    if with_stray(fault, witness, before, between(edit rng, -3.0, 3.0)) is :found(onset) {
      expect margin_holds(onset, 0)
    }
  }
}

// It goes from one number of samples a cycle to another, within a cycle and a half of the fault.
fn changing_witness(edit rng: random.Rng, circuit: Circuit, from: F64, to: F64) -> Witness {
  Witness {
    ..any_witness(edit rng, circuit),
    rate: from * circuit.line_hertz,
    new_rate: (rng.between(-30_000, 30_000), to * circuit.line_hertz),
  }
}

// The seeds are fixed, since about one margin in 3,000 still misses. That's a limit in README.md.
test "strong harmonics don't put the margin off the fault, as a slow relay speeds up" {
  var aligned = 0
  for seed in 0..100 {
    var rng = random.new(u64(seed))
    circuit = Circuit { ..any_fault(edit rng), harmonics: between(edit rng, 0.03, 0.06) }
    fault = circuit.fault()
    for _ in 0..witnesses {
      (from, to) = (F64(rng.between(4, 11)), between(edit rng, 12.0, 64.0))
      if finding(fault, changing_witness(edit rng, circuit, from, to)) is :found(onset) {
        expect margin_holds(onset, 0)
        aligned += 1
      }
    }
  }

  expect aligned > 100
}

test "strong harmonics unalign a slow relay that speeds up over half a cycle before the fault" {
  fault = Circuit { angle: 5.76, harmonics: 0.05, phases: [1, 2] }.fault()
  witness = Witness { has_currents: false, lead: 62_000, rate: 200.0, new_rate: (-12_000, 4000.0) }
  expect finding(fault, witness) == :unclear(:blurred)
}

test "a change of rate unaligns just the margins that span a slow relay's speeding up" (seed: u64) {
  var rng = random.new(seed)
  fault = any_fault(edit rng).fault()
  for _ in 0..witnesses {
    from = [4.0, 11.9, 12.0, F64(rng.between(40, 160)) / 10.0][rng.below(4)]
    to = [from, from + 0.1, 32.0, F64(rng.between(40, 160)) / 10.0][rng.below(4)]
    witness = changing_witness(edit rng, fault.circuit, from, to)
    recording = witness.recording(fault)
    change = witness.new_rate?.0 else panic("it has one")
    last_slow = recording.times.first_where(at => at >= change) else panic("it goes on")
    if last_slow == change { continue }  // Rounding decides which rate follows that sample.

    var expected = disturbance.find_ignoring_speed_up(recording)
    if expected is :found(onset)
        and from < 12.0
        and to > from + 0.05
        and onset.earliest <= last_slow < onset.latest {
      expected = :unclear(:blurred)
    }

    expect disturbance.find(recording) == expected
  }
}

// The rest are margins that miss the fault. They're README.md's limits on it, so change those too
// if one is mended.
test "strong harmonics can put the margin before the fault, if a slow rate has just fallen" {
  fault = Circuit { angle: 1.0, harmonics: 0.05, phases: [1, 2] }.fault()
  witness = Witness { has_currents: false, lead: 62_000, rate: 400.0, new_rate: (-12_000, 240.0) }
  expect finding(fault, witness) is :found(onset) and onset.latest == -7833
}

test "strong harmonics can put the margin before the fault at a steady slow rate, though rarely" {
  fault = Circuit {
    frequency_error: -0.11685,
    angle: 1.73093,
    harmonics: 0.05159,
    phases: [2],
    x_over_r: 12.1,
    source_share: 0.625,
    resistance: 0.142,
  }.fault()

  witness = Witness { carries_fault: false, load: 0.10632, lead: 74_187, rate: 268.10643, skew: 22 }
  expect finding(fault, witness) is :found(onset) and onset.latest == -36_822
}

test "an arc that goes out and strikes again can begin before its margin" {
  fault = Circuit {
    angle: 1.8821,
    phases: [1],
    x_over_r: 18.7,
    resistance: 3.5,
    arc: 0.144,
    growth: 1100,
  }.fault()

  witness = Witness { has_voltages: false, lead: 70_008, rate: 4926.5 }
  expect finding(fault, witness) is :found(onset) and onset.earliest > fault.struck()
}

test "a slow relay that sees only the sag can miss the start of an arc that grows slowly" {
  fault = Circuit {
    angle: 1.3928,
    x_over_r: 7.76,
    source_share: 0.634,
    arc: 0.077,
    growth: 48_450,
  }.fault()

  witness = Witness { has_currents: false, lead: 77_773, rate: 395.0 }
  expect finding(fault, witness) is :found(onset) and onset.earliest > fault.struck()
}

// Draws faults that begin or end at a known time, and checks that neither is taken for the other.
import math { tau }
import random
import ./circuit { Circuit, Witness }
import ./disturbance
import ./draws { Ranges, between, is_aligned_on, sample_count }
import ./recording { Analog, Recording }
import ./three_phase { NewRate, Relay, Wave, earth_fault, load, phase_fault, sag, supply, surge }

const draws_per_seed = 5  // A wrong answer may need a narrow range of angles.
const clear_depth = 0.2   // A shallower fault may not show as a clear change.

// It takes more than one phase to tell an end. Most rates are slow, which makes that hardest.
const ranges = Ranges {
  per_cycle: :any_of([
    :any_of([:exactly(4.0), :exactly(8.0), :exactly(12.0), :exactly(16.0)]),
    :whole(4, 32),
    :mostly_low(4.0, 64.0, 3),
  ]),
  tail: 140_000,
  phases: [3],
}

// What a fault adds to the supply's voltages, and the current that it draws.
data Fault { voltages: List<Wave>, current: Wave }

// A fault to earth, between two phases, or on one, two or three.
fn any_fault(edit rng: random.Rng, depth: F64, from: Int, until: Int) -> Fault {
  phase = rng.below(3)
  (count, voltages) = match rng.below(5) {
    0 | 1 => (0, earth_fault(depth, from, until, phase, lag: 0.5 * (1.0 - depth) * rng.float()))
    2 => (2, phase_fault(depth, from, until, phase))
    else => {
      sagging = List.filled_by(rng.between(1, 3), i => (phase + i) % 3)
      lag = (1.0 - depth) * between(edit rng, -0.5, 0.5)
      (sagging.size, sagging.map(each => Wave { ..sag(depth, from, until), phases: [each], lag }))
    }
  }

  amperes = if count == 0 { 10.0 } else { 400.0 * 20.0.pow(rng.float()) }
  phases = List.filled_by(max(count, 1), i => (phase + i) % 3)
  Fault { voltages, current: Wave { ..surge(amperes, from, until), phases } }
}

// It sees all three voltages. Its currents, if it has any, may be steady, follow the voltages or
// feed the fault, until its own breaker opens. On an idle feeder they're only noise.
fn any_witness(edit rng: random.Rng, fault: Fault) -> Relay {
  steady = load(200.0, max(fault.current.until, 0) + rng.between(0, 60_000))
  currents: List<Wave> = match rng.below(5) {
    0 => []
    1 => [steady]
    2 => [steady] + fault.voltages.map(wave => {
      Wave { ..wave, peak: wave.peak * steady.peak / supply().peak, lag: wave.lag + steady.lag }
    })
    3 => [steady, fault.current]
    else => [Wave { ..steady, peak: 0.0 }]
  }

  Relay { ..ranges.any_relay(edit rng), currents, voltages: [supply()] + fault.voltages }
}

// A voltage channel, as the share that it takes of each phase.
type Wiring = [F64; 3]

const three_phases: List<Wiring> = [[1.0, 0.0, 0.0], [0.0, 1.0, 0.0], [0.0, 0.0, 1.0]]
const neutral: Wiring = [1.0, 1.0, 1.0]

// What the relay records if it has these voltage channels in place of its three phases.
fn rewired(relay: Relay, channels: [Wiring]) -> Recording {
  recording = relay.recording()
  phases = recording.analogs.filter(analog => analog.unit is :volts)
  var analogs = recording.analogs.filter(analog => analog.unit is not :volts)
  for shares in channels {
    values = List.filled_by(relay.samples, i => {
      some([0, 1, 2].sum(p => shares[p] * (phases[p].values[i] else panic("none is missed"))))
    })

    analogs.push(Analog { ..phases[0], values })
  }

  Recording { ..recording, analogs }
}

// Three phases that are a little unequal, with any one extra or oddity that a relay may have.
fn any_channels(edit rng: random.Rng) -> List<Wiring> {
  lines: List<Wiring> = [[1.0, -1.0, 0.0], [0.0, 1.0, -1.0], [-1.0, 0.0, 1.0]]
  var channels = three_phases
  match rng.below(8) {
    0 => channels.push(neutral)
    1 => channels.push([1.0 / 3.0; 3])
    2 => channels.push(three_phases[0])
    3 => channels.push(lines[0])
    4 => channels.extend(lines)
    5 => channels[2] = [0.0, 0.0, -1.0]
    else => {}
  }

  for phase in 0..3 {
    gain = between(edit rng, 0.98, 1.02)
    for edit shares in channels { shares[phase] *= gain }
  }

  channels
}

fn is_called_an_opening(recording: Recording) -> Bool {
  disturbance.find(recording) == :unclear(:not_a_fault)
}

fn may_set_a_clock(recording: Recording) -> Bool { disturbance.find(recording) is :found(_) }

test "a fault's end never sets a clock" (seed: u64) {
  var rng = random.new(seed)
  for _ in 0..draws_per_seed {
    depth = between(edit rng, 0.12, 1.0)
    fault = any_fault(edit rng, depth, -300_000, 0)
    channels = any_channels(edit rng)
    recording = rewired(any_witness(edit rng, fault), channels)
    expect not may_set_a_clock(recording)
    if depth >= clear_depth { expect is_called_an_opening(recording) }
  }
}

test "the end of a fault's current is called an opening" (seed: u64) {
  var rng = random.new(seed)
  for _ in 0..draws_per_seed {
    currents: List<Wave> = [
      load(200.0, 200_000),
      surge(between(edit rng, 300.0, 1200.0), -300_000, 0),
    ]
    relay = Relay { ..ranges.any_relay(edit rng), currents, phases: rng.between(1, 3) }
    expect is_called_an_opening(relay.recording())
  }
}

fn is_aligned_truly(recording: Recording) -> Bool { is_aligned_on(disturbance.find(recording), 0) }

// A slow relay that speeds up near the fault may be left unaligned for that alone, as margins.tests
// checks. Its readings still have to place the fault.
fn is_placed_truly(recording: Recording) -> Bool {
  is_aligned_on(disturbance.find_ignoring_speed_up(recording), 0)
}

// With so few samples, the margin can be over two cycles, which is a reason of its own.
fn is_slow(relay: Relay) -> Bool {
  min(relay.rate, relay.new_rate?.rate else relay.rate) < 6.0 * relay.line_hertz
}

fn is_too_slow_to_place(relay: Relay, channels: [Wiring]) -> Bool {
  is_slow(relay)
    and disturbance.find_ignoring_speed_up(rewired(relay, channels)) == :unclear(:blurred)
}

test "a fault's beginning is aligned, and never called an opening" (seed: u64) {
  var rng = random.new(seed)
  for _ in 0..draws_per_seed {
    (depth, until) = (between(edit rng, clear_depth, 0.88), rng.between(25_000, 150_000))
    fault = any_fault(edit rng, depth, 0, until)
    bystander = Relay { ..ranges.any_relay(edit rng), voltages: [supply()] + fault.voltages }
    feeder = Relay { ..bystander, currents: [surge(4000.0, 0, until)] }
    channels = any_channels(edit rng)
    expect is_placed_truly(rewired(feeder, channels))
    if not is_too_slow_to_place(bystander, channels) {
      expect is_placed_truly(rewired(bystander, channels))
    }

    expect not is_called_an_opening(rewired(any_witness(edit rng, fault), channels))
  }
}

test "an earth fault isn't missed because its first sample is near zero" {
  (line_hertz, angle) = (each(50.0, 60.0), tau * F64(each(0..48)) / 48.0)
  currents: List<Wave> = [load(100.0, 110_000)]
  relay = Relay { line_hertz, angle, rate: 4.0 * line_hertz, samples: 56, currents }
  beginning = Relay { ..relay, voltages: [supply()] + earth_fault(0.4, 0, 80_000) }
  end = Relay { ..relay, voltages: [supply()] + earth_fault(0.4, -300_000, 0) }
  expect is_aligned_truly(beginning.recording())
  expect is_called_an_opening(Relay { ..end, currents: [] }.recording())
}

test "an earth fault isn't missed because the rate rises a cycle into it" {
  relay = Relay {
    angle: tau * F64(each(0..48)) / 48.0,
    rate: 200.0,
    new_rate: NewRate { after: 20, rate: 1600.0 },
    voltages: [supply()] + earth_fault(0.4, 0, 80_000),
  }

  expect is_aligned_truly(relay.recording())
}

// An ordinary relay, whose voltages have had these added to them.
fn watching(changes: List<Wave>) -> Relay { Relay { voltages: [supply()] + changes } }

test "an earth fault's end is known, though the neutral's voltage matched two phases" {
  relay = watching(earth_fault(0.42, -300_000, 0))
  expect is_called_an_opening(rewired(relay, three_phases + [neutral]))
}

test "a slight earth fault's end is known, though the neutral's voltage falls" {
  relay = watching(earth_fault(0.05, -300_000, 0))
  expect is_called_an_opening(rewired(relay, three_phases + [neutral]))
}

test "two phases are enough to tell an earth fault's beginning from its end" {
  (phase, channels) = (each(0..3), three_phases.first_items(2))
  expect is_called_an_opening(rewired(watching(earth_fault(0.9, -300_000, 0, phase)), channels))
  expect is_aligned_truly(rewired(watching(earth_fault(0.9, 0, 80_000, phase)), channels))
}

test "a close fault's end is known, though the voltages and currents rise from almost nothing" {
  steady = load(200.0, 80_000)
  currents: List<Wave> = [steady, Wave { ..steady, peak: -0.95 * steady.peak, until: 0 }]
  expect is_called_an_opening(Relay { ..watching([sag(0.95, -300_000, 0)]), currents }.recording())
}

test "a slight sag's end is known on a phase that's wired backwards" {
  steady = load(200.0, 80_000)
  relay = Relay {
    ..watching([Wave { ..sag(0.13, -300_000, 0), phases: [2] }]),
    currents: [steady, Wave { ..steady, peak: -0.13 * steady.peak, until: 0, phases: [2] }],
  }

  expect is_called_an_opening(rewired(relay, [three_phases[0], three_phases[1], [0.0, 0.0, -1.0]]))
}

// The relay's currents read zero, but for a single count at `sample`.
fn with_flicker(relay: Relay, sample: Int) -> Recording {
  var recording = Relay { ..relay, currents: [load(0.0, 0)] }.recording()
  recording.analogs[0].values[sample] = 1.0
  recording
}

test "a flicker on an idle feeder is neither a fault nor an opening" {
  sample = each(40..90)
  cut = Relay { voltages: [Wave { ..supply(), until: 0 }] + earth_fault(0.9, -300_000, 0) }
  expect is_called_an_opening(with_flicker(cut, sample))
  expect is_aligned_truly(with_flicker(watching([sag(0.7, 0, 80_000)]), sample))
}

test "a change of rate isn't a disturbance, though it changes how a harmonic is sampled" {
  distorted: List<Wave> = [Wave { ..supply(), third_harmonic: 0.01 }]
  new_rate = NewRate { after: each(17..29), rate: 1600.0 }
  relay = Relay { angle: tau * F64(each(0..6)) / 18.0, rate: 400.0, new_rate }
  beginning = Relay { ..relay, voltages: distorted + earth_fault(0.9, 0, 80_000) }
  end = Relay { ..relay, voltages: distorted + earth_fault(0.9, -300_000, 0) }
  expect disturbance.find_ignoring_speed_up(rewired(beginning, three_phases + [neutral]))
    is :found(_)
  expect is_called_an_opening(rewired(end, three_phases + [neutral]))
}

test "a sag isn't taken for a stray reading because the rate rises as it crosses zero" {
  relay = Relay {
    angle: tau * F64(each(0..180)) / 360.0,
    rate: 200.0,
    new_rate: NewRate { after: 18, rate: 1000.0 },
    currents: [surge(4000.0, 0, 80_000)],
    voltages: [supply()] + phase_fault(0.6, 0, 80_000, 1),
  }

  expect is_aligned_truly(relay.recording())
}

test "a change of rate isn't a disturbance on a faulted phase that's mostly harmonic" {
  relay = Relay {
    angle: tau * F64(each(0..6)) / 18.0,
    rate: 200.0,
    new_rate: NewRate { after: each(9..15), rate: 1600.0 },
    voltages: [Wave { ..supply(), third_harmonic: 0.03 }] + earth_fault(0.95, -300_000, 0),
  }

  expect is_called_an_opening(relay.recording())
}

test "a close fault is found by a voltage that holds on under a tenth, and then comes back" {
  expect is_aligned_truly(watching([sag(each(0.9, 0.95, 0.98), 0, 80_000)]).recording())
}

test "a supply that's cut is an opening, even if it leaves a trace or is restored" {
  running_down: List<Wave> = [
    sag(0.92, 0, 80_000),
    sag(0.04, 20_000, 80_000),
    sag(0.04, 40_000, 80_000),
  ]
  cuts: List<List<Wave>> = [[sag(1.0, 0, 80_000)], [sag(0.95, 0, 1_000_000)], running_down]
  for cut in cuts {
    expect is_called_an_opening(Relay { ..watching(cut), noise: 1.0 }.recording())
  }
}

test "a close fault of any kind is never called an opening, if it's seen to clear" (seed: u64) {
  var rng = random.new(seed)
  for _ in 0..draws_per_seed {
    (depth, until) = (between(edit rng, 0.88, 0.98), rng.between(40_000, 90_000))
    fault = any_fault(edit rng, depth, 0, until)
    channels = any_channels(edit rng)
    expect not is_called_an_opening(rewired(any_witness(edit rng, fault), channels))
  }
}

// These two are wrong reasons, and among README.md's limits.
test "a sag looks like an opening to a relay that has only its load's current" {
  bystander = Witness { carries_fault: false, has_voltages: false }
  expect is_called_an_opening(bystander.recording(Circuit {}.fault()))
}

test "a fault through a high resistance can look like an opening, if it hardly lowers the voltage" {
  fault = Circuit { angle: 0.0, source_share: 0.6, resistance: 4.0 }.fault()
  expect is_called_an_opening(Witness { carries_fault: false }.recording(fault))
  expect is_aligned_truly(Witness { carries_fault: true }.recording(fault))
}

// From time 0, motors hold the voltage up at `left`, and it then keeps a `share` of that each
// cycle.
fn running_down(relay: Relay, left: F64, share: F64) -> Recording {
  var recording = relay.recording()
  for edit analog in recording.analogs {
    for i, at in recording.times {
      if at >= 0 and edit analog.values[i] is some(value) {
        value = (value * left * share.pow(F64(at) * relay.line_hertz / 1e6)).round()
      }
    }
  }

  recording
}

test "a cut supply that runs down is an opening, to a relay that has only voltages" {
  relay = Relay { ..watching([]), angle: tau * F64(each(0..12)) / 24.0 }
  expect is_called_an_opening(running_down(relay, 0.85, each(0.9, 0.6)))
}

test "a supply that runs down by over 5% a cycle never sets a clock" (seed: u64) {
  var rng = random.new(seed)
  for _ in 0..draws_per_seed {
    fault = any_fault(edit rng, 0.6 * rng.float(), -300_000, 300_000)
    relay = Relay { ..ranges.any_relay(edit rng), voltages: [supply()] + fault.voltages }
    (left, share) = (between(edit rng, 0.2, 1.0), between(edit rng, 0.3, 0.94))
    expect not may_set_a_clock(running_down(relay, left, share))
  }
}

test "a sag is aligned, though the supply is then cut and runs down" (seed: u64) {
  var rng = random.new(seed)
  for _ in 0..draws_per_seed {
    from = -rng.between(30_000, 60_000)  // README.md's limit is a cycle and a half.
    fault = any_fault(edit rng, between(edit rng, 0.3, 0.8), from, 300_000)
    var relay = Relay { ..ranges.any_relay(edit rng), voltages: [supply()] + fault.voltages }
    relay.lead -= from
    (left, share) = (rng.float(), between(edit rng, 0.3, 0.94))
    found = disturbance.find_ignoring_speed_up(running_down(relay, left, share))
    if found == :unclear(:blurred) and is_slow(relay) { continue }
    expect is_aligned_on(found, from)
  }
}

// It takes 4 to 8 samples a cycle, and its currents are only noise, of up to 20 counts.
fn idle_feeder(seed: u64, changes: List<Wave>) -> Relay {
  var rng = random.new(seed)
  rate = 50.0 * (4.0 + 4.0 * rng.float().powi(2))
  Relay {
    ..watching(changes),
    currents: [load(0.0, 0)],
    rate,
    samples: sample_count(rate, 300_000),
    angle: tau * rng.float(),
    noise: 20.0 * rng.float(),
    seed,
  }
}

test "the noise on a slow relay's idle feeder isn't a fault, and doesn't hide one" {
  seed = each(u64(399), 487, 522)
  expect disturbance.find(idle_feeder(seed, []).recording()) == :unclear(:no_change)
  expect is_aligned_truly(idle_feeder(seed, [sag(0.5, 0, 80_000)]).recording())
}

// The seeds are fixed, since about one in 20,000 still looks like a wave. That's a limit in
// README.md.
test "noise alone is no disturbance" {
  for seed in 0..3000 {
    expect disturbance.find(idle_feeder(u64(seed), []).recording()) == :unclear(:no_change)
  }
}

// The first is a wrong answer, and one of README.md's limits.
test "a closing is a disturbance, onto a load or onto a fault" {
  current = each(Wave { ..load(200.0, 150_000), from: 0 }, surge(4000.0, 0, 80_000))
  expect is_aligned_truly(Relay { currents: [current] }.recording())
}

// What a relay records if it also has the `second` voltages, of another bus or a transformer's
// other side. Either set may have a neutral, and the channels may come in any order.
fn with_second_set(edit rng: random.Rng, relay: Relay, second: [Wave]) -> Recording {
  level = [1.0, 1.0, 1.0, 0.6, 0.1, 0.04, 3.0, 10.0, 25.0][rng.below(9)]
  shift = if level == 1.0 { 0.0 } else { tau * F64(rng.between(-1, 1)) / 12.0 }
  voltages = second.map(wave => Wave { ..wave, peak: level * wave.peak, lag: wave.lag + shift })
  other = Relay { ..relay, currents: [], voltages, seed: rng.next() }
  [first_set, second_set] = [relay, other].map(each => {
    channels = if rng.chance(0.3) { three_phases + [neutral] } else { three_phases }
    [a, b, c] = List.filled_by(3, _ => between(edit rng, 0.98, 1.02)) else panic("there are three")
    rewired(each, channels.map(shares => [shares[0] * a, shares[1] * b, shares[2] * c]))
  }) else panic("there are two")

  var analogs = first_set.analogs + second_set.analogs
  if rng.chance(0.5) { rng.shuffle(edit analogs) }
  Recording { ..first_set, analogs }
}

fn scaled(waves: [Wave], share: F64) -> List<Wave> {
  waves.map(wave => Wave { ..wave, peak: share * wave.peak })
}

// From time 0 these stop, or leave a trace, or run down.
fn cut_off(edit rng: random.Rng, waves: [Wave]) -> List<Wave> {
  var left = waves.map(wave => Wave { ..wave, until: 0 })
  (share, kept) = [(0.0, 0.0), (0.0, 0.0), (0.03, 1.0), (0.8, 0.9)][rng.below(4)]
  for step in 0..40 {
    (from, until) = (5000 * step, 5000 * (step + 1))
    left += scaled(waves, share * kept.powi(step)).map(wave => Wave { ..wave, from, until })
  }

  left
}

// One set recovers. The other does too, or hardly saw the fault, or stays faulted, or goes dead.
fn any_end_on_two_sets(edit rng: random.Rng) -> Recording {
  fault = any_fault(edit rng, between(edit rng, clear_depth, 1.0), -300_000, 0)
  lasting = [supply()] + fault.voltages.map(wave => Wave { ..wave, until: 300_000 })
  second = match rng.below(4) {
    0 => [supply()] + scaled(fault.voltages, rng.float())
    1 => [supply()] + scaled(fault.voltages, 0.06 * rng.float())
    2 => lasting
    else => cut_off(edit rng, lasting)
  }

  relay = any_witness(edit rng, fault)
  with_second_set(edit rng, relay, second)
}

fn any_cut_of_one_set(edit rng: random.Rng) -> Recording {
  currents: List<Wave> = [load(200.0, [0, 300_000][rng.below(2)])]
  relay = Relay { ..ranges.any_relay(edit rng), currents: currents.first_items(rng.below(2)) }
  second = cut_off(edit rng, [supply()])
  with_second_set(edit rng, Relay { ..relay, voltages: [supply()] }, second)
}

// One set sags. The other does too, or hardly sees the fault, or is lost, or was dead until a
// breaker closed it onto the fault.
fn any_beginning_on_two_sets(edit rng: random.Rng) -> (Relay, Recording) {
  until = rng.between(25_000, 150_000)
  fault = any_fault(edit rng, between(edit rng, clear_depth, 0.88), 0, until)
  second = match rng.below(5) {
    0 => [supply()] + fault.voltages
    1 => [supply()] + scaled(fault.voltages, rng.float())
    2 => [supply()] + scaled(fault.voltages, 0.06 * rng.float())
    3 => [supply(), sag(1.0, 0, until)]
    else => [Wave { ..supply(), from: 0 }] + fault.voltages
  }

  relay = Relay { ..ranges.any_relay(edit rng), voltages: [supply()] + fault.voltages }
  (relay, with_second_set(edit rng, relay, second))
}

// A long search can find phases of two sets that match by chance, which is a limit in README.md.
test "a fault's end is an opening, whatever a second set of voltages does" (seed: u64) {
  var rng = random.new(seed)
  for _ in 0..draws_per_seed { expect is_called_an_opening(any_end_on_two_sets(edit rng)) }
}

test "the cutting of one of two sets of voltages is an opening" (seed: u64) {
  var rng = random.new(seed)
  for _ in 0..draws_per_seed { expect is_called_an_opening(any_cut_of_one_set(edit rng)) }
}

test "a sag's beginning is aligned, whatever a second set of voltages does" (seed: u64) {
  var rng = random.new(seed)
  for _ in 0..draws_per_seed {
    (relay, recording) = any_beginning_on_two_sets(edit rng)
    if is_slow(relay) and disturbance.find_ignoring_speed_up(recording) == :unclear(:blurred) {
      continue
    }

    expect is_placed_truly(recording)
  }
}

// The relay has some of one bus's voltages, and some of another's.
fn two_buses(
  first: List<Wave>,
  wiring: [Wiring],
  second: List<Wave>,
  other: [Wiring],
) -> Recording {
  angle = tau * F64(each(0..6)) / 12.0
  recording = rewired(Relay { angle, voltages: first }, wiring)
  analogs = recording.analogs + rewired(Relay { angle, voltages: second }, other).analogs
  Recording { ..recording, analogs }
}

const two_lines: List<Wiring> = [[1.0, -1.0, 0.0], [0.0, 1.0, -1.0]]

test "a second bus may have only two line voltages, or one phase's" {
  one_phase = three_phases.first_items(1)
  (wiring, other) = each(
    (two_lines, two_lines),
    (three_phases, two_lines),
    (three_phases, copy one_phase),
    (copy one_phase, three_phases),
  )
  phases: List<Int> = each([0], [0, 1, 2])
  ending: List<Wave> = [supply(), Wave { ..sag(0.5, -300_000, 0), phases }]
  beginning: List<Wave> = [supply(), Wave { ..sag(0.5, 0, 80_000), phases }]
  dying = ending.map(wave => Wave { ..wave, until: 0 })
  expect is_called_an_opening(two_buses(ending, wiring, dying, other))
  expect is_called_an_opening(two_buses([supply()], wiring, dying.first_items(1), other))
  expect is_aligned_truly(two_buses(beginning, wiring, [supply()], other))
}

test "an earth fault's healthy phase isn't taken for a third line voltage that recovers" {
  relay = watching(earth_fault(each(0.8, 1.0), 0, 80_000, each(0..3)))
  expect is_aligned_truly(rewired(relay, three_phases + two_lines))
}

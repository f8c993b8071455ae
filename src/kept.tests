// Pins the findings of recordings that were rightly aligned, so that none moves unnoticed. kept.txt
// has a line for each: its number, and then the earliest, likeliest and latest beginning, or why
// it's unaligned. Change a line only for a rule that avoids a false order.
import math { tau }
import random
import ./disturbance
import ./recording { Recording }
import ./three_phase { NewRate, Relay, Wave, earth_fault, load, phase_fault, sag, supply, surge }

const kept: [u8] = embed "kept.txt"

// Many of these are barely clear, slow or near a change of rate, since those are the first to move.
// The other tests' draws aren't used, so that they can change.
fn numbered(number: u64) -> Recording {
  var rng = random.new(number)
  line_hertz = [50.0, 60.0][rng.below(2)]
  rates = List.filled_by(2, _ => line_hertz * (4.0 + 28.0 * rng.float().powi(3)))
  (rate, next_rate) = (rates[0], rates[rng.below(2)])
  lead = rng.between(60_000, 80_000)
  after = sample_count(rate, lead + rng.between(-20_000, 20_000))
  depth = 0.1 + 0.85 * rng.float().powi(3)
  fault: List<Wave> = match rng.below(3) {
    0 => earth_fault(depth, 0, 60_000, rng.below(3))
    1 => phase_fault(depth, 0, 60_000, rng.below(3))
    else => [sag(depth, 0, 60_000)]
  }

  currents: List<Wave> = [load(200.0, 60_000), surge(30.0 * 200.0.pow(rng.float()), 0, 60_000)]
  Relay {
    lead,
    samples: after + sample_count(next_rate, 100_000),
    rate,
    new_rate: NewRate { after, rate: next_rate },
    line_hertz,
    angle: tau * rng.float(),
    noise: 10.0 * rng.float().powi(3),
    seed: number,
    phases: [1, 3, 3][rng.below(3)],
    currents: currents.first_items(rng.between(0, 2)),
    voltages: [Wave { ..supply(), third_harmonic: 0.03 * rng.float().powi(2) }] + fault,
  }.recording()
}

fn sample_count(rate: F64, micros: Int) -> Size {
  (rate * F64(micros) / 1e6).ceil().to_int(0, 2000) else panic("a recording is short")
}

fn line_for(number: u64) -> Text {
  match disturbance.find(numbered(number)) {
    :found(onset) => "{number} {onset.earliest} {onset.likeliest} {onset.latest}"
    :unclear(doubt) => "{number} {doubt.name}"
  }
}

test "each pinned recording keeps its time and margins, or its reason" {
  lines = (kept.utf8() else "").lines()
  expect lines.size == 400
  for line in lines {
    expect line_for(line.cut(' ').0.to_u64() else panic("it's numbered")) == line
  }
}

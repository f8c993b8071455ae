// What the tests that draw their recordings share. There are three ways to make up a recording:
// - synthetic.tests has one voltage and one current, whose sizes step. It's the least to write for
//   a test of one channel, or of code that just needs some recording.
// - three_phase.tests adds up waves on three phases. Use it if the phases differ, if several things
//   happen in turn, or if there's a DC channel or a breaker.
// - circuit.tests works a fault out from a circuit, to try the margins on what they weren't tuned
//   on.
import math { tau }
import random
import ./finding { Finding, Onset }
import ./three_phase { NewRate, Relay }

// Whether the recording is aligned, with a margin that holds the fault's true time.
pub fn is_aligned_on(finding: Finding, fault: Int) -> Bool {
  finding is :found(onset) and margin_holds(onset, fault)
}

pub fn margin_holds(onset: Onset, fault: Int) -> Bool { onset.earliest <= fault <= onset.latest }

pub fn between(edit rng: random.Rng, low: F64, high: F64) -> F64 {
  low + (high - low) * rng.float()
}

// This is zero half of the time.
pub fn sometimes(edit rng: random.Rng, low: F64, high: F64) -> F64 {
  if rng.chance(0.5) { between(edit rng, low, high) } else { 0.0 }
}

pub fn sample_count(rate: F64, micros: Int) -> Size {
  (rate * F64(micros) / 1e6).ceil().to_int(0, 2000) else panic("a recording is short")
}

// At least this many cycles, by both the line frequency and the supply's own.
pub fn micros(relay: Relay, cycles: F64) -> Int {
  hertz = relay.line_hertz + min(relay.frequency_error, 0.0)
  (cycles * 1e6 / hertz).ceil().to_int() else panic("a recording is short")
}

// How a number is drawn, from a low one to a high one.
pub type Spread =
  | exactly(F64)
  | whole(Int, Int)
  | even(F64, F64)
  | even_by_ratio(F64, F64)    // Each doubling is as likely as the next.
  | mostly_low(F64, F64, Int)  // The higher that power, the more it leans.
  | any_of(List<Spread>)

fn Spread.draw(self, edit rng: random.Rng) -> F64 {
  match self {
    :exactly(number) => number
    :whole(low, high) => F64(rng.between(low, high))
    :even(low, high) => between(edit rng, low, high)
    :even_by_ratio(low, high) => low * (high / low).pow(rng.float())
    :mostly_low(low, high, power) => low + (high - low) * rng.float().powi(power)
    :any_of(choices) => choices[rng.below(choices.size)].draw(edit rng)
  }
}

// How long a relay records before the fault.
pub type Lead = micros(Int, Int) | cycles(Spread)

// What one file's tests ask of their relays. Each gives just the ranges in which it differs.
pub data Ranges {
  per_cycle: Spread,  // samples
  lead: Lead = :micros(60_000, 80_000),
  new_rate_chance: F64 = 0.5,
  new_rate_within: Int = 30_000,  // how far from the fault the rate may change
  tail: Int,                      // how long it records after that moment, even if the rate stays
  frequency_error: Spread = :exactly(0.0),
  noise: Spread = :even(0.0, 1.0),  // in counts
  phases: List<Int> = [1, 3],
  fault: (Int, Int) = (0, 0),  // by its own clock
}

// Returns a relay with no channels yet, on a supply of 50 or 60 Hz at any angle.
pub fn Ranges.any_relay(self, edit rng: random.Rng) -> Relay {
  line_hertz = [50.0, 60.0][rng.below(2)]
  relay = Relay {
    fault: rng.between(@fault.0, @fault.1),
    rate: line_hertz * @per_cycle.draw(edit rng),
    line_hertz,
    frequency_error: @frequency_error.draw(edit rng),
    angle: tau * rng.float(),
    noise: @noise.draw(edit rng),
    seed: rng.next(),
    phases: @phases[rng.below(@phases.size)],
  }

  lead = match @lead {
    :micros(low, high) => rng.between(low, high)
    :cycles(spread) => micros(relay, spread.draw(edit rng))
  }

  after = sample_count(relay.rate, lead + rng.between(-@new_rate_within, @new_rate_within))
  rate = if rng.chance(@new_rate_chance) {
    line_hertz * @per_cycle.draw(edit rng)
  } else {
    relay.rate
  }

  Relay {
    ..relay,
    lead,
    new_rate: NewRate { after, rate },
    samples: after + sample_count(rate, @tail),
  }
}

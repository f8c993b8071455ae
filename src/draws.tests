// What the tests that draw their recordings share. There are three ways to make up a recording:
// - synthetic.tests has one voltage and one current, whose sizes step. It's the least to write for
//   a test of one channel, or of code that just needs some recording.
// - three_phase.tests adds up waves on three phases. Use it if the phases differ, if several things
//   happen in turn, or if there's a DC channel or a breaker.
// - circuit.tests works a fault out from a circuit, to try the margins on what they weren't tuned
//   on.
import random
import ./finding { Finding, Onset }
import ./three_phase { Relay }

// Whether the recording is aligned, with a margin that holds the fault's true time.
pub fn is_aligned_on(finding: Finding, fault: Int) -> Bool {
  finding is :found(onset) and margin_holds(onset, fault)
}

pub fn margin_holds(onset: Onset, fault: Int) -> Bool { onset.earliest <= fault <= onset.latest }

pub fn between(edit rng: random.Rng, low: F64, high: F64) -> F64 {
  low + (high - low) * rng.float()
}

// This is zero half of the time.
pub fn sometimes(edit rng: random.Rng, low: F64, high: F64) -> F64 {
  if rng.chance(0.5) { between(edit rng, low, high) } else { 0.0 }
}

pub fn sample_count(rate: F64, micros: Int) -> Size {
  (rate * F64(micros) / 1e6).ceil().to_int(0, 2000) else panic("a recording is short")
}

// At least this many cycles, by both the line frequency and the supply's own.
pub fn micros(relay: Relay, cycles: F64) -> Int {
  hertz = relay.line_hertz + min(relay.frequency_error, 0.0)
  (cycles * 1e6 / hertz).ceil().to_int() else panic("a recording is short")
}

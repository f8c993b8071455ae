// Makes up the recordings of a simple power system, whose fault is at a known time. It has
// one phase, so use three_phase.tests if the phases have to differ. draws.tests compares the two.
import math { tau }
import random
import ./clock { Instant }
import ./description { Unit }
import ./recording { Analog, Recording }

// From `at`, a channel's peak is `size` times its healthy one.
pub data Step { at: Int, size: F64 }

// Times are microseconds after the first sample, and a rate applies until its time.
pub data Plan {
  start: Instant = 0,
  rates: List<(F64, Int)> = [(2000.0, 240_000)],
  line_hertz: F64 = 50.0,
  frequency_error: F64 = 0.0,
  angle: F64 = 1.0,
  noise: F64 = 0.002,
  seed: u64 = 1,
  voltage: List<Step> = [],
  current: List<Step> = [],
}

pub fn Plan.times(self) -> List<Instant> {
  var times = List<Instant>(), at = 0.0
  for (hertz, until) in @rates {
    while at < F64(until) {
      times.push(@start + (at.round().to_int() else panic("a plan is short")))
      at += 1e6 / hertz
    }
  }

  times
}

fn Plan.phase(self, at: Int) -> F64 {
  @angle + tau * (@line_hertz + @frequency_error) * F64(at) / 1e6
}

// The circuit is inductive, so a current can't jump: it gets an offset that dies away.
fn Plan.per_unit(self, unit: Unit, steps: [Step], at: Int) -> F64 {
  lag = if unit is :amperes { 1.4 } else { 0.0 }
  var size = 1.0, offset = 0.0
  for step in steps.filter(step => step.at <= at) {
    if unit is :amperes and step.size > size {
      offset -= (step.size - size) * (@phase(step.at) - lag).sin()
        * ((@phase(step.at) - @phase(at)) / lag.tan()).exp()
    }

    size = step.size
  }

  size * ((@phase(at) - lag).sin()) + min(size, 1.0) * (offset + 0.02 * (5.0 * @phase(at)).sin())
}

fn Plan.channel(self, name: Str, unit: Unit, peak: F64, steps: [Step]) -> Analog {
  var rng = random.new(@seed +% u64(peak.bits()))
  var values = List<F64?>()
  for at in @times() {
    values.push((peak * (@per_unit(unit, steps, at - @start) + @noise * rng.normal())).round())
  }

  Analog { name, unit, skew: 0, resolution: 1.0, values }
}

pub fn Plan.volts(self) -> Analog { @channel("VA", :volts, 9000.0, @voltage) }

pub fn Plan.amperes(self) -> Analog { @channel("IA", :amperes, 400.0, @current) }

pub fn Plan.recording(self) -> Recording {
  Recording {
    station: "Shaft",
    device: "7",
    line_hertz: @line_hertz,
    times: @times(),
    analogs: [@volts(), @amperes()],
    statuses: [],
  }
}

// Covers four samples a cycle, rates that don't divide a cycle, and a change of rate near the
// fault.
pub fn any_plan(edit rng: random.Rng) -> Plan {
  line_hertz = [50.0, 60.0][rng.below(2)]
  rates = [4.0 * line_hertz, 8.0 * line_hertz, 600.0, 1000.0, 1920.0, 4800.0]
  first = rates[rng.below(6)]
  Plan {
    rates: [(first, rng.between(50_000, 110_000)), (max(first, rates[rng.below(6)]), 160_000)],
    line_hertz,
    frequency_error: 0.2 * rng.float() - 0.1,
    angle: tau * rng.float(),
    noise: 0.004 * rng.float(),
    seed: rng.next(),
  }
}

// Makes up what a relay records on a three-phase supply, where several things may happen in turn.
// Times are microseconds after the fault that every relay sees. For a test of just one channel,
// synthetic.tests is simpler. draws.tests compares the two.
import math { tau }
import random
import ./clock { Instant }
import ./description { Unit }
import ./recording { Analog, Recording, Status }

// A channel reads the sum of its waves.
pub data Wave {
  peak: F64,
  from: Int = -1_000_000,
  until: Int = 1_000_000,
  phases: List<Int> = [0, 1, 2],
  lag: F64 = 0.0,
  offset: F64 = 0.0,          // 1 is the whole DC offset that lets the wave start from zero
  third_harmonic: F64 = 0.0,  // as a share of the peak
  fifth_harmonic: F64 = 0.0,
}

pub fn load(amperes: F64, until: Int) -> Wave {
  Wave { peak: amperes * 2.0.sqrt(), until, lag: 0.5 }
}

// The current of a fault, or of a motor starting.
pub fn surge(amperes: F64, from: Int, until: Int, x_over_r: F64 = 8.0) -> Wave {
  Wave { peak: amperes * 2.0.sqrt(), from, until, lag: x_over_r.atan(), offset: 1.0 }
}

pub fn supply() -> Wave { Wave { peak: 8981.0 } }

pub fn sag(depth: F64, from: Int, until: Int) -> Wave {
  Wave { peak: -depth * supply().peak, from, until }
}

// On a resistance-earthed supply, a fault on one phase shifts all three by a share of its voltage.
// The cables' capacitance makes that shift `lag`.
pub fn earth_fault(
  depth: F64,
  from: Int,
  until: Int,
  phase: Int = 0,
  lag: F64 = 0.0,
) -> List<Wave> {
  List.filled_by(3, each => {
    Wave { ..sag(depth, from, until), phases: [each], lag: lag + tau * F64(phase - each) / 3.0 }
  })
}

// A fault between `phase` and the next one draws their voltages together.
pub fn phase_fault(depth: F64, from: Int, until: Int, phase: Int) -> List<Wave> {
  drop = sag(depth * 0.75.sqrt(), from, until)
  [
    Wave { ..drop, phases: [phase], lag: -tau / 12.0 },
    Wave { ..drop, phases: [(phase + 1) % 3], lag: tau / 12.0 },
  ]
}

// Starts on two phases, and reaches the third at `from`.
pub fn Wave.spreading(self, from: Int) -> List<Wave> {
  [Wave { ..self, phases: [0, 1] }, Wave { ..self, phases: [2], from }]
}

// A channel that isn't the supply's. It rests at one level, and moves to another for a while.
pub data Direct {
  name: Text,
  unit: Unit,
  rest: F64,
  level: F64,
  from: Int,
  until: Int,
  time_constant: F64,  // in microseconds
}

pub fn trip_coil(amperes: F64, from: Int, until: Int) -> Direct {
  Direct { name: "TC", unit: :amperes, rest: 0.0, level: amperes, from, until, time_constant: 8e3 }
}

pub fn battery(volts: F64, dips_to: F64, from: Int, until: Int) -> Direct {
  Direct { name: "VDC", unit: :volts, rest: volts, level: dips_to, from, until, time_constant: 1.0 }
}

fn Direct.reading(self, at: F64) -> F64 {
  if not F64(@from) <= at < F64(@until) { return @rest }
  @level + (@rest - @level) * ((F64(@from) - at) / @time_constant).exp()
}

// The rate changes `after` this many samples.
pub data NewRate { after: Int, rate: F64 }

// A relay has no channels for a list of waves that's empty.
pub data Relay {
  fault: Instant = 0,  // by its own clock
  lead: Int = 70_400,  // how long before the fault it began to record
  samples: Size = 220,
  rate: F64 = 1000.0,
  new_rate: NewRate? = none,
  line_hertz: F64 = 50.0,
  frequency_error: F64 = 0.0,
  angle: F64 = 1.0,
  noise: F64 = 0.0,  // in counts
  seed: u64 = 1,
  phases: Int = 3,
  currents: List<Wave> = [],
  earth: List<Wave> = [],
  voltages: List<Wave> = [],
  is_rms: Bool = false,  // whether it records each wave's RMS value over the last cycle
  direct: List<Direct> = [],
  opens: Int = 80_000,
}

fn Relay.level(self, wave: Wave, phase: Int, at: F64) -> F64 {
  if not (wave.phases.has(phase) and F64(wave.from) <= at < F64(wave.until)) { return 0.0 }
  speed = tau * (@line_hertz + @frequency_error) / 1e6
  first = @angle + speed * F64(wave.from) - wave.lag - tau * F64(phase) / 3.0
  turned = speed * (at - F64(wave.from))
  decay = if wave.offset > 0.0 { (-turned / wave.lag.tan()).exp() } else { 0.0 }
  harmonic = wave.third_harmonic * (3.0 * (first + turned)).sin()
    + wave.fifth_harmonic * (5.0 * (first + turned) + 3.4).sin()
  wave.peak * ((first + turned).sin() + harmonic - wave.offset * first.sin() * decay)
}

fn Relay.reading(self, waves: [Wave], phase: Int, at: F64) -> F64 {
  if not @is_rms { return waves.sum(wave => @level(wave, phase, at)) }
  moments = List.filled_by(16, i => at - F64(i) / 16.0 * 1e6 / @line_hertz)
  (moments.sum(moment => waves.sum(wave => @level(wave, phase, moment)).powi(2)) / 16.0).sqrt()
}

fn Relay.time(self, sample: Int) -> F64 {
  micros = if @new_rate is some(next) and sample >= next.after {
    F64(next.after - 1) * 1e6 / @rate + F64(sample + 1 - next.after) * 1e6 / next.rate
  } else {
    F64(sample) * 1e6 / @rate
  }

  micros.round() - F64(@lead)
}

pub fn Relay.recording(self) -> Recording {
  var channels = List<(Text, Unit, F64, Int, List<Wave>)>()
  for p in 0..@phases {
    channels.push(("I{Char("ABC"[p])}", :amperes, 1.0, p, @currents))
  }

  channels.push(("IN", :amperes, 0.01, 0, @earth))
  for p in 0..@phases {
    channels.push(("V{Char("ABC"[p])}", :volts, 1.0, p, @voltages))
  }

  var analogs = List<Analog>(), rng = random.new(@seed)
  for (name, unit, resolution, phase, waves) in channels {
    if waves.is_empty() { continue }
    values = List.filled_by(@samples, i => {
      level = @reading(waves, phase, @time(i))
      some((level / resolution + @noise * rng.normal()).round() * resolution)
    })

    analogs.push(Analog { name, unit, skew: 0, resolution, values })
  }

  for direct in @direct {
    values = List.filled_by(@samples, i => {
      some((direct.reading(@time(i)) / 0.01 + @noise * rng.normal()).round() * 0.01)
    })

    analogs.push(Analog { name: direct.name, unit: direct.unit, skew: 0, resolution: 0.01, values })
  }

  times: List<Instant> = List.filled_by(@samples, i => {
    @fault + (@time(i).to_int() else panic("a recording is short"))
  })

  statuses: List<Status> = [Status { name: "52A", states: times.map(at => at < @fault + @opens) }]
  Recording { station: "St", device: "7", line_hertz: @line_hertz, times, analogs, statuses }
}

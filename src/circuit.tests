// Works out a fault from a circuit, step by step, and what a relay records of it. The other tests
// add up sine waves, which is what the margins were tuned on. Time 0 is when the fault begins.
import math { tau }
import random
import ./clock { Instant }
import ./description { Unit }
import ./recording { Analog, Recording }

const step = 25  // in microseconds
const duration = 100_000
const supply_volts = 8981.0

// Each phase is a source, a bus and a cable to the fault. Impedances are shares of the impedance of
// a bolted fault, and so are currents of its current.
pub data Circuit {
  line_hertz: F64 = 50.0,
  frequency_error: F64 = 0.0,
  angle: F64 = 1.0,
  harmonics: F64 = 0.0,     // the size of the fifth, and twice that of the seventh
  phases: List<Int> = [0],  // those that are faulted
  x_over_r: F64 = 8.0,
  source_share: F64 = 0.5,  // the depth of a bolted fault's sag
  resistance: F64 = 0.0,    // in the fault itself
  arc: F64 = 0.0,           // a voltage that opposes the current, whatever its size
  growth: Int = 0,          // how long the path takes to carry its full current
  ringing_hertz: F64? = none,
}

// What the fault adds to one phase, at each step.
data Response { fault_current: List<F64>, bus_voltage: List<F64>, load_current: List<F64> }

pub data Fault { circuit: Circuit, responses: List<Response> }

fn Circuit.speed(self) -> F64 { tau * (@line_hertz + @frequency_error) / 1e6 }

fn Circuit.source(self, phase: Int, at: Int, lag: F64 = 0.0) -> F64 {
  x = @angle + @speed() * F64(at) - tau * F64(phase) / 3.0 - lag
  x.sin() + @harmonics * ((5.0 * x + 1.0).sin() + 0.5 * (7.0 * x + 2.0).sin())
}

const load_lag = 0.5

fn Circuit.response(self, phase: Int) -> Response {
  var response = Response { fault_current: [0.0], bus_voltage: [0.0], load_current: [0.0] }
  (turn, lag) = (@speed() * F64(step), @x_over_r.atan())
  var current = 0.0, voltage = 0.0, slope = 0.0, load = 0.0
  for at in step..=duration by step {
    grown = if at < @growth { F64(at) / F64(@growth) } else { 1.0 }
    resistance = lag.cos() + @resistance + (1.0 + @resistance) * (1.0 / grown - 1.0)
    drive = current * lag.sin() / turn + @source(phase, at)
    next = (drive - drive.clamp(-@arc, @arc)) / (lag.sin() / turn + resistance)
    drop = -@source_share * (next * lag.cos() + (next - current) * lag.sin() / turn)
    current = next

    // The cables' capacitance makes the bus ring about its new voltage.
    if @ringing_hertz is some(hertz) {
      swing = tau * hertz * F64(step) / 1e6
      slope += swing * (drop - voltage - 0.2 * slope)
      voltage += swing * slope
    } else {
      voltage = drop
    }

    load = (load * load_lag.sin() / turn + voltage) / (load_lag.sin() / turn + load_lag.cos())
    response.fault_current.push(current)
    response.bus_voltage.push(voltage)
    response.load_current.push(load)
  }

  response
}

pub fn Circuit.fault(self) -> Fault {
  Fault { circuit: self, responses: @phases.map(phase => @response(phase)) }
}

// When current began to flow, since an arc waits for the voltage to be high enough.
pub fn Fault.struck(self) -> Int {
  firsts = @responses.filter_map(each => each.fault_current.find_where(amperes => amperes != 0.0))
  ((firsts.min() else panic("an arc's voltage is under the supply's")) - 1) * step
}

// A relay on the faulted cable carries the fault's current, and one on another sees only the sag.
pub data Witness {
  carries_fault: Bool = true,
  has_currents: Bool = true,
  has_voltages: Bool = true,
  load: F64 = 0.05,
  lead: Int = 70_400,
  rate: F64 = 1000.0,
  new_rate: (Int, F64)? = none,  // from a time
  noise: F64 = 0.0,              // as a share of the healthy peak
  skew: Int = 0,                 // from each channel to the next
  full_scale: F64 = 10.0,        // where the currents are clipped
  missed: F64 = 0.0,             // the share of readings
  seed: u64 = 1,
}

fn Fault.added(self, phase: Int, at: Int, part: fn(Response) -> [F64]) -> F64 {
  position = @circuit.phases.find(phase) else return 0.0
  if at <= 0 { return 0.0 }
  (steps, share) = (part(@responses[position]), F64(at % step) / F64(step))
  steps[at / step] * (1.0 - share) + steps[at / step + 1] * share
}

fn Fault.volts(self, phase: Int, at: Int) -> F64 {
  @circuit.source(phase, at) + @added(phase, at, response => response.bus_voltage)
}

fn Fault.amperes(self, witness: Witness, phase: Int, at: Int) -> F64 {
  load = @circuit.source(phase, at, load_lag) + @added(phase, at, response => response.load_current)
  own = if witness.carries_fault {
    @added(phase, at, response => response.fault_current)
  } else {
    0.0
  }

  (witness.load * load + own).clamp(-witness.full_scale, witness.full_scale)
}

fn Witness.times(self) -> List<Instant> {
  var times = List<Instant>(), at = -F64(@lead)
  while at < F64(duration - 10_000) {
    times.push(at.round().to_int() else panic("a recording is short"))
    at += 1e6 / if @new_rate is some((from, rate)) and at >= F64(from) { rate } else { @rate }
  }

  times
}

pub fn Witness.recording(self, fault: Fault) -> Recording {
  times = @times()
  var analogs = List<Analog>(), rng = random.new(@seed)
  for (unit, is_there) in [(Unit.amperes, @has_currents), (Unit.volts, @has_voltages)] {
    if not is_there { continue }
    for phase in 0..3 {
      skew = @skew * analogs.size
      values: List<F64?> = times.map(at => {
        noise = @noise * rng.normal()
        level = if unit is :volts {
          supply_volts * (fault.volts(phase, at + skew) + noise)
        } else {
          10_000.0 * (fault.amperes(self, phase, at + skew) + @load * noise)
        }

        if rng.chance(@missed) { none } else { level.round() }
      })

      analogs.push(Analog { name: "{phase}", unit, skew, resolution: 1.0, values })
    }
  }

  Recording {
    station: "",
    device: "",
    line_hertz: fault.circuit.line_hertz,
    times,
    analogs,
    statuses: [],
  }
}

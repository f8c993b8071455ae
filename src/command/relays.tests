// The relays that several of the command's tests share.
import /src/three_phase { Relay, Wave, load, surge }

// The feeder's breaker clears a fault after 80 ms, and the incomer's opens 10 ms later.
pub fn short_circuit() -> Wave { surge(4000.0, 0, 80_000) }

pub fn feeder(fault: List<Wave>) -> Relay { Relay { currents: [load(200.0, 80_000)] + fault } }

pub fn incomer(fault: List<Wave>) -> Relay {
  Relay { currents: [load(600.0, 90_000)] + fault, opens: 90_000 }
}

pub fn leaking_feeder(since: Int) -> Relay {
  Relay { ..feeder([short_circuit()]), earth: [surge(10.0, since, 80_000, x_over_r: 0.1)] }
}

pub fn flashed_over() -> Relay {
  Relay { ..leaking_feeder(-20_000), angle: 2.6, lead: 90_400, samples: 200 }
}

// A relay that carries a load and the fault's current, until its own breaker opens.
pub fn carrying(amperes: F64, opens: Int, rate: Size = 1000) -> Relay {
  currents: List<Wave> = [load(amperes, opens), surge(4000.0, 0, opens)]
  Relay { angle: 2.6, rate: F64(rate), samples: rate / 5, currents, opens }
}

// Its breaker opens after the feeders' have.
pub fn backup_incomer() -> Relay { carrying(600.0, 100_000, rate: 1600) }

// Its recording begins 20.7 ms into the fault.
pub fn triggered_late() -> Relay {
  Relay { ..carrying(600.0, 100_200, rate: 1600), lead: -20_700, samples: 192 }
}

// It has no current to show, and records from 70.1 ms after the fault.
pub fn idle(opens: Int) -> Relay {
  Relay { currents: [load(0.0, 0)], phases: 1, lead: -70_100, samples: 40, opens }
}

// One relay's recording, in real units and on the relay's own clock.
import ./clock { Instant }
import ./description { Skew, Unit }

pub data Analog {
  name: Text,
  unit: Unit,
  skew: Skew,
  resolution: F64,     // the smallest change that the channel can show
  values: List<F64?>,  // none where the relay missed a reading
}

pub data Status { name: Text, states: List<Bool> }

pub type Times = List<Instant> where it.size > 0, every i in 1..it.size { it[i - 1] < it[i] }

pub data Recording {
  station: Text,
  device: Text,
  line_hertz: F64?,
  times: Times,
  analogs: List<Analog>,
  statuses: List<Status>,
}
  where analogs.all(analog => analog.values.size == times.size),
    statuses.all(status => status.states.size == times.size)

pub fn Recording.start(self) -> Instant { @times[0] }

pub fn Recording.end(self) -> Instant { @times[@times.size - 1] }

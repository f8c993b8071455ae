// One relay's recording, in real units and on the relay's own clock.
import ./clock { Instant }
import ./description { Skew, Unit }

pub data Analog {
  name: Text,
  unit: Unit,
  skew: Skew,
  resolution: F64,     // the smallest change that the channel can show
  values: List<F64?>,  // none where the relay missed a reading
}

pub data Status { name: Text, states: List<Bool> }

pub type Times = List<Instant> where it.size > 0, every i in 1..it.size { it[i - 1] < it[i] }

pub data Recording {
  station: Text,
  device: Text,
  line_hertz: F64?,
  times: Times,
  after_pauses: Set<Int> = Set(),  // the samples with which the relay resumed
  analogs: List<Analog>,
  statuses: List<Status>,
}
  where analogs.all(analog => analog.values.size == times.size),
    statuses.all(status => status.states.size == times.size)

pub fn Recording.start(self) -> Instant { @times[0] }

pub fn Recording.end(self) -> Instant { @times[@times.size - 1] }

// Returns how long after each sample's time some channel is read. An on/off channel has no skew.
pub fn Recording.skews(self) -> List<Skew> {
  claim result.has(0) and every analog in @analogs { result.has(analog.skew) }
  claim every skew in result {
    skew == 0 or any analog in @analogs { analog.skew == skew }
  }

  var skews: List<Skew> = [0]
  for analog in @analogs { skews.push_unique(analog.skew) }
  skews
}

// Returns the last sample that was taken at or before `at`, or none if the relay wasn't recording.
fn Recording.sample_at(self, at: Int) -> Int? {
  claim if result is some(i) {
    0 <= i < @times.size and @times[i] <= at and (i == @times.size - 1 or at < @times[i + 1])
  }

  if not @start() <= at <= @end() { return none }
  sample = @times.partition_point(time => time <= at) - 1
  if @times[sample] < at and @after_pauses.has(sample + 1) { none } else { sample }
}

// Returns the state of each on/off channel, or none outside the recording and in a pause.
pub fn Recording.states_at(self, at: Int) -> List<Bool>? {
  claim (result is none)
    == (at < @times[0]
      or at > @times[@times.size - 1]
      or any i in 1..@times.size { @after_pauses.has(i) and @times[i - 1] < at < @times[i] })

  // From one sample until the next, every channel keeps the state of the first.
  claim every i in 0..@times.size {
    if result is some(states) and @times[i] <= at and (i == @times.size - 1 or at < @times[i + 1]) {
      states == @statuses.map(status => status.states[i])
    }
  }

  sample = try @sample_at(at)
  @statuses.map(status => status.states[sample])
}

// Returns what an analog channel read at `at`, on a straight line between the readings on either
// side. There's no value outside the recording, in a pause, or next to a missed reading.
pub fn Recording.value_at(self, channel: Int, at: Int) -> F64? {
  require 0 <= channel < @analogs.size

  // At the time of a reading, it's that reading.
  claim every i in 0..@times.size {
    if at == @times[i] + @analogs[channel].skew { identical(result, @analogs[channel].values[i]) }
  }

  claim if at - @analogs[channel].skew < @times[0] { result is none }
  claim if at - @analogs[channel].skew > @times[@times.size - 1] { result is none }

  analog = @analogs[channel]
  time = at - analog.skew
  i = try @sample_at(time)
  if @times[i] == time { return analog.values[i] }
  share = F64(time - @times[i]) / F64(@times[i + 1] - @times[i])
  (try analog.values[i]) * (1.0 - share) + (try analog.values[i + 1]) * share
}

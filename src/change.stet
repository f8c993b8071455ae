// Compares the channels' waves after a disturbance with what they were before it.
import ./description { Unit }
import ./phasor { Phasor }
import ./waveform { Pair, Waveform }

// These say which way a size went, as a multiple of what it was. They ask for only half of the
// tenth that makes a change clear, since it's already known that something changed.
const risen = 1.05
const fallen = 0.95

pub const negligible = 0.1  // A size is next to nothing beside another, under this share of it.
const slight = 0.08         // This is safely under the tenth that makes a change clear.

// A channel's wave after a disturbance, and before it. These are fitted to the readings, because
// the mean square of a few readings depends on where in the cycle they fall.
pub data Change { now: Phasor, before: Phasor }

// A half cycle, and the one that it's compared with, in cycles after a disturbance became clear.
// The half cycle just before that isn't used, since the disturbance may have begun in it.
pub table Half | now: F64 | before: F64 {
  first        | 0.0      | -1.0
  second       | 0.5      | -1.5
}

pub fn all_changes(waves: [Waveform], unit: Unit, at: Int, half: Half) -> List<Change> {
  waves.filter_map(wave => if wave.unit == unit { change_in(wave, at, half) } else { none })
}

// The few counts of noise on an idle channel can seem to rise or stop, so it has no change.
pub fn change_in(wave: Waveform, at: Int, half: Half) -> Change? {
  now = try wave.phasor_after(at, half.now)
  before = try wave.phasor_after(at, half.before)
  if max(now.peak(), before.peak()) <= waveform.idle_counts * wave.resolution { return none }
  Change { now, before }
}

pub fn Change.is_slight(self) -> Bool { @now.distance(@before) < slight * @before.peak() }

pub fn Change.rises(self) -> Bool { sizes([self]).rise() }

pub fn Change.falls(self) -> Bool { sizes([self]).fall() }

// A neutral's voltage rises as a fault begins, and falls as it ends.
pub fn Change.is_neutral(self, voltages: [Change]) -> Bool {
  @now.is_neutral(voltages.map(each => each.now))
    or @before.is_neutral(voltages.map(each => each.before))
}

// The size of some waves or readings together, as the root of the sum of their squares.
pub data Sizes { now: F64, before: F64 }

pub fn sizes(changes: [Change]) -> Sizes {
  Sizes {
    now: changes.sum(each => squared(each.now.peak())).sqrt(),
    before: changes.sum(each => squared(each.before.peak())).sqrt(),
  }
}

pub fn sizes_of_readings(pairs: [Pair]) -> Sizes {
  Sizes {
    now: pairs.sum(pair => squared(pair.now)).sqrt(),
    before: pairs.sum(pair => squared(pair.before)).sqrt(),
  }
}

fn squared(size: F64) -> F64 { size * size }

pub fn Sizes.rise(self) -> Bool { @now > risen * @before }

pub fn Sizes.fall(self) -> Bool { @now < fallen * @before }

pub fn Sizes.stop(self) -> Bool { @now < negligible * @before }

// Tells the supply's AC channels from DC ones, such as a trip coil's, a battery's or an idle one.
import ./waveform { Waveform, clear_over_noise, idle_counts }

const most_hum = 0.05  // how far a DC channel may go past zero, as a share of its peak

// Whether the readings go to both sides of zero, by more than noise.
pub fn is_ac(wave: Waveform) -> Bool { [1.0, -1.0].all(side => swings_to(wave, side)) }

// `side` is 1 for above zero, or -1 for below. Noise is measured, and not taken as a share of the
// peak, since a load may be tiny beside a fault that's offset to the other side.
fn swings_to(wave: Waveform, side: F64) -> Bool {
  furthest = furthest_on(wave, side)
  furthest > idle_counts * wave.resolution
    and not holds_level_on(wave, -side)
    and (repeats_on(wave, side) or furthest > noise_reach(wave))
}

// How far noise alone may go from zero. A disturbance that fills the recording raises its settled
// difference, but not the readings of the first two cycles.
fn noise_reach(wave: Waveform) -> F64 {
  start = wave.first_reading() else return 0.0
  min(
    waveform.noise_peak_over_settled * wave.settled_difference(),
    clear_over_noise * wave.peak_after(start, 0.0, 2.0),
  )
}

fn furthest_on(wave: Waveform, side: F64) -> F64 {
  wave.values.filter_map(value => side * try value).max() else 0.0
}

// Whether the channel stays above half its peak for a whole cycle, which no wave does, and hardly
// crosses zero. Beside such a level, a little hum and one stray reading are noise too.
fn holds_level_on(wave: Waveform, side: F64) -> Bool {
  peak = furthest_on(wave, side)
  var crossings = 0, since: Int? = none, has_held = false
  for i, value in wave.values {
    reading = side * (value else continue)
    if reading < -most_hum * peak {
      crossings += 1
    } else if reading > 0.5 * peak {
      start = since else i
      since = start
      has_held = has_held or wave.cycles_between(start, i) >= 1.0
    } else {
      since = none
    }
  }

  has_held and crossings <= 1
}

// Whether the bulk of the readings on one side are much as they were a cycle before, which noise
// isn't.
fn repeats_on(wave: Waveform, side: F64) -> Bool {
  pairs = wave.pairs.filter_map(pair => pair).filter(pair => side * pair.now > 0.0)
  repeated = pairs.filter(pair => pair.difference() < 0.5 * pair.now.abs())
  repeated.sum(pair => pair.now.abs()) > 0.5 * pairs.sum(pair => pair.now.abs())
}

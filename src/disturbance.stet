// Decides whether a recording shows a fault begin, clearly enough to set a clock by. A wrong answer
// would shift every event in the recording, so any doubt leaves it unaligned.
//
// These are the steps, in order:
// 1. `first_changes` takes a plain look for each channel's first change. The soonest is the onset.
// 2. `check` gives the first reason to doubt that onset, if there is one.
// 3. `weigh_keen_look` repeats 1 and 2 with a keen look, and chooses between the two findings.
// 4. `stages.has_earlier` rules out an onset that's only a later stage.
// 5. `weigh_own_frequency` repeats 1 to 4 by the supply's own cycle, if that's off the line
//    frequency's, and chooses again.
// 6. `new_rate.spans_speed_up` rules out a margin in which a slow relay speeds up.
import ./beginnings
import ./direct
import ./ends
import ./finding { Finding, Onset, soonest }
import ./first_change { Look }
import ./frequency
import ./new_rate
import ./recording { Recording }
import ./stages
import ./waveform { Waveform }

const widest_margin = 2.0        // in cycles
const false_start_length = 0.25  // The search resumes this many cycles after a false start.

pub fn find(recording: Recording) -> Finding {
  blurred_if(find_ignoring_speed_up(recording), onset => new_rate.spans_speed_up(recording, onset))
}

// This is steps 1 to 5.
pub fn find_ignoring_speed_up(recording: Recording) -> Finding {
  hertz = recording.line_hertz else return :unclear(:no_frequency)
  search = Search(recording, 1e6 / hertz)
  nominal = search.run()
  own_cycle = frequency.own_cycle(search.waves, search.cycle) else return nominal
  Search(recording, own_cycle).weigh_own_frequency(nominal, search.cycle)
}

fn blurred_if(finding: Finding, is_doubtful: fn(Onset) -> Bool) -> Finding {
  if finding is :found(onset) and is_doubtful(onset) { :unclear(:blurred) } else { finding }
}

// The channels that have a say, each compared with itself one `cycle` earlier.
data Search { recording: read Recording, waves: List<Waveform>, cycle: F64 }

fn Search.new(recording: Recording, cycle: F64) -> Search {
  var waves = List<Waveform>()
  for analog in recording.analogs {
    if analog.unit is :volts | :amperes { waves.push(Waveform(analog, recording.times, cycle)) }
  }

  // Beside the supply's AC, a DC channel is a trip coil's or a battery's. Alone, it may be RMS.
  if waves.any(wave => direct.is_ac(wave)) { waves.retain(wave => direct.is_ac(wave)) }
  Search { recording, waves, cycle }
}

// This is steps 1 to 4.
fn Search.run(self) -> Finding {
  onsets = @first_changes(:plain)
  plain = @check(onsets)
  chosen = @weigh_keen_look(plain, soonest(onsets))
  blurred_if(chosen, onset => stages.has_earlier(@waves, onset))
}

// Finds each channel's first change, passing over any that only a new sample rate made.
fn Search.first_changes(self, look: Look) -> List<Onset?> {
  var onsets = @waves.map(wave => first_change.find(wave, look))
  while soonest(onsets) is some(first)
      and new_rate.is_false_start(@recording, @waves, first.latest, @cycle) {
    onsets = @waves.map(wave => {
      first_change.find(wave, look, from: wave.reading_after(first.latest, false_start_length))
    })
  }

  onsets
}

// The order of these decides which reason is reported.
fn Search.check(self, onsets: [Onset?]) -> Finding {
  onset = soonest(onsets) else return :unclear(:no_change)

  if F64(onset.width()) > widest_margin * @cycle { return :unclear(:blurred) }
  if F64(@recording.end() - onset.latest) < @cycle { return :unclear(:cut_short) }
  if not ends.is_beginning(@waves, onsets, onset.latest, @cycle) { return :unclear(:not_a_fault) }
  if beginnings.has_larger_current(@waves, onsets, onset, @cycle) { return :unclear(:two_faults) }
  if beginnings.has_later_sag(@waves, onset, @cycle) { return :unclear(:later_sag) }
  :found(onset)
}

// A keen look may find a beginning that the `plain` one missed. It never moves one that wasn't.
fn Search.weigh_keen_look(self, plain: Finding, plain_first: Onset?) -> Finding {
  if plain is not (:found(_) | :unclear(:no_change | :not_a_fault)) { return plain }
  onsets = @first_changes(:keen)
  missed = soonest(onsets) else return plain
  if plain_first is some(first) and first.latest < missed.latest { return plain }
  keen = @check(onsets)

  // A beginning that was found stands, unless it now turns out to be the second of two, or its
  // margin starts after a change that's clear.
  :found(onset) = plain else return keen
  is_second = onset.follows(missed, @cycle) and keen is :unclear(:two_faults | :later_sag)
  is_late = missed.latest < onset.earliest and keen is :found(_)
  if is_second or is_late { keen } else { plain }
}

// A supply that's off its frequency differs from one cycle to the next, which may have hidden a
// small change from the `nominal` finding. This search is by the supply's own cycle.
fn Search.weigh_own_frequency(self, nominal: Finding, nominal_cycle: F64) -> Finding {
  tuned = @run()
  :found(onset) = nominal else return tuned

  // What was found stands if that's the same beginning. Seen a little sooner, a fault that grows
  // can pass for two.
  beginning: Onset? = match tuned {
    :found(own) => own
    :unclear(:two_faults) => soonest(@first_changes(:keen))
    :unclear(_) => none
  }

  is_same =
    beginning is some(own) and onset.holds(own.likeliest) and not onset.follows(own, nominal_cycle)
  if is_same { nominal } else { tuned }
}

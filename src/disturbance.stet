// Decides whether a recording shows a fault begin, clearly enough to set a clock by. A wrong answer
// would shift every event in the recording, so any doubt leaves it unaligned.
import ./beginnings
import ./direct
import ./ends
import ./finding { Finding, Onset, soonest }
import ./first_change { Look }
import ./frequency
import ./new_rate
import ./recording { Recording }
import ./stages
import ./waveform { Waveform }

pub fn find(recording: Recording) -> Finding {
  finding = find_in_readings(recording)
  :found(onset) = finding else return finding
  if new_rate.spans_speed_up(recording, onset) { :unclear(:blurred) } else { finding }
}

// What the readings show, if they can be trusted across a change of rate.
pub fn find_in_readings(recording: Recording) -> Finding {
  hertz = recording.line_hertz else return :unclear(:no_frequency)
  cycle = 1e6 / hertz
  waves = waves_of(recording, cycle)
  finding = first_stage(recording, waves, cycle)

  // A supply that's off its frequency differs from one cycle to the next, which hides a small
  // change. So look again by its own cycle.
  own_cycle = frequency.own_cycle(waves, cycle) else return finding
  tuned_waves = waves_of(recording, own_cycle)
  tuned = first_stage(recording, tuned_waves, own_cycle)
  :found(onset) = finding else return tuned

  // What was found stands if that's the same beginning. Seen a little sooner, a fault that grows
  // can pass for two.
  beginning: Onset? = match tuned {
    :found(own) => own
    :unclear(:two_faults) => soonest(search(recording, tuned_waves, own_cycle, Look.keen))
    :unclear(_) => none
  }

  is_same = beginning is some(own)
    and onset.earliest <= own.likeliest <= onset.latest
    and not onset.follows(own, cycle)
  if is_same { finding } else { tuned }
}

fn waves_of(recording: Recording, cycle: F64) -> List<Waveform> {
  var waves = List<Waveform>()
  for analog in recording.analogs {
    if analog.unit is :volts | :amperes { waves.push(Waveform(analog, recording.times, cycle)) }
  }

  // Beside the supply's AC, a DC channel is a trip coil's or a battery's. Alone, it may be RMS.
  if waves.any(wave => direct.is_ac(wave)) { waves.retain(wave => direct.is_ac(wave)) }
  waves
}

fn first_stage(recording: Recording, waves: [Waveform], cycle: F64) -> Finding {
  finding = first_beginning(recording, waves, cycle)
  :found(onset) = finding else return finding

  // What was found is only a later stage, if something began too near the start to be placed, or
  // was taken for noise.
  if stages.has_earlier(waves, onset) { :unclear(:blurred) } else { finding }
}

fn first_beginning(recording: Recording, waves: [Waveform], cycle: F64) -> Finding {
  onsets = search(recording, waves, cycle, Look.plain)
  finding = judge(recording, waves, onsets, cycle)
  if finding is not (:found(_) | :unclear(:no_change | :not_a_fault)) { return finding }

  // A keener search may find a beginning that was missed. It never moves one that wasn't.
  retried = search(recording, waves, cycle, Look.keen)
  missed = soonest(retried) else return finding
  if soonest(onsets) is some(first) and first.latest < missed.latest { return finding }
  second_look = judge(recording, waves, retried, cycle)

  // A beginning that was found stands, unless it now turns out to be the second of two, or its
  // margin starts after a change that's clear.
  :found(onset) = finding else return second_look
  is_second = onset.follows(missed, cycle) and second_look is :unclear(:two_faults | :later_sag)
  is_late = missed.latest < onset.earliest and second_look is :found(_)
  if is_second or is_late { second_look } else { finding }
}

// Finds each channel's first change. For a cycle after the rate changes, a harmonic is sampled at
// new angles and can pass for one, so that counts only if some wave really changed.
fn search(recording: Recording, waves: [Waveform], cycle: F64, look: Look) -> List<Onset?> {
  var passed: Onset? = none
  loop {
    onsets = waves.map(wave => {
      from = if passed is some(start) { wave.reading_after(start.latest, 0.25) } else { 0 }
      first_change.find(wave, look, from)
    })

    first = soonest(onsets) else return onsets
    if not new_rate.is_false_start(recording, waves, first.latest, cycle) { return onsets }

    passed = first
  }
}

fn judge(recording: Recording, waves: [Waveform], onsets: [Onset?], cycle: F64) -> Finding {
  onset = soonest(onsets) else return :unclear(:no_change)

  if F64(onset.width()) > 2.0 * cycle { return :unclear(:blurred) }
  if F64(recording.end() - onset.latest) < cycle { return :unclear(:cut_short) }
  if not ends.is_beginning(waves, onsets, onset.latest, cycle) { return :unclear(:not_a_fault) }
  if beginnings.has_larger_current(waves, onsets, onset, cycle) { return :unclear(:two_faults) }
  if beginnings.has_later_sag(waves, onset, cycle) { return :unclear(:later_sag) }
  :found(onset)
}

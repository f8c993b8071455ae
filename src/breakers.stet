// Collects what each breaker did, from the on/off channels of every recording.
import ./contacts { Choices }
import ./order { Opening, Truth }
import ./timeline { Timeline, Track }

// `channel` is the contact's position among its recording's on/off channels.
pub data Event { breaker: Text, channel: Int, opening: Opening }

pub data Survey {
  events: List<Event> = [],  // in the order that they were seen on the timeline
  stayed_closed: List<Text> = [],
  open_at_start: List<Text> = [],
  may_miss_a_trip: Bool = false,   // whether one of those may have opened since the fault began
  other_changes: List<Text> = [],  // channels that changed, but aren't known to be breakers
}

pub fn survey(timeline: Timeline, choices: Choices) -> Survey {
  // Every opening that a breaker's contact recorded is there once, and no other.
  claim every number, track in timeline.tracks { covers(result.events, number, track, choices) }
  claim every event in result.events { is_from(event, timeline.tracks, choices) }
  claim has_no_repeats(result.events)
  claim order.is_in_order(result.events.map(event => event.opening))
  claim result.may_miss_a_trip == any track in timeline.tracks {
    has_open_breaker(track, choices)
      and not (track.onset is some(onset) and track.recording.times[0] <= onset.earliest)
  }

  var found = Survey { events: all_events(timeline, choices) }
  for number, track in timeline.tracks {
    invariant found.may_miss_a_trip == any earlier in timeline.tracks[..number] {
      has_open_breaker(earlier, choices) and not earlier.began_before_fault()
    }

    var began_open = false
    for status in track.recording.statuses {
      name = "{track.name}:{status.name}"
      if choices.contact(track.name, status.name) is some(contact) {
        if status.states[0] != contact.closed_state {
          found.open_at_start.push(name)
          began_open = true
        } else if status.states.all(state => state == contact.closed_state) {
          found.stayed_closed.push(name)
        }
      } else if status.states.any(state => state != status.states[0]) {
        found.other_changes.push(name)
      }
    }

    if began_open and not track.began_before_fault() { found.may_miss_a_trip = true }
  }

  found
}

// The opening that's listed first, if it's known to have come before all the others, and no breaker
// may have tripped before its recording began.
pub fn Survey.known_first(self) -> Event? {
  claim if result is some(first) { @events.size > 0 and first == @events[0] }
  claim (result is not none)
    == (not @may_miss_a_trip
      and @events.size > 0
      and every j in 1..@events.size { order.precedes(@events[0].opening, @events[j].opening) })

  // Whatever happened between the samples, no other breaker opened before it or with it.
  claim every truths: List<Truth> {
    if result is not none and order.all_fit(truths, @events.map(event => event.opening)) {
      every j in 1..truths.size { order.is_really_before(truths[0], truths[j]) }
    }
  }

  if @may_miss_a_trip { return none }
  first = try @events.first()
  if @events[1..].all(other => first.opening.is_known_before(other.opening)) { first } else { none }
}

// Whenever the fault really began, no breaker is called first if another may have tripped between
// then and the start of its own recording.
pub proof fn no_trip_is_overlooked(timeline: Timeline, choices: Choices, faults: [Int]) {
  require timeline.allows(faults)

  claim survey(timeline, choices).known_first() is none or every i, track in timeline.tracks {
    if has_open_breaker(track, choices) { track.recording.start() <= faults[i] }
  }
}

// Whether some breaker was already open at the recording's first sample.
spec fn has_open_breaker(track: Track, choices: Choices) -> Bool {
  any status in track.recording.statuses {
    choices.contact(track.name, status.name) is some(contact)
      and status.states[0] != contact.closed_state
  }
}

// If what the user said by hand is true, then so is what the proofs of the order take as given.
pub proof fn true_word_is_enough(
  timeline: Timeline,
  choices: Choices,
  events: [Event],
  faults: [Int],
  truths: [Truth],
) {
  require timeline.allows(faults), truths.size == events.size
  require every i, event in events {
    is_from(event, timeline.tracks, choices)
      and event.opening.last_closed < truths[i].opened <= event.opening.first_open
      and truths[i].fault == faults[event.opening.recording]
  }

  claim order.all_fit(truths, events.map(event => event.opening))
}

// Whether this channel is a breaker's contact, and is first seen open at sample `i`.
spec fn opens(track: Track, channel: Int, i: Int, choices: Choices) -> Bool {
  status = track.recording.statuses.get(channel) else return false
  contact = choices.contact(track.name, status.name) else return false
  1 <= i < status.states.size
    and status.states[i - 1] == contact.closed_state
    and status.states[i] != contact.closed_state
}

spec fn is_at(event: Event, number: Int, channel: Int, time: Int) -> Bool {
  event.opening.recording == number
    and event.channel == channel
    and event.opening.first_open == time
}

spec fn covers_channel(
  events: [Event],
  number: Int,
  track: Track,
  channel: Int,
  choices: Choices,
) -> Bool {
  every i, time in track.recording.times {
    if opens(track, channel, i, choices) {
      any event in events { is_at(event, number, channel, time) }
    }
  }
}

spec fn covers(events: [Event], number: Int, track: Track, choices: Choices) -> Bool {
  every channel in 0..track.recording.statuses.size {
    covers_channel(events, number, track, channel, choices)
  }
}

spec fn is_recorded(event: Event, track: Track, choices: Choices) -> Bool {
  (opening, times) = (event.opening, track.recording.times)
  status = track.recording.statuses.get(event.channel) else return false
  event.breaker.starts_with("{track.name}:{status.name}")
    and opening.onset == track.onset
    and opening.tie == track.tie()
    and any i in 1..times.size {
      opens(track, event.channel, i, choices)
        and opening.last_closed == times[i - 1]
        and opening.first_open == times[i]
    }
}

spec fn is_from(event: Event, tracks: [Track], choices: Choices) -> Bool {
  tracks.get(event.opening.recording) is some(track) and is_recorded(event, track, choices)
}

spec fn has_no_repeats(events: [Event]) -> Bool {
  every i, a in events {
    every j, b in events {
      i == j or not is_at(a, b.opening.recording, b.channel, b.opening.first_open)
    }
  }
}

fn all_events(timeline: Timeline, choices: Choices) -> List<Event> {
  claim every number, track in timeline.tracks { covers(result, number, track, choices) }
  claim every event in result { is_from(event, timeline.tracks, choices) }
  claim has_no_repeats(result)
  claim order.is_in_order(result.map(event => event.opening))

  tracks = timeline.tracks
  var events = List<Event>()
  for number, track in tracks { events.append(track_events(number, track, choices)) }
  events.sort_by(event => event.opening.first_open + tracks[event.opening.recording].shift)
  events
}

fn track_events(number: Int, track: Track, choices: Choices) -> List<Event> {
  claim covers(result, number, track, choices)
  claim every event in result {
    event.opening.recording == number and is_recorded(event, track, choices)
  }

  claim has_no_repeats(result)

  var events = List<Event>()
  for channel in 0..track.recording.statuses.size {
    events.append(channel_events(number, track, channel, choices))
  }

  events
}

// A breaker opens more than once if it recloses, or if its contact bounces.
fn channel_events(number: Int, track: Track, channel: Int, choices: Choices) -> List<Event> {
  require 0 <= channel < track.recording.statuses.size
  claim covers_channel(result, number, track, channel, choices)
  claim every event in result {
    event.opening.recording == number
      and event.channel == channel
      and is_recorded(event, track, choices)
  }

  claim has_no_repeats(result)

  (status, times) = (track.recording.statuses[channel], track.recording.times)
  contact = choices.contact(track.name, status.name) else return []
  name = "{track.name}:{status.name}"
  samples = order.opening_samples(status.states, contact.closed_state)
  var events = List<Event>()
  for earlier, i in samples {
    invariant events.size == earlier
    invariant every k, event in events { event.opening.first_open == times[samples[k]] }

    breaker = if earlier == 0 { "{name}" } else { "{name} (opening {earlier + 1})" }
    opening = Opening {
      recording: number,
      last_closed: times[i - 1],
      first_open: times[i],
      onset: track.onset,
      tie: track.tie(),
    }

    events.push(Event { breaker, channel, opening })
  }

  events
}

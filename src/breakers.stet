// Collects what each breaker did, from the on/off channels of every recording.
import ./contacts { Choices }
import ./order { Opening }
import ./recording { Status }
import ./timeline { Timeline, Track }
import ./waveform { Onset }

pub data Event { breaker: Text, opening: Opening }

pub data Survey {
  events: List<Event> = [],  // in the order that they were seen on the timeline
  stayed_closed: List<Text> = [],
  open_at_start: List<Text> = [],
  other_changes: List<Text> = [],  // channels that changed, but aren't known to be breakers
}

pub fn survey(timeline: Timeline, choices: Choices) -> Survey {
  var found = Survey {}
  for number, track in timeline.tracks {
    for status in track.recording.statuses {
      name = "{track.name}:{status.name}"
      if choices.contact(track.name, status.name) is some(contact) {
        found.add_breaker(name, openings(number, track, status, contact.closed_state))
        if status.states[0] != contact.closed_state {
          found.open_at_start.push(name)
        } else if status.states.all(state => state == contact.closed_state) {
          found.stayed_closed.push(name)
        }
      } else if status.states.any(state => state != status.states[0]) {
        found.other_changes.push(name)
      }
    }
  }

  found.events.sort_by(
    event => event.opening.first_open + timeline.tracks[event.opening.recording].shift
  )
  found
}

// A breaker opens more than once if it recloses, or if its contact bounces.
fn Survey.add_breaker(edit self, name: Str, openings: [Opening]) {
  for i, opening in openings {
    breaker = if i == 0 { "{name}" } else { "{name} (opening {i + 1})" }
    @events.push(Event { breaker, opening })
  }
}

fn openings(number: Int, track: Track, status: Status, closed_state: Bool) -> List<Opening> {
  times = track.recording.times
  onset: Onset? = if track.finding is :found(found) { found } else { none }
  order.opening_samples(status.states, closed_state).map(i => {
    Opening { recording: number, last_closed: times[i - 1], first_open: times[i], onset }
  })
}

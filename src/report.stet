// Words the report: how each clock was corrected, and the order in which the breakers opened.
import printf
import unicode
import ./breakers { Event, Survey }
import ./clock
import ./timeline { Timeline, Track }

pub fn text(timeline: Timeline, survey: Survey) -> Text {
  var sections: List<Text> = [clocks(timeline.tracks)]
  aligned = survey.events.filter(event => event.opening.onset is not none)
  if timeline.fault is some(fault) and not aligned.is_empty() {
    sections.push(aligned_openings(aligned, timeline.tracks, fault))
  }

  for number, track in timeline.tracks {
    own = survey.events.filter(event => event.opening.recording == number)
    if not track.is_aligned() and not own.is_empty() {
      sections.push(unaligned_openings(own, track))
    }
  }

  if survey.events.is_empty() { sections.push("No breaker was seen to open.\n") }
  sections += list("Stayed closed:", survey.stayed_closed)
  sections += list("Already open when the recording began:", survey.open_at_start)
  sections += list(
    "Changed, but not taken for a breaker (name one with --closed or --open):",
    survey.other_changes,
  )
  sections.join("\n")
}

fn clocks(tracks: [Track]) -> Text {
  var rows: List<List<Text>> = [["Recording", "Relay", "Fault by its own clock", "Correction (s)"]]
  var doubts = List<Text>()
  reference = tracks.find_where(track => track.is_aligned())
  for number, track in tracks {
    relay = "{track.recording.station} {track.recording.device}"
    match track.finding {
      :found(onset) => {
        correction = if number == reference { "reference" } else { signed_seconds(track.shift) }
        rows.push([track.name, relay, clock.format(onset.likeliest), correction])
      }
      :unclear(doubt) => {
        rows.push([track.name, relay, "not clear", "unaligned"])
        doubts.push("{track.name}: {doubt.reason}")
      }
    }
  }

  table = "Clocks:\n" + indented(unicode.format_table(rows, [:left, :left, :left, :right]))
  ([table] + list("Unaligned, and left on their own clocks:", doubts)).join("\n")
}

fn signed_seconds(micros: Int) -> Text {
  (if micros < 0 { "" } else { "+" }) + clock.in_seconds(micros)
}

fn aligned_openings(events: [Event], tracks: [Track], fault: Int) -> Text {
  var rows: List<List<Text>> = [["Order", "Breaker", "Seen open", "Earliest", "Latest"]]
  for i, place in places(events) {
    opening = events[i].opening
    seen = opening.first_open + tracks[opening.recording].shift - fault
    (earliest, latest) = opening.after_fault() else panic("an aligned opening has an onset")
    times = [seen, earliest, latest].map(micros => clock.in_milliseconds(micros))
    rows.push([place, events[i].breaker] + times)
  }

  "Breaker openings, in ms after the fault began:\n"
    + indented(unicode.format_table(rows, [:left, :left, :right, :right, :right]))
    + unknown_orders(events)
}

fn unaligned_openings(events: [Event], track: Track) -> Text {
  var rows: List<List<Text>> = [["Order", "Breaker", "Seen open, by its own clock"]]
  for i, place in places(events) {
    rows.push([place, events[i].breaker, clock.format(events[i].opening.first_open)])
  }

  "Breaker openings in {safe(track.label())}, with no known order against other recordings:\n"
    + indented(unicode.format_table(rows, []))
    + unknown_orders(events)
}

// "2-3" means second or third.
fn places(events: [Event]) -> List<Text> {
  openings = events.map(event => event.opening)
  openings.map(opening => {
    (first, last) = opening.places(openings)
    if first == last { "{first}" } else { "{first}-{last}" }
  })
}

// Having no known order doesn't carry over from one pair to the next, so each pair is listed.
fn unknown_orders(events: [Event]) -> Text {
  var lines = ""
  for i, a in events {
    for b in events[i + 1..] {
      if not a.opening.is_known_before(b.opening) {
        lines += "  No known order: {safe(a.breaker)} and {safe(b.breaker)}\n"
      }
    }
  }

  lines
}

// Returns one section, or none if there's nothing to list.
fn list(title: Str, items: [Text]) -> List<Text> {
  if items.is_empty() { return [] }
  ["{title}\n" + items.map(item => "  {safe(item)}\n").join("")]
}

fn indented(lines: Str) -> Text { lines.lines().map(line => "  {line}\n").join("") }

// Names come from files, and mustn't control the terminal.
fn safe(name: Str) -> Text { printf.replace_control_chars(name) }

// Words the report: how each clock was corrected, and the order in which the breakers opened.
import printf
import unicode
import ./breakers { Survey }
import ./clock
import ./tables { Table }
import ./timeline { Timeline, Track }

pub fn text(timeline: Timeline, survey: Survey) -> Text {
  proved require tables.is_in_order(survey.events)
  proved require every event in survey.events {
    0 <= event.opening.clock_owner() < timeline.tracks.size
  }

  claim every table in tables.of_openings(survey.events, timeline.tracks.size) {
    result.contains(openings(table, timeline.tracks))
  }

  // Each recording that was placed by hand has its line.
  claim every track in timeline.tracks {
    if placed_by_hand(track, timeline.tracks) is some(line) { result.contains(item(line)) }
  }

  var sections: List<Text> = [clocks(timeline.tracks)]
  sections += list(
    "Placed by hand:",
    timeline.tracks.filter_map(track => placed_by_hand(track, timeline.tracks)),
  )
  sections += tables.of_openings(survey.events, timeline.tracks.size)
    .map(table => openings(table, timeline.tracks))
  if survey.events.is_empty() { sections.push("No breaker was seen to open.\n") }
  sections += list("Stayed closed:", survey.stayed_closed)
  sections += list("Already open when the recording began:", survey.open_at_start)
  sections += list(
    "Changed, but not taken for a breaker (name one with --closed or --open):",
    survey.other_changes,
  )
  sections.join("\n")
}

// One line, which has to be true without the rest of the report.
pub fn first_to_open(survey: Survey) -> Text {
  claim if survey.known_first() is some(first) {
    result.starts_with("First to open: " + as_in_table(first.breaker) + ", ")
  } else {
    result == "First to open: not known\n"
  }

  first = survey.known_first() else return "First to open: not known\n"
  seen_open = tables.times(first.opening)[0]
  when = if first.opening.onset is none {
    "at {seen_open} by its own clock"
  } else {
    "{seen_open} ms after the fault began"
  }

  "First to open: {as_in_table(first.breaker)}, {when}\n"
}

fn clocks(tracks: [Track]) -> Text {
  var rows: List<List<Text>> = [["Recording", "Relay", "Fault by its own clock", "Correction (s)"]]
  var doubts = List<Text>()
  reference = tracks.find_where(track => track.is_aligned())
  for number, track in tracks {
    relay = "{track.recording.station} {track.recording.device}"
    if track.onset is some(onset) {
      correction = if number == reference { "reference" } else { signed_seconds(track.shift) }
      rows.push([track.name, relay, clock.format(onset.likeliest), correction])
    } else {
      rows.push([track.name, relay, "not clear", "unaligned"])
      doubts.push("{track.name}: {why_unaligned(track, tracks)}")
    }
  }

  table = "Clocks:\n" + indented(unicode.format_table(rows, [:left, :left, :left, :right]))
  ([table] + list("Unaligned, and left on their own clocks:", doubts)).join("\n")
}

fn why_unaligned(track: Track, tracks: [Track]) -> Text {
  match (track.placement, track.finding) {
    (:unaligned, _) => "you asked for that"
    (:by_clock(tie), _) => "it shares the clock of {tracks[tie.other].name}"
    (:as_found, :unclear(doubt)) => doubt.reason
    else => panic("the recording is aligned")
  }
}

fn placed_by_hand(track: Track, tracks: [Track]) -> Text? {
  claim (result is not none) == (track.placement is :by_fault(_, _) | :by_clock(_))

  how = match track.placement {
    :by_fault(_, within) => "by the fault's time, within {clock.in_milliseconds(within)} ms"
    :by_clock(tie) => {
      "by the clock of {tracks[tie.other].name}, within {clock.in_milliseconds(tie.within)} ms"
    }
    :as_found | :unaligned => return none
  }

  if track.onset is some(placed) and track.finding is :found(found) and not placed.overlaps(found) {
    "{track.name}: {how}, though its samples show a beginning at {clock.format(found.likeliest)}"
  } else {
    "{track.name}: {how}"
  }
}

fn signed_seconds(micros: Int) -> Text {
  (if micros < 0 { "" } else { "+" }) + clock.in_seconds(micros)
}

fn openings(table: Table, tracks: [Track]) -> Text {
  listing = match table.group {
    :aligned => {
      headings: List<Text> = ["Order", "Breaker", "Seen open", "Earliest", "Latest"]
      "Breaker openings, in ms after the fault began:\n"
        + indented(unicode.format_table([headings] + table.rows, [
          :left,
          :left,
          :right,
          :right,
          :right,
        ]))
    }
    :unaligned(number) => {
      headings: List<Text> = ["Order", "Breaker", "Seen open, by its own clock"]
      label = safe(labels_on_clock(number, tracks))
      "Breaker openings in {label}, with no known order against other recordings:\n"
        + indented(unicode.format_table([headings] + table.rows, []))
    }
  }

  listing + table.unknown_orders.map(line => item(line)).join("")
}

// Names a recording and those that are tied to it.
fn labels_on_clock(owner: Int, tracks: [Track]) -> Text {
  var labels = List<Text>()
  for number, track in tracks {
    if number == owner or track.tie()?.other == owner { labels.push(track.label()) }
  }

  labels.join(" and ")
}

// Returns one section, or none if there's nothing to list.
fn list(title: Str, items: [Text]) -> List<Text> {
  if items.is_empty() { return [] }
  ["{title}\n" + items.map(line => item(line)).join("")]
}

fn item(line: Str) -> Text { "  {safe(line)}\n" }

fn indented(lines: Str) -> Text { lines.lines().map(line => "  {line}\n").join("") }

// Names come from files, and mustn't control the terminal.
fn safe(name: Str) -> Text { printf.replace_control_chars(name) }

// A table leaves out the direction marks that `safe` replaces.
fn as_in_table(name: Text) -> Text { unicode.format_table([[name]], []).trim_suffix("\n") }

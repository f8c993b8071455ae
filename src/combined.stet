// Writes the combined record as CSV. It has a row for each time at which any relay read a channel,
// so no reading is lost, and a recording whose clock is years away adds no rows in between.
import ./clock
import ./description { Unit }
import ./recording { Analog, Recording, Status }
import ./timeline { Timeline, Track }

const significant_digits = 7

pub fn write<E>(timeline: Timeline, add: fn([u8]) fails E) {
  // The headings come first, and then one row for each time, in order.
  claim if succeeds { write_line.calls.size == 1 + timeline.sample_times().size }
  claim before write_line(line, _) {
    times = timeline.sample_times()
    if write_line.calls.size == 0 {
      is_header(line, timeline.tracks)
    } else {
      times.get(write_line.calls.size - 1) is some(at)
        and is_row(line, timeline.tracks, timeline.fault else times[0], at)
    }
  }

  write_line(header(timeline.tracks), add)
  times = timeline.sample_times()
  places = timeline.tracks.map(track => track.recording.analogs.map(decimal_places))
  for at in times {
    write_line(row(timeline.tracks, places, timeline.fault else times[0], at), add)
  }
}

fn write_line<E>(line: [Text], add: fn([u8]) fails E) {
  add(line.join(","))
  add("\n")
}

spec fn width(track: Track) -> Int { track.recording.analogs.size + track.recording.statuses.size }

// The number of columns that the two times and these recordings take up.
spec fn columns(tracks: [Track]) -> Int { 2 + tracks.sum(track => width(track)) }

spec fn is_header(line: [Text], tracks: [Track]) -> Bool {
  line.size == columns(tracks)
    and line[0] == "seconds"
    and line[1] == "clock"
    and every i, track in tracks {
      names_channels(line[columns(tracks[..i])..columns(tracks[..i + 1])], track)
    }
}

spec fn is_row(line: [Text], tracks: [Track], origin: Int, at: Int) -> Bool {
  line.size == columns(tracks)
    and Int.min_value() <= at - origin <= Int.max_value()
    and line[0] == clock.in_seconds(at - origin)
    and line[1] == clock.format(at)
    and every i, track in tracks {
      shows_channels(line[columns(tracks[..i])..columns(tracks[..i + 1])], track, at)
    }
}

spec fn names_channels(line: [Text], track: Track) -> Bool {
  analogs = track.recording.analogs
  line.size == width(track)
    and (every i, analog in analogs { line[i] == analog_heading(track, analog) })
    and every i, status in track.recording.statuses {
      line[analogs.size + i] == status_heading(track, status)
    }
}

spec fn shows_channels(line: [Text], track: Track, at: Int) -> Bool {
  analogs = track.recording.analogs
  line.size == width(track)
    and (every i, analog in analogs {
      shows_analog(line[i], analog, track.recording, at - track.shift - analog.skew)
    })
    and every i, status in track.recording.statuses {
      shows_status(line[analogs.size + i], status, track.recording, at - track.shift)
    }
}

// At the time of a reading, it's that reading. It's empty outside the recording, in a pause, and on
// either side of a missed reading.
spec fn shows_analog(cell: Text, analog: Analog, recording: Recording, at: Int) -> Bool {
  times = recording.times
  if not times[0] <= at <= times[times.size - 1] { return cell == "" }
  every i, value in analog.values {
    if at == times[i] {
      if value is some(read) { cell == number(read, decimal_places(analog)) } else { cell == "" }
    } else if i > 0
        and times[i - 1] < at < times[i]
        and (recording.after_pauses.has(i) or value is none or analog.values[i - 1] is none) {
      cell == ""
    }
  }
}

// It's the state that was last sampled, and empty outside the recording and in a pause.
spec fn shows_status(cell: Text, status: Status, recording: Recording, at: Int) -> Bool {
  times = recording.times
  if not times[0] <= at <= times[times.size - 1] { return cell == "" }
  every i, is_on in status.states {
    if times[i] <= at and (i == times.size - 1 or at < times[i + 1]) {
      is_paused = times[i] < at and recording.after_pauses.has(i + 1)
      cell == if is_paused { "" } else if is_on { "1" } else { "0" }
    }
  }
}

fn header(tracks: [Track]) -> List<Text> {
  claim is_header(result, tracks)

  var line: List<Text> = ["seconds", "clock"]
  for track in tracks { line.append(headings(track)) }
  line
}

fn headings(track: Track) -> List<Text> {
  claim names_channels(result, track)

  track.recording.analogs.map(analog => analog_heading(track, analog))
    + track.recording.statuses.map(status => status_heading(track, status))
}

fn analog_heading(track: Track, analog: Analog) -> Text {
  quoted("{track.label()}:{analog.name} [{symbol(analog.unit)}]")
}

fn status_heading(track: Track, status: Status) -> Text { quoted("{track.label()}:{status.name}") }

fn symbol(unit: Unit) -> Text {
  match unit {
    :volts => "V"
    :amperes => "A"
    :other(written) => written
  }
}

// A spreadsheet would run a cell that begins like a formula.
fn quoted(name: Str) -> Text {
  cell = if name.get(0) is some('=' | '+' | '-' | '@') { "'{name}" } else { "{name}" }
  if not cell.bytes.any(byte => byte is ',' | '"' | '\r' | '\n') { return cell }
  "\"" + cell.replace("\"", "\"\"") + "\""
}

// Rounding goes by a channel's peak, which is too slow to find again for each row.
spec fn are_places(places: [Int?], track: Track) -> Bool {
  places.size == track.recording.analogs.size
    and every i, analog in track.recording.analogs { places[i] == decimal_places(analog) }
}

fn row(tracks: [Track], places: [List<Int?>], origin: Int, at: Int) -> List<Text> {
  proved require places.size == tracks.size
    and every i, track in tracks { are_places(places[i], track) }
  claim is_row(result, tracks, origin, at)

  var line: List<Text> = [clock.in_seconds(at - origin), clock.format(at)]
  for i, track in tracks { line.append(cells(track, places[i], at)) }
  line
}

fn cells(track: Track, places: [Int?], at: Int) -> List<Text> {
  proved require are_places(places, track)
  claim shows_channels(result, track, at)

  (recording, own_time) = (track.recording, at - track.shift)
  var line = List<Text>()
  line.reserve(recording.analogs.size + recording.statuses.size)
  for i in 0..recording.analogs.size { line.push(analog_cell(recording, i, places[i], own_time)) }
  line.append(status_cells(recording, own_time))
  line
}

fn analog_cell(recording: Recording, channel: Int, places: Int?, at: Int) -> Text {
  require 0 <= channel < recording.analogs.size
  proved require places == decimal_places(recording.analogs[channel])
  claim {
    analog = recording.analogs[channel]
    shows_analog(result, analog, recording, at - analog.skew)
  }

  if recording.value_at(channel, at) is some(value) { number(value, places) } else { "" }
}

fn status_cells(recording: Recording, at: Int) -> List<Text> {
  claim result.size == recording.statuses.size
  claim every i, status in recording.statuses { shows_status(result[i], status, recording, at) }

  states = recording.states_at(at) else return List.filled(recording.statuses.size, "")
  states.map(is_on => if is_on { "1" } else { "0" })
}

// Returns the places that show a channel's peak to `significant_digits` and also one count of it,
// or none if its values are too small to round.
fn decimal_places(analog: Analog) -> Int? {
  peak = analog.values.filter_map(value => value.map(each => each.abs())).max() else 0.0
  finest = min(peak * 10.0.powi(1 - significant_digits), analog.resolution / 10.0)
  for places in 0..=15 {
    if 10.0.powi(-places) <= finest { return places }
  }

  none
}

// Adding 0 turns -0 into 0.
fn number(value: F64, places: Int?) -> Text {
  "{(if places is some(count) { value.round_to(count) } else { value }) + 0.0}"
}

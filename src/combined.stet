// Writes the combined record as CSV. It has a row for each time at which any relay read a channel,
// so no reading is lost, and a recording whose clock is years away adds no rows in between.
import ./clock
import ./description { Unit }
import ./recording { Analog }
import ./timeline { Timeline, Track }

const significant_digits = 7

pub fn write<E>(timeline: Timeline, add: fn([u8]) fails E) {
  add(header(timeline.tracks))
  times = timeline.sample_times()
  places = timeline.tracks.map(track => track.recording.analogs.map(decimal_places))
  for at in times {
    var row = "{clock.in_seconds(at - (timeline.fault else times[0]))},{clock.format(at)}"
    for i, track in timeline.tracks { add_cells(edit row, track, places[i], at) }
    row.push('\n')
    add(row)
  }
}

fn header(tracks: [Track]) -> Text {
  var names: List<Text> = ["seconds", "clock"]
  for track in tracks {
    for analog in track.recording.analogs {
      names.push("{track.label()}:{analog.name} [{symbol(analog.unit)}]")
    }

    for status in track.recording.statuses { names.push("{track.label()}:{status.name}") }
  }

  names.map(name => quoted(name)).join(",") + "\n"
}

fn symbol(unit: Unit) -> Text {
  match unit {
    :volts => "V"
    :amperes => "A"
    :other(written) => written
  }
}

// A spreadsheet would run a cell that begins like a formula.
fn quoted(name: Str) -> Text {
  cell = if name.get(0) is some('=' | '+' | '-' | '@') { "'{name}" } else { "{name}" }
  if not cell.bytes.any(byte => byte is ',' | '"' | '\r' | '\n') { return cell }
  "\"" + cell.replace("\"", "\"\"") + "\""
}

// A cell is empty where its relay wasn't recording.
fn add_cells(edit row: Text, track: Track, places: [Int?], at: Int) {
  own_time = at - track.shift
  for channel in 0..track.recording.analogs.size {
    row.push(',')
    if track.recording.value_at(channel, own_time) is some(value) {
      row.add(number(value, places[channel]))
    }
  }

  if track.recording.states_at(own_time) is some(states) {
    for is_on in states {
      row.add(if is_on { ",1" } else { ",0" })
    }
  } else {
    for _ in track.recording.statuses { row.push(',') }
  }
}

// Returns the places that show a channel's peak to `significant_digits` and also one count of it,
// or none if its values are too small to round.
fn decimal_places(analog: Analog) -> Int? {
  peak = analog.values.filter_map(value => value.map(each => each.abs())).max() else 0.0
  finest = min(peak * 10.0.powi(1 - significant_digits), analog.resolution / 10.0)
  for places in 0..=15 {
    if 10.0.powi(-places) <= finest { return places }
  }

  none
}

// Adding 0 turns -0 into 0.
fn number(value: F64, places: Int?) -> Text {
  "{(if places is some(count) { value.round_to(count) } else { value }) + 0.0}"
}

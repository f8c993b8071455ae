import ./clock { Instant }
import ./finding { Finding, Onset }
import ./recording { Recording, Status }
import ./timeline { Source }

fn source(name: Str, times: [Instant], values: [F64?], states: [Bool], fault: Int?) -> Source {
  finding: Finding = if fault is some(at) {
    :found(Onset { earliest: at, likeliest: at, latest: at })
  } else {
    :unclear(:no_change)
  }

  analogs: List<Analog> = [Analog { name: "IA", unit: :amperes, skew: 0, resolution: 1.0, values }]
  statuses: List<Status> = [Status { name: "52A", states }]
  recording = Recording { station: "", device: "", line_hertz: none, times, analogs, statuses }
  Source { name, recording, finding }
}

fn csv(sources: List<Source>) -> Text {
  var out = List<u8>()
  write(timeline.align(sources), bytes => out.extend(bytes))
  out.into_text() else panic("the record is UTF-8")
}

test "analog channels are interpolated, and on/off channels are held" {
  a = source("a", [0, 1000, 2000], [0.0, 100.0, -100.0], [true, false, true], 1000)
  b = source("b", [9000, 9300, 9900], [1.0, 2.0, 3.0], [false, true, false], 9250)
  expect csv([a, b]) == """
    seconds,clock,a:IA [A],a:52A,b:IA [A],b:52A
    -0.001000,1970-01-01T00:00:00.000000,0,1,,
    -0.000250,1970-01-01T00:00:00.000750,75,1,1,0
    0.000000,1970-01-01T00:00:00.001000,100,0,1.833333,0
    0.000050,1970-01-01T00:00:00.001050,90,0,2,1
    0.000650,1970-01-01T00:00:00.001650,-30,0,3,0
    0.001000,1970-01-01T00:00:00.002000,-100,1,,

    """
}

test "an unaligned recording is marked, and stays where its own clock puts it" {
  a = source("a", [1_000_000_000_000_000], [5.0], [true], 1_000_000_000_000_000)
  b = source("b", [0], [-0.0], [false], none)
  expect csv([a, b]) == """
    seconds,clock,a:IA [A],a:52A,b (unaligned):IA [A],b (unaligned):52A
    -1000000000.000000,1970-01-01T00:00:00.000000,,,0,0
    0.000000,2001-09-09T01:46:40.000000,5,1,,

    """
}

fn column(text: Str, at: Int) -> List<Text> {
  text.lines()[1..].map(line => "{line.split(',').list()[at]}")
}

test "nothing is interpolated across a missed reading" {
  a = source("a", [0, 20, 40], [1.0, none, 3.0], [true, true, true], none)
  b = source("b", [10, 30], [0.0, 0.0], [true, true], none)
  expect column(csv([a, b]), 2) == ["1", "", "", "", "3"]
}

test "a skewed channel is read where it was really sampled" {
  var a = source("a", [0, 100, 200], [0.0, 10.0, 20.0], [true, true, true], none)
  a.recording.analogs[0].skew = 30
  expect csv([a]) == """
    seconds,clock,a (unaligned):IA [A],a (unaligned):52A
    0.000000,1970-01-01T00:00:00.000000,,1
    0.000030,1970-01-01T00:00:00.000030,0,1
    0.000100,1970-01-01T00:00:00.000100,7,1
    0.000130,1970-01-01T00:00:00.000130,10,1
    0.000200,1970-01-01T00:00:00.000200,17,1
    0.000230,1970-01-01T00:00:00.000230,20,

    """
}

test "a skewed channel keeps its peak, and its first and last readings" {
  var a = source("a", [0, 1000, 2000], [7527.0, 7734.0, 7184.0], [true, true, true], 1000)
  a.recording.analogs[0].skew = each(300, -300, 1000, 2500)
  cells = column(csv([a]), 2)
  expect ["7527", "7734", "7184"].all(reading => cells.has(reading))
}

test "rounding keeps a small reading beside a large one" {
  var a = source("a", [0, 1], [4e9, 0.25], [true, true], none)
  a.recording.analogs[0].resolution = 0.25
  expect column(csv([a]), 2) == ["4000000000", "0.25"]
  expect column(csv([source("a", [0], [1.5e-20], [true], none)]), 2) == ["1.5e-20"]
}

test quoted {
  "pit 1:IA" => "pit 1:IA"
  `a,"b"`    => `"a,""b"""`
  "=cmd:IA"  => "'=cmd:IA"
}

test "a pause is empty between each channel's own readings, and those stay" {
  var a =
    source("a", [0, 100, 900, 1000], [0.0, 10.0, 20.0, 30.0], [true, true, false, false], none)
  a.recording.after_pauses.add(2)
  a.recording.analogs[0].skew = 30
  b = source("b", [500], [7.0], [true], none)
  record = csv([a, b])

  // The rows are at 0, 30, 100, 130, 500, 900, 930, 1000 and 1030.
  expect column(record, 2) == ["", "0", "7", "10", "", "", "20", "27", "30"]
  expect column(record, 3) == ["1", "1", "1", "", "", "0", "0", "0", ""]
}

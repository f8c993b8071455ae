// `rates` has the description's lines from the count of sample rates to the last rate.
fn read(rates: Str, rows: Str, revision: Str = "1999") -> Recording {
  described = description.parse("""
    Shaft,7,{revision}
    2,1A,1D
    1,IA,A,,A,0.5,1,0,-200000,200000,400,5,S
    1,52A,,,1
    50
    {rates}
    01/01/1970,00:00:01.000000
    01/01/1970,00:00:01.000000
    ASCII
    1
    """)
  parse(described, rows)
}

test "raw readings become primary amperes" {
  found = read("1\n1000,3", "1,0,0,1\r\n2, 1000, -10, 1,\r\n3,2000,1,0\r\n\u{1a}")
  expect found.analogs[0].values == [80.0, -320.0, 120.0]
  expect found.analogs[0].resolution == 40.0
  expect found.statuses[0].states == [true, true, false]
  expect found.times == [1_000_000, 1_001_000, 1_002_000]
}

test "a missed reading has no value" {
  rows = "1,,,1\n2,,99999,1\n3,,999999,1"
  expect read("1\n1000,3", rows).analogs[0].values == [none, none, none]
  expect read("1\n1000,3", rows, "2013").analogs[0].values == [none, 4_000_040.0, none]
}

fn offsets(rates: Str, stamps: [Str]) -> List<Int> {
  var rows = ""
  for at, stamp in stamps { rows += "{at + 1},{stamp},0,0\n" }
  read(rates, rows).times.map(at => at - clock.second)
}

test "the sample rate may change" {
  rates = "2\n1000,2\n4000,4"
  expect offsets(rates, ["", "", "", ""]) == [0, 1000, 1250, 1500]
  expect offsets(rates, ["0", "1000", "1250", "1500"]) == [0, 1000, 1250, 1500]
  expect offsets(rates, ["0", "1000", "2000", "2250"]) == [0, 1000, 2000, 2250]
  expect offsets("2\n4000,2\n1000,4", ["0", "0", "0", "0"]) == [0, 250, 1250, 2250]
}

test "rounding doesn't add up over a long recording" {
  expect offsets("1\n960,961", List.filled(961, "0")).last() == clock.second
}

test "timestamps time the samples if there's no rate" {
  expect offsets("0\n0,3", ["-500", "0", "70"]) == [0, 500, 570]
}

fn problem(rates: Str, rows: Str) -> Text {
  _ = read(rates, rows) catch e { return "{e.line}: {e.problem}" }
  "accepted"
}

test problem {
  "1\n1000,2", ""                   => "1: expected 4 fields, but found 1"
  "1\n1000,2", "1,0,5,1\n"          => "1: the description promises 2 samples, but there are 1"
  "1\n1000,1", "1,0,5,1\n2,0,5,1"   => "2: the description promises 1 samples, but there are 2"
  "1\n1000,2", "1,0,5,1\n2,0,5"     => "2: expected 4 fields, but found 3"
  "1\n1000,2", "1,0,5,1\n3,0,5,1"   => "2: sample 3 comes after sample 1"
  "1\n1000,1", "n,0,5,1"            => "1: expected a sample number"
  "1\n1000,1", "1,0,x,1"            => "1: IA isn't a number"
  "1\n1000,1", "1,0,1e308,1"        => "1: IA is too large"
  "1\n1000,1", "1,0,5,0.5"          => "1: 52A isn't 0 or 1"
  "1\n1000,1", "1,0,5,"             => "1: 52A isn't 0 or 1"
  "1\n1e-300,2", "1,0,5,1\n2,0,5,1" => "2: the time is out of range"
  "0\n0,2", "1,7,5,1\n2,7,5,1"      => "2: this sample isn't later than the one before it"
  "0\n0,1", "1,,5,1"                => "1: the timestamp is missing, and the description has no sample rate"
}

const sample = """
  North Shaft,Relay 7,1999
  4,3A,1D
  1,VA,A,,kV,0.5,1,0,-32767,32767,11000,110,P
  2,IA,A,,A,0.25,-2,62.5,-32767,32767,400,5,S
  3,,,,Hz,0.01,0,,,,1,1,P
  1,52A,,,1
  50
  2
  4000,80
  1000,100
  02/03/2026,14:05:09.000000
  02/03/2026,14:05:09.010000
  ASCII
  2
  """

test "each channel is scaled to primary volts or amperes" {
  expect parse(sample).analogs == [
    AnalogChannel {
      name: "VA",
      unit: :volts,
      multiplier: 0.5,
      factor: 1000.0,
      offset: 1000.0,
      skew: 0,
      largest_raw: 32767.0,
    },
    AnalogChannel {
      name: "IA",
      unit: :amperes,
      multiplier: 0.25,
      factor: 80.0,
      offset: -160.0,
      skew: 63,
      largest_raw: 32767.0,
    },
    AnalogChannel {
      name: "A3",
      unit: :other("Hz"),
      multiplier: 0.01,
      factor: 1.0,
      offset: 0.0,
      skew: 0,
      largest_raw: none,
    },
  ]
}

test "units are recognized with their prefixes" {
  expect real_unit("V") == (:volts, 1.0)
  expect real_unit("KV") == (:volts, 1000.0)
  expect real_unit("mV") == (:volts, 0.001)
  expect real_unit("MV") == (:other("MV"), 1.0)
  expect real_unit("Amps") == (:amperes, 1.0)
  expect real_unit("kA") == (:amperes, 1000.0)
  expect real_unit("mA") == (:amperes, 0.001)
}

test "the rest of a description" {
  found = parse(sample)
  expect (found.station, found.device, found.status_names) == ("North Shaft", "Relay 7", ["52A"])
  expect (found.line_hertz, found.sample_count) == (50.0, 100)
  expect found.timing
    == :rates([Rate { hertz: 4000.0, last_sample: 80 }, Rate { hertz: 1000.0, last_sample: 100 }])
  expect clock.format(found.start) == "2026-03-02T14:05:09.000000"
}

test "a description from 1991, in Latin-1 with DOS line endings" {
  rest = "d,7\r\n2,1A,1D\r\n1, IA ,A,,A,2,0,0,0,4095\r\n1,52B,0\r\n60\r\n0\r\n0,9\r\n"
    + "02/03/96,14:05:09.0\r\n02/03/96,14:05:09.1\r\nascii\r\n\u{1a}"
  found = parse(concat(["S", [0xfc], rest]))
  channel = found.analogs[0]
  expect (found.station, channel.name, channel.multiplier * channel.factor) == ("Süd", "IA", 2.0)
  expect (found.timing, found.micros_per_tick, found.sample_count) == (:timestamps, 1.0, 9)
  expect clock.format(found.start) == "1996-02-03T14:05:09.000000"
}

test "timestamps are in the unit of the start time, times the multiplier" {
  stamped = sample.replace("2\n4000,80\n1000,100", "0\n0,100")
  expect (parse(stamped).timing, parse(stamped).micros_per_tick) == (:timestamps, 2.0)
  in_nanoseconds = stamped.replace("1999", "2013").replace("09.000000", "09.000000000")
  expect parse(in_nanoseconds).micros_per_tick == 0.002
}

test "channels with the same name are numbered" {
  repeated = sample
    .replace("4,3A,1D", "5,3A,2D")
    .replace("IA", "VA")
    .replace("1,52A,,,1", "1,52A,,,1\n2,52A,,,1")
  expect parse(repeated).analogs.map(analog => analog.name) == ["VA", "VA #2", "A3"]
  expect parse(repeated).status_names == ["52A", "52A #2"]
}

test "the line frequency may be left out" {
  expect parse(sample.replace("\n50\n", each("\n\n", "\n0\n"))).line_hertz is none
}

fn problem_after(from: Str, to: Str) -> Text {
  _ = parse(sample.replace(from, to)) catch e { return "{e.line}: {e.problem}" }
  "accepted"
}

test problem_after {
  "1999", "2030"                        => "1: expected the COMTRADE revision 1991, 1999 or 2013"
  "4,3A", "5,3A"                        => "2: the channel counts don't add up"
  "3A,1D", "2A,2D"                      => "5: expected an on/off channel, with 3 or 5 fields"
  "3A,1D", "4A,0D"                      => "6: expected an analog channel, with 10 or 13 fields"
  "0.5", "half"                         => "3: the multiplier isn't a number"
  "400,5,S", "400,0,S"                  => "4: the transformer's ratio isn't a positive number"
  "400,5,S", "400,5,"                   => "4: expected P or S, for primary or secondary values"
  "62.5", "1e9"                         => "4: the skew is more than a second"
  "4000,80", "0,80"                     => "9: the sample rate must be above 0, and at most 1 MHz"
  "1000,100", "1000,80"                 => "10: this sample rate has no samples"
  "02/03", "02/13"                      => "11: expected the start time as dd/mm/yyyy,hh:mm:ss.ssssss"
  "ASCII", "BINARY"                     => "13: the samples aren't comma-separated: export the record as ASCII COMTRADE"
  "\nASCII\n2", ""                      => "13: the file ends before the file type"
  "North Shaft,Relay 7,", ""            => "1: expected a station's and a device's name"
  "4,3A,1D", "4"                        => "2: expected channel counts, such as 6,4A,2D"
  "3A", "-3A"                           => "2: the count of analog channels isn't a whole number"
  "400,5,S", "400"                      => "4: expected an analog channel, with 10 or 13 fields"
  "4000,80", "4000"                     => "9: expected a sample rate and the number of its last sample"
  "1000,100", "1000,999999999999999999" => "10: the number of the last sample is too large"
  "14:05:09.000000", "14:05"            => "11: expected the start time as dd/mm/yyyy,hh:mm:ss.ssssss"
  "ASCII\n2", "ASCII\n0"                => "14: the time multiplier must be above 0"
}

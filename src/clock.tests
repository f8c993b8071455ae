fn reformat(date: Str, time_of_day: Str, order: DateOrder) -> Text {
  parse(date, time_of_day, order).map(at => format(at)) else "refused"
}

test reformat {
  "02/03/2026", "14:05:09.123456", :day_first    => "2026-03-02T14:05:09.123456"
  "02/03/96", "14:05:09.5", :month_first         => "1996-02-03T14:05:09.500000"
  "2/3/26", "4:5:9", :month_first                => "2026-02-03T04:05:09.000000"
  "31/12/1969", "23:59:59.999999999", :day_first => "1969-12-31T23:59:59.999999"
  "31/12/2016", "23:59:60.25", :day_first        => "2017-01-01T00:00:00.250000"
  "01/01/0000", "00:00:00", :day_first           => "0000-01-01T00:00:00.000000"
  "31/12/9999", "23:59:59.999999", :day_first    => "9999-12-31T23:59:59.999999"
  "31/12/9999", "23:59:60", :day_first           => "refused"
  "29/02/2026", "00:00:00", :day_first           => "refused"
  "12/31/2026", "00:00:00", :day_first           => "refused"
  "01/01/2026", "24:00:00", :day_first           => "refused"
  "01/01/2026", "00:00:00.123456x", :day_first   => "refused"
  "2026-01-01", "00:00:00", :day_first           => "refused"
}

test "a time is formatted as std formats it" (ms: Int) {
  moment = Moment.from_ms(ms.floor_mod(time.max_millis))
  expect format(moment.ms() * 1000) == time.format_ms(moment).replace("Z", "000")
}

expect format(2_932_897 * day) == "10000-01-01T00:00:00.000000"
expect in_seconds(-250) == "-0.000250"
expect in_milliseconds(62_500) == "62.500"

fn reread(text: Str) -> Text { parse_formatted(text).map(at => format(at)) else "refused" }

test reread {
  "2027-01-04T06:41:25"         => "2027-01-04T06:41:25.000000"
  "2027-01-04T06:41:25.0001"    => "2027-01-04T06:41:25.000100"
  "0026-01-04T06:41:25.123456"  => "0026-01-04T06:41:25.123456"
  "2027-01-04T06:41:25.1234560" => "refused"
  "2027-01-04T06:41:25."        => "refused"
  "2027-01-04T06:41:25Z"        => "refused"
  "2027-01-04T06:41:0"          => "refused"
  "2027-01-04T06:41:60"         => "refused"
  "2027-01-04T06:41"            => "refused"
  "2027-01-04 06:41:25"         => "refused"
  "2027-1-4T06:41:25.000"       => "refused"
  "27-01-04T06:41:25.000"       => "refused"
  "2027-02-29T06:41:25"         => "refused"
  "06:41:25"                    => "refused"
}

test "any time in a report can be read back" (at: Instant) {
  expect parse_formatted(format(at)) == at
}

test "any leeway in a report can be read back" (leeway: Leeway) {
  expect parse_leeway(in_milliseconds(leeway)) == leeway
}

expect parse_leeway("0") == 0 and parse_leeway("2.5") == 2500 and parse_leeway("1000") == 1_000_000

test "a leeway that's malformed or out of range is refused" {
  text = each(
    "",
    "1000.001",
    "1001",
    "-1",
    "+1",
    "1.",
    ".5",
    "0.0001",
    "1.-1",
    "1e2",
    " 1",
    "9".repeat(30),
  )
  expect parse_leeway(text) is none
}

fn reformat(date: Str, time_of_day: Str, order: DateOrder) -> Text {
  parse(date, time_of_day, order).map(at => format(at)) else "refused"
}

test reformat {
  "02/03/2026", "14:05:09.123456", :day_first    => "2026-03-02T14:05:09.123456"
  "02/03/96", "14:05:09.5", :month_first         => "1996-02-03T14:05:09.500000"
  "2/3/26", "4:5:9", :month_first                => "2026-02-03T04:05:09.000000"
  "31/12/1969", "23:59:59.999999999", :day_first => "1969-12-31T23:59:59.999999"
  "31/12/2016", "23:59:60.25", :day_first        => "2017-01-01T00:00:00.250000"
  "01/01/0000", "00:00:00", :day_first           => "0000-01-01T00:00:00.000000"
  "31/12/9999", "23:59:59.999999", :day_first    => "9999-12-31T23:59:59.999999"
  "31/12/9999", "23:59:60", :day_first           => "refused"
  "29/02/2026", "00:00:00", :day_first           => "refused"
  "12/31/2026", "00:00:00", :day_first           => "refused"
  "01/01/2026", "24:00:00", :day_first           => "refused"
  "01/01/2026", "00:00:00.123456x", :day_first   => "refused"
  "2026-01-01", "00:00:00", :day_first           => "refused"
}

test "a time is formatted as std formats it" (ms: Int) {
  moment = Moment.from_ms(ms.floor_mod(time.max_millis))
  expect format(moment.ms() * 1000) == time.format_ms(moment).replace("Z", "000")
}

expect format(2_932_897 * day) == "10000-01-01T00:00:00.000000"
expect in_seconds(-250) == "-0.000250"
expect in_milliseconds(62_500) == "62.500"

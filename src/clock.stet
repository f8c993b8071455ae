// Times on a relay's clock. All times and lengths of time in this program are whole microseconds,
// so that comparing them is exact.
import time

pub const second = 1_000_000
const day = 86_400 * second

// Microseconds since 1970. The range is that of a four-digit year.
pub type Instant = Int where -719_528 * day <= it < 2_932_897 * day

// How far out a time that the user gives may be.
pub type Leeway = Int where 0 <= it <= second

// The user's word that a relay's clock agrees with that of the recording numbered `other`.
pub data Tie { other: Int, within: Leeway }

pub type DateOrder = day_first | month_first

// Reads a date such as "31/12/2026" and a time such as "23:59:59.123456".
pub fn parse(date: Str, time_of_day: Str, order: DateOrder) -> Instant? {
  Instant.of((try parse_date(date, order)).day_number() * day + try parse_time(time_of_day))
}

// Reads a time as `format` writes it, but with up to six decimals.
pub fn parse_formatted(text: Str) -> Instant? {
  (date, some(time_of_day)) = text.cut('T') else return none
  at = try parse(date.split('-').list().reversed().join("/"), time_of_day, :day_first)
  is_whole = text.size >= "2026-12-31T23:59:59".size and not text.ends_with(".")
  if is_whole and format(at).starts_with(text) { at } else { none }
}

// Reads a number of milliseconds, with up to three decimals.
pub fn parse_leeway(text: Str) -> Leeway? {
  (whole, fraction) = text.cut('.')
  digits = fraction else "0"
  if not 1 <= digits.size <= 3 { return none }
  Leeway.of(try number(whole, 1000) * 1000 + try number(digits.pad_end(3, '0'), 999))
}

fn parse_date(text: Str, order: DateOrder) -> time.Date? {
  [first, middle, last] = text.split('/').list() else return none
  (day_text, month_text) = match order {
    :day_first => (first, middle)
    :month_first => (middle, first)
  }

  var year = try number(last, 9999)
  if last.size <= 2 {
    year += if year < 70 { 2000 } else { 1900 }
  }

  time.Date.of(year, try number(month_text, 12), try number(day_text, 31))
}

// Returns the microseconds since midnight. The seconds go up to 60 for a leap second.
fn parse_time(text: Str) -> Int? {
  (whole, fraction) = text.cut('.')
  [hours, minutes, seconds] = whole.split(':').list() else return none
  digits = fraction else ""
  if not digits.bytes.all(digit => digit.is_digit()) { return none }
  micros = try number(digits.first_bytes(6).pad_end(6, '0'), second)
  ((try number(hours, 23) * 60 + try number(minutes, 59)) * 60 + try number(seconds, 60)) * second
    + micros
}

fn number(text: Str, most: Int) -> Int? {
  value = try text.parse_digits(10)
  if value <= most { Int(value) } else { none }
}

// Formats a time as "2026-12-31T23:59:59.123456". A corrected time can fall outside the years that
// `time.Date` holds, so this uses the fact that the calendar repeats every 400 years.
pub fn format(at: Int) -> Text {
  days = at.floor_div(day)
  date = time.Date.from_day_number(days.floor_mod(146_097))
  year = date.year + 400 * days.floor_div(146_097)
  seconds = at.floor_mod(day) / second
  "{year.zero_pad(4)}-{date.month.zero_pad(2)}-{date.day.zero_pad(2)}"
    + "T{(seconds / 3600).zero_pad(2)}:{(seconds / 60 % 60).zero_pad(2)}"
    + ":{(seconds % 60).zero_pad(2)}.{at.floor_mod(second).zero_pad(6)}"
}

pub fn in_seconds(micros: Int) -> Text { with_decimals(micros, 6) }

pub fn in_milliseconds(micros: Int) -> Text { with_decimals(micros, 3) }

fn with_decimals(units: Int, places: Int) -> Text {
  sign = if units < 0 { "-" } else { "" }
  one = 10.pow(places)
  "{sign}{units.abs() / one}.{(units.abs() % one).zero_pad(places)}"
}

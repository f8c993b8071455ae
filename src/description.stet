// Reads a relay's description of its channels, which is a COMTRADE .cfg file.
import ./clock

// What's wrong with one line of a description or a sample file.
pub data Damaged { line: Int, problem: Text }

pub type Unit = volts | amperes | other(Text)

// How far into each sample period a channel is read, in microseconds.
pub type Skew = Int where -clock.second <= it <= clock.second

// A raw reading is worth `raw * multiplier * factor + offset` of `unit`, on the primary side of the
// transformer.
pub data AnalogChannel {
  name: Text,
  unit: Unit,
  multiplier: F64,  // as it's written
  factor: F64,      // for the unit's prefix and the transformer's ratio
  offset: F64,
  skew: Skew,
  largest_raw: F64?,
}

// Samples are numbered from 1, and this rate applies up to and including `last_sample`.
pub data Rate { hertz: F64, last_sample: Size }

pub type Timing = rates(List<Rate>) | timestamps

pub type Revision = of_1991 | of_1999 | of_2013

pub data Description {
  station: Text,
  device: Text,
  revision: Revision,
  analogs: List<AnalogChannel>,
  status_names: List<Text>,
  line_hertz: F64?,
  timing: Timing,
  micros_per_tick: F64,  // the unit of the timestamps
  sample_count: Size,
  start: clock.Instant,
}

// The lines of a description that haven't been read yet begin at index `line`, which is therefore
// also the number of the one that was read last.
type Reader { lines: List<Text>, line: Size = 0 }

fn Reader.damaged(self, take problem: Text) -> Damaged { Damaged { line: @line, problem } }

fn Reader.fields(edit self, what: Str) -> List<Text> {
  @line += 1
  text = @lines.get(@line - 1) else fail @damaged("the file ends before {what}")
  text.split(',').map(field => "{field.trim()}")
}

fn Reader.number(self, text: Str, what: Str) -> F64 {
  text.to_float() else fail @damaged("{what} isn't a number")
}

fn Reader.count(self, text: Str, what: Str) -> Size {
  digits = text.parse_digits(10) else fail @damaged("{what} isn't a whole number")
  Size.of(digits) else fail @damaged("{what} is too large")
}

// Windows may begin a file with a byte-order mark, and old relays end one with Ctrl-Z.
pub fn without_marks(file: [u8]) -> [u8] {
  text = (file.strip_prefix("\u{feff}") else file).trim_end()
  (text.strip_suffix("\u{1a}") else text).trim_end()
}

pub fn parse(file: [u8]) -> Description {
  bytes = without_marks(file)
  text = if bytes.utf8() is some(valid) { "{valid}" } else { Text.from_latin1(bytes) }
  var reader = Reader { lines: text.lines().map(line => "{line}") }

  (station, device, revision) = reader.heading()
  (analog_count, status_count) = reader.channel_counts()
  var analogs = List<AnalogChannel>(), status_names = List<Text>()
  for _ in 0..analog_count { analogs.push(reader.analog_channel()) }
  for _ in 0..status_count { status_names.push(reader.status_name()) }
  number_repeated_names(edit analogs, edit status_names)
  line_hertz = reader.line_hertz()
  (rates, sample_count) = reader.rates()
  (start, is_in_nanoseconds) = reader.start(revision)
  _ = reader.fields("the trigger time")
  reader.check_file_type()

  micros_per_tick = reader.time_multiplier() * if is_in_nanoseconds { 0.001 } else { 1.0 }
  timing: Timing = if rates.is_empty() { :timestamps } else { :rates(rates) }

  Description {
    station,
    device,
    revision,
    analogs,
    status_names,
    line_hertz,
    timing,
    micros_per_tick,
    sample_count,
    start,
  }
}

// Relays often give channels the same name, and a report couldn't tell those apart.
fn number_repeated_names(edit analogs: [AnalogChannel], edit status_names: [Text]) {
  var analogs_seen = Map<Text, Int>(), statuses_seen = Map<Text, Int>()
  for edit analog in analogs { number_if_repeated(edit analog.name, edit analogs_seen) }
  for edit name in status_names { number_if_repeated(edit name, edit statuses_seen) }
}

fn number_if_repeated(edit name: Text, edit seen: Map<Text, Int>) {
  edit count = seen.get_or_insert(name, 0)
  count += 1
  if count > 1 { name += " #{count}" }
}

fn Reader.heading(edit self) -> (Text, Text, Revision) {
  fields = @fields("the station's name")
  [station, device, ..] = fields else fail @damaged("expected a station's and a device's name")
  revision: Revision = match fields.get(2) else "" {
    "" | "1991" => :of_1991
    "1999" | "2001" => :of_1999
    "2013" => :of_2013
    else => fail @damaged("expected the COMTRADE revision 1991, 1999 or 2013")
  }

  (station, device, revision)
}

fn Reader.channel_counts(edit self) -> (Size, Size) {
  [total, analog, status] =
    @fields("the channel counts") else fail @damaged("expected channel counts, such as 6,4A,2D")
  analog_count = @count(analog.trim_chars(ascii_set("Aa")), "the count of analog channels")
  status_count = @count(status.trim_chars(ascii_set("Dd")), "the count of on/off channels")
  if @count(total, "the count of channels") != analog_count + status_count {
    fail @damaged("the channel counts don't add up")
  }

  (analog_count, status_count)
}

// "MV" is left out, since relays that write only capitals use it for millivolts.
fn real_unit(written: Str) -> (Unit, F64) {
  if written == "mV" { return (:volts, 0.001) }
  match written.lower_ascii() {
    "v" | "volt" | "volts" => (:volts, 1.0)
    "kv" => (:volts, 1000.0)
    "a" | "amp" | "amps" | "ampere" | "amperes" => (:amperes, 1.0)
    "ka" => (:amperes, 1000.0)
    "ma" => (:amperes, 0.001)
    else => (:other(written), 1.0)
  }
}

fn Reader.analog_channel(edit self) -> AnalogChannel {
  fields = @fields("the last analog channel")
  [number, name, _, _, written_unit, multiplier, offset, skew, _, largest, ..] =
    fields else fail @damaged("expected an analog channel, with 10 or 13 fields")
  (unit, prefix) = real_unit(written_unit)
  factor = prefix * @transformer_ratio(fields[10..])
  AnalogChannel {
    name: if name.is_empty() { "A{number}" } else { name },
    unit,
    multiplier: @number(multiplier, "the multiplier"),
    factor,
    offset: @number(offset, "the offset") * factor,
    skew: @skew(skew),
    largest_raw: largest.to_float(),
  }
}

fn Reader.skew(self, text: Str) -> Skew {
  if text.is_empty() { return 0 }
  @number(text, "the skew").round().to_int(-clock.second, clock.second)
    else fail @damaged("the skew is more than a second")
}

// Returns what turns a channel's values into primary ones. The 1991 revision has no such fields.
fn Reader.transformer_ratio(self, fields: [Text]) -> F64 {
  if fields.all(field => field.is_empty()) { return 1.0 }
  [primary, secondary, side, ..] =
    fields else fail @damaged("expected an analog channel, with 10 or 13 fields")
  match side {
    "P" | "p" => 1.0
    "S" | "s" => {
      ratio = @number(primary, "the primary rating") / @number(secondary, "the secondary rating")
      if not (ratio > 0.0 and ratio.is_finite()) {
        fail @damaged("the transformer's ratio isn't a positive number")
      }

      ratio
    }
    else => fail @damaged("expected P or S, for primary or secondary values")
  }
}

fn Reader.status_name(edit self) -> Text {
  fields = @fields("the last on/off channel")
  if not 3 <= fields.size <= 6 {
    fail @damaged("expected an on/off channel, with 3 or 5 fields")
  }

  if fields[1].is_empty() { "D{fields[0]}" } else { fields[1] }
}

fn Reader.line_hertz(edit self) -> F64? {
  [text] = @fields("the line frequency") else fail @damaged("expected the line frequency")
  if text.is_empty() { return none }
  hertz = @number(text, "the line frequency")
  if hertz > 0.0 { hertz } else { none }
}

// Returns the rates and the number of samples. There are no rates if the samples are timed by their
// timestamps, which a description says by giving a single rate of 0.
fn Reader.rates(edit self) -> (List<Rate>, Size) {
  [text] = @fields("the sample rates") else fail @damaged("expected the count of sample rates")
  count = @count(text, "the count of sample rates")
  var rates = List<Rate>(), sample_count: Size = 0
  for _ in 0..max(count, 1) {
    [rate, last] = @fields("the last sample rate")
      else fail @damaged("expected a sample rate and the number of its last sample")
    hertz = @number(rate, "the sample rate")
    last_sample = @count(last, "the number of the last sample")
    if last_sample <= sample_count { fail @damaged("this sample rate has no samples") }
    sample_count = last_sample
    if count == 0 or (count == 1 and hertz == 0.0) { break }
    if not 0.0 < hertz <= 1e6 {
      fail @damaged("the sample rate must be above 0, and at most 1 MHz")
    }

    rates.push(Rate { hertz, last_sample })
  }

  (rates, sample_count)
}

// Also says whether the time has nanoseconds, which makes those the unit of the timestamps.
fn Reader.start(edit self, revision: Revision) -> (clock.Instant, Bool) {
  [date, time_of_day] = @fields("the start time") else fail @damaged("expected the start time")
  order: clock.DateOrder = if revision is :of_1991 { :month_first } else { :day_first }
  form = if order is :month_first { "mm/dd/yy" } else { "dd/mm/yyyy" }
  start = clock.parse(date, time_of_day, order)
    else fail @damaged("expected the start time as {form},hh:mm:ss.ssssss")
  (start, revision is :of_2013 and (time_of_day.cut('.').1 else "").size > 6)
}

fn Reader.check_file_type(edit self) {
  [kind] = @fields("the file type") else fail @damaged("expected the file type")
  if not kind.equals_no_case_ascii("ASCII") {
    fail @damaged("the samples aren't comma-separated: export the record as ASCII COMTRADE")
  }
}

fn Reader.time_multiplier(edit self) -> F64 {
  if @line == @lines.size { return 1.0 }
  [text] = @fields("the time multiplier") else fail @damaged("expected the time multiplier")
  multiplier = @number(text, "the time multiplier")
  if multiplier <= 0.0 { fail @damaged("the time multiplier must be above 0") }
  multiplier
}

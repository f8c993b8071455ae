// Decides which on/off channels show a breaker's position. A description doesn't say, so this goes
// by what the user says, or else by the channel's name.

pub table Contact | closed_state: Bool {
  on_when_closed  | true
  on_when_open    | false
}

// The channels that the user named, each as CHANNEL or RECORDING:CHANNEL.
pub data Choices { closed: List<Text> = [], open: List<Text> = [] }

pub fn Choices.contact(self, recording: Str, channel: Str) -> Contact? {
  @chosen("{recording}:{channel}") else @chosen(channel) else by_name(channel)
}

fn Choices.chosen(self, name: Str) -> Contact? {
  if is_among(name, @closed) { return :on_when_closed }
  if is_among(name, @open) { return :on_when_open }
  none
}

// Says what's wrong with the choices, given each recording's name and one of its on/off channels.
pub fn Choices.mistake(self, channels: [(Text, Text)]) -> Text? {
  names = channels.flat_map(((recording, channel)) => [channel, "{recording}:{channel}"])
  for name in @closed + @open {
    if not is_among(name, names) { return "no recording has an on/off channel named {name}" }
    if is_among(name, @closed) and is_among(name, @open) {
      return "{name} is given as both --closed and --open"
    }
  }

  none
}

fn is_among(name: Str, names: [Text]) -> Bool { names.any(each => each.equals_no_case_ascii(name)) }

// These mark an order, a condition, a negation or another switch, as in "CB OPEN CMD".
const not_a_position: List<Text> = [
  "alarm", "alm", "bf", "block", "blocked", "close", "cmd", "coil", "command", "control", "ctl",
  "ctrl", "disconnect", "disconnector", "door", "earth", "earthing", "enable", "enabled", "fail",
  "failed", "failure", "ground", "grounding", "inhibit", "inhibited", "init", "initiate",
  "interlock", "inv", "isolator", "not", "off", "order", "output", "pb", "permissive", "permit",
  "req", "request", "shutter", "to", "trip",
]

const separators = ascii_set_where(c => not (c.is_letter() or c.is_digit()))

// 52 is the standard device number of a breaker. Its "a" contact follows it, and its "b" contact
// does the opposite. A bare name such as "CB1" doesn't say which it is, so it isn't guessed at.
fn by_name(channel: Str) -> Contact? {
  name = channel.lower_ascii().replace("52-", "52").replace("52/", "52")
  words = name.split_in(separators).map(word => without_number(word))
  if is_negated(channel) or words.any(word => not_a_position.has(word)) { return none }

  is_a = words.any(word => word is "52a" | "52aa" | "52ab" | "52ac")
  is_b = words.any(word => word == "52b")
  is_breaker = is_a or is_b or words.any(word => word is "cb" | "bkr" | "brk" | "breaker")
  says_closed = is_a or (is_breaker and words.any(word => word == "closed"))
  says_open = is_b or (is_breaker and words.any(word => word is "open" | "opened"))
  if says_closed == says_open { return none }
  if says_closed { :on_when_closed } else { :on_when_open }
}

fn is_negated(channel: Str) -> Bool {
  channel.has('!') or channel.has('~') or channel.contains("¬") or channel.starts_with("/")
}

fn without_number(word: Str) -> Text {
  var rest = "{word}"
  while rest.size > 0 and rest[rest.size - 1].is_digit() { _ = rest.pop() }
  rest
}

test by_name {
  "52A"                     => some(:on_when_closed)
  "Feeder 3 52a_1"          => some(:on_when_closed)
  "52AB1"                   => some(:on_when_closed)
  "CB Aux 52-A"             => some(:on_when_closed)
  "BKR2 CLOSED"             => some(:on_when_closed)
  "52b"                     => some(:on_when_open)
  "CB1_OPEN"                => some(:on_when_open)
  "Süd breaker opened"      => some(:on_when_open)
  "TRIP"                    => none
  "CB1"                     => none
  "CB OPEN CMD"             => none
  "CB NOT CLOSED"           => none
  "CB fail to open"         => none
  "!52A"                    => none
  "52BF"                    => none
  "152A"                    => none
  "DOOR OPEN"               => none
  "52B CB CLOSED"           => none
  "52A OPEN"                => none
  "52A OFF"                 => none
  "/CB CLOSED"              => none
  "CB OPEN ORDER"           => none
  "CB Open Blocked"         => none
  "CB EARTHING SWITCH OPEN" => none
}

test "the user's word beats the name, and the more exact word wins" {
  choices = Choices { closed: ["in3", "52B"], open: ["pump:IN3"] }
  expect choices.contact("fan", "IN3") == :on_when_closed
  expect choices.contact("pump", "IN3") == :on_when_open
  expect choices.contact("fan", "52B") == :on_when_closed
  expect choices.contact("fan", "CB OPEN") == :on_when_open
  expect choices.contact("fan", "IN4") is none
}

test "a choice has to name a channel, in one way" {
  channels: List<(Text, Text)> = [("fan", "IN3")]
  expect Choices { closed: ["in3"], open: ["fan:IN3"] }.mistake(channels) is none
  expect Choices { open: ["pump:IN3"] }.mistake(channels)
    == "no recording has an on/off channel named pump:IN3"
  expect Choices { closed: ["IN3"], open: ["in3"] }.mistake(channels)
    == "IN3 is given as both --closed and --open"
}

// The ways that relays write a position, with whether each is 1 while the breaker is closed.
fn each_position() -> (Str, Bool) {
  each(
    ("52A", true),
    ("Feeder 3 52a_1", true),
    ("CB CLOSED", true),
    ("52A CLOSED", true),
    ("52B", false),
    ("BKR2 Open", false),
    ("52B OPEN", false),
  )
}

test "a position is never read as the opposite of what its name says" {
  (name, is_on_when_closed) = each_position()
  expect by_name(name)?.closed_state == is_on_when_closed

  opposite = if is_on_when_closed { each("OPEN", "opened", "Off") } else { "CLOSED" }
  expect by_name(each("{name} {opposite}", "{opposite}_{name}")) is none
  expect by_name("{each("!", "~", "/", "¬", "NOT ", "INV_")}{name}") is none
}

test "an order, a condition or another switch isn't the breaker's position" {
  orders = "cmd command control ctrl ctl init initiate order pb req request"
  conditions = "block blocked enable enabled inhibit inhibited interlock permissive permit"
  switches = "disconnect disconnector door earth earthing ground grounding isolator shutter"
  (name, words) = (each_position().0, "{orders} {conditions} {switches}")
  for word in words.words() {
    expect by_name("{name} {word}") is none and by_name("{word.upper_ascii()}_{name}") is none
  }
}

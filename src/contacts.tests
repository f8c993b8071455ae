test by_name {
  "52A"                     => some(:on_when_closed)
  "Feeder 3 52a_1"          => some(:on_when_closed)
  "52AB1"                   => some(:on_when_closed)
  "CB Aux 52-A"             => some(:on_when_closed)
  "BKR2 CLOSED"             => some(:on_when_closed)
  "52b"                     => some(:on_when_open)
  "CB1_OPEN"                => some(:on_when_open)
  "Süd breaker opened"      => some(:on_when_open)
  "TRIP"                    => none
  "CB1"                     => none
  "CB OPEN CMD"             => none
  "CB NOT CLOSED"           => none
  "CB fail to open"         => none
  "!52A"                    => none
  "52BF"                    => none
  "152A"                    => none
  "DOOR OPEN"               => none
  "52B CB CLOSED"           => none
  "52A OPEN"                => none
  "52A OFF"                 => none
  "/CB CLOSED"              => none
  "CB OPEN ORDER"           => none
  "CB Open Blocked"         => none
  "CB EARTHING SWITCH OPEN" => none
}

test "the user's word beats the name, and the more exact word wins" {
  choices = Choices { closed: ["in3", "52B"], open: ["pump:IN3"] }
  expect choices.contact("fan", "IN3") == :on_when_closed
  expect choices.contact("pump", "IN3") == :on_when_open
  expect choices.contact("fan", "52B") == :on_when_closed
  expect choices.contact("fan", "CB OPEN") == :on_when_open
  expect choices.contact("fan", "IN4") is none
}

test "a choice has to name a channel, in one way" {
  channels: List<(Text, Text)> = [("fan", "IN3")]
  expect Choices { closed: ["in3"], open: ["fan:IN3"] }.mistake(channels) is none
  expect Choices { open: ["pump:IN3"] }.mistake(channels)
    == "no recording has an on/off channel named pump:IN3"
  expect Choices { closed: ["IN3"], open: ["in3"] }.mistake(channels)
    == "IN3 is given as both --closed and --open"
}

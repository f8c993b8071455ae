// Reads what the user says of the recordings by hand, and checks it against them.
import ./clock { Instant, Leeway, Tie }
import ./recording { Recording }
import ./timeline { Placement, Source }

// How far outside its recording a fault's time may be.
const reach = 60 * clock.second

// A recording's name, as in the report.
pub type Name = Text where not it.is_empty(), "needs a recording's name"

// The value of --fault.
pub data FaultTime { name: Text, at: Instant, within: Leeway }

pub FaultTime is Shown {
  fn text(self) -> Text {
    "{@name}={clock.format(@at)},{clock.in_milliseconds(@within)}"
  }
}

pub FaultTime is FromText {
  misfit = "must be NAME=TIME,MS, as in feeder=2027-01-04T06:41:25.0001,1.5, with MS from 0 to 1000"

  fn read(text: Str) -> FaultTime? {
    (rest, some(ms)) = text.cut_last(',') else return none
    (name, some(time)) = rest.cut_last('=') else return none
    if name.is_empty() { return none }
    FaultTime { name, at: try clock.parse_formatted(time), within: try clock.parse_leeway(ms) }
  }
}

// The value of --clock. `names` is NAME=OTHER, and either may hold an = of its own.
pub data SharedClock { names: Text, within: Leeway }

pub SharedClock is Shown {
  fn text(self) -> Text { "{@names},{clock.in_milliseconds(@within)}" }
}

pub SharedClock is FromText {
  misfit = "must be NAME=OTHER,MS, as in incomer=feeder,0.5, with MS from 0 to 1000"

  fn read(text: Str) -> SharedClock? {
    (names, some(ms)) = text.cut_last(',') else return none
    if pairs_in(names).is_empty() { return none }
    SharedClock { names, within: try clock.parse_leeway(ms) }
  }
}

// Returns each way of reading NAME=OTHER.
fn pairs_in(names: Str) -> List<(Text, Text)> {
  var pairs = List<(Text, Text)>()
  for i in 1..names.size - 1 {
    if names[i] == '=' { pairs.push((names[..i], names[i + 1..])) }
  }

  pairs
}

// Each use of the options that place a recording.
pub data Requests {
  faults: List<FaultTime> = [],
  clocks: List<SharedClock> = [],
  unaligned: List<Name> = [],
}

// What's wrong with a request, in words that name the recording at fault.
pub data Mistake { message: Text }

// Gives each recording that's named its placement.
pub fn place(edit sources: List<Source>, requests: Requests) {
  for fault in requests.faults {
    number = number_of(fault.name, sources)
    check_reach(fault, sources[number].recording)
    set(edit sources, number, :by_fault(fault.at, fault.within))
  }

  for shared in requests.clocks {
    (name, other) = meant_pair(shared.names, sources)
    number = number_of(name, sources)
    tie = Tie { other: number_of(other, sources), within: shared.within }
    set(edit sources, number, :by_clock(tie))
  }

  for name in requests.unaligned { set(edit sources, number_of(name, sources), :unaligned) }
  check_ties(sources)
}

fn check_reach(fault: FaultTime, recording: Recording) {
  if not recording.start() - reach <= fault.at <= recording.end() + reach {
    span = "from {clock.format(recording.start())} to {clock.format(recording.end())}"
    fail Mistake {
      message: "the fault's time is over 60 s outside {fault.name}, which runs {span}",
    }
  }
}

// Returns the pair that names the most recordings, so that a mistake is blamed on the right name.
fn meant_pair(names: Str, sources: [Source]) -> (Text, Text) {
  pairs = pairs_in(names)
  if pairs.count(pair => known_names(pair, sources) == 2) > 1 {
    fail Mistake { message: "{names} could name more than one pair of recordings" }
  }

  pairs.max_by(pair => known_names(pair, sources)) else panic("it was read as NAME=OTHER")
}

fn known_names(pair: (Text, Text), sources: [Source]) -> Int {
  [pair.0, pair.1].count(name => sources.any(source => source.name == name))
}

fn check_ties(sources: [Source]) {
  for source in sources {
    if source.placement is :by_clock(tie) and sources[tie.other].placement is :by_clock(_) {
      other = sources[tie.other].name
      fail Mistake { message: "{other} is itself tied by --clock, so nothing can be tied to it" }
    }
  }
}

fn set(edit sources: List<Source>, number: Int, placement: Placement) {
  edit source = sources[number]
  if source.placement is not :as_found {
    fail Mistake { message: "{source.name} is placed by hand more than once" }
  }

  source.placement = placement
}

fn number_of(name: Str, sources: [Source]) -> Int {
  // One file's path can be another's name, as a.cfg is beside x/a.cfg and a.cfg.cfg.
  if sources.count(source => source.name == name) > 1 {
    fail Mistake { message: "more than one recording is named {name}" }
  }

  sources.find_where(source => source.name == name)
    else fail Mistake { message: "no recording is named {name}" }
}

// Reads what the user says of the recordings by hand, and checks it against them.
import ./clock { Instant, Leeway }
import ./recording { Recording }
import ./timeline { Placement, Source }

// How far outside its recording a fault's time may be.
const reach = 60 * clock.second

// A recording's name, as in the report.
pub type Name = Text where not it.is_empty(), "needs a recording's name"

// The value of --fault.
pub data FaultTime { name: Text, at: Instant, within: Leeway }

pub FaultTime is Shown {
  fn text(self) -> Text {
    "{@name}={clock.format(@at)},{clock.in_milliseconds(@within)}"
  }
}

pub FaultTime is FromText {
  misfit = "must be NAME=TIME,MS, as in feeder=2027-01-04T06:41:25.0001,1.5, with MS from 0 to 1000"

  fn read(text: Str) -> FaultTime? {
    (rest, some(ms)) = text.cut_last(',') else return none
    (name, some(time)) = rest.cut_last('=') else return none
    if name.is_empty() { return none }
    FaultTime { name, at: try clock.parse_formatted(time), within: try clock.parse_leeway(ms) }
  }
}

// Each use of the options that place a recording.
pub data Requests { faults: List<FaultTime> = [], unaligned: List<Name> = [] }

// What's wrong with a request, in words that name the recording at fault.
pub data Mistake { message: Text }

// Gives each recording that's named its placement.
pub fn place(edit sources: List<Source>, requests: Requests) {
  for fault in requests.faults {
    number = number_of(fault.name, sources)
    check_reach(fault, sources[number].recording)
    set(edit sources, number, :by_fault(fault.at, fault.within))
  }

  for name in requests.unaligned { set(edit sources, number_of(name, sources), :unaligned) }
}

fn check_reach(fault: FaultTime, recording: Recording) {
  if not recording.start() - reach <= fault.at <= recording.end() + reach {
    span = "from {clock.format(recording.start())} to {clock.format(recording.end())}"
    fail Mistake {
      message: "the fault's time is over 60 s outside {fault.name}, which runs {span}",
    }
  }
}

fn set(edit sources: List<Source>, number: Int, placement: Placement) {
  edit source = sources[number]
  if source.placement is not :as_found {
    fail Mistake { message: "{source.name} is placed by hand more than once" }
  }

  source.placement = placement
}

fn number_of(name: Str, sources: [Source]) -> Int {
  // One file's path can be another's name, as a.cfg is beside x/a.cfg and a.cfg.cfg.
  if sources.count(source => source.name == name) > 1 {
    fail Mistake { message: "more than one recording is named {name}" }
  }

  sources.find_where(source => source.name == name)
    else fail Mistake { message: "no recording is named {name}" }
}

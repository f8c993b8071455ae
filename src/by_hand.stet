// Reads what the user says of the recordings by hand, and checks it against them.
import ./clock { Instant, Leeway, Tie }
import ./recording { Recording }
import ./timeline { Placement, Source }

// How far outside its recording a fault's time may be.
const reach = 60 * clock.second

// A recording's name, as in the report.
pub type Name = Text where not it.is_empty(), "needs a recording's name"

// The value of --fault.
pub data FaultTime { name: Text, at: Instant, within: Leeway }

pub FaultTime is Shown {
  fn text(self) -> Text {
    "{@name}={clock.format(@at)},{clock.in_milliseconds(@within)}"
  }
}

pub FaultTime is FromText {
  misfit = "must be NAME=TIME,MS, as in feeder=2027-01-04T06:41:25.0001,1.5, with MS from 0 to 1000"

  fn read(text: Str) -> FaultTime? {
    (rest, some(ms)) = text.cut_last(',') else return none
    (name, some(time)) = rest.cut_last('=') else return none
    if name.is_empty() { return none }
    FaultTime { name, at: try clock.parse_formatted(time), within: try clock.parse_leeway(ms) }
  }
}

// The value of --clock. `names` is NAME=OTHER, and either may hold an = of its own.
pub data SharedClock { names: Text, within: Leeway }

pub SharedClock is Shown {
  fn text(self) -> Text { "{@names},{clock.in_milliseconds(@within)}" }
}

pub SharedClock is FromText {
  misfit = "must be NAME=OTHER,MS, as in incomer=feeder,0.5, with MS from 0 to 1000"

  fn read(text: Str) -> SharedClock? {
    (names, some(ms)) = text.cut_last(',') else return none
    if pairs_in(names).is_empty() { return none }
    SharedClock { names, within: try clock.parse_leeway(ms) }
  }
}

// Returns each way of reading NAME=OTHER.
fn pairs_in(names: Str) -> List<(Text, Text)> {
  var pairs = List<(Text, Text)>()
  for i in 1..names.size - 1 {
    if names[i] == '=' { pairs.push((names[..i], names[i + 1..])) }
  }

  pairs
}

// Each use of the options that place a recording.
pub data Requests {
  faults: List<FaultTime> = [],
  clocks: List<SharedClock> = [],
  unaligned: List<Name> = [],
}

// What's wrong with a request, in words that name the recording at fault.
pub data Mistake { message: Text }

// Gives each recording that's named its placement.
pub fn place(edit sources: List<Source>, requests: Requests) {
  claim if succeeds { timeline.has_direct_ties(sources) }
  claim are_same_recordings(sources, old sources)

  // All that was asked is done, and nothing else.
  claim if succeeds { is_all_done(requests, sources) }
  claim every i, source in sources {
    source.placement == (old sources)[i].placement or is_asked(source, requests, sources)
  }

  for fault in requests.faults {
    number = number_of(fault.name, sources)
    check_reach(fault, sources[number].recording)
    set(edit sources, number, :by_fault(fault.at, fault.within))
  }

  for done, shared in requests.clocks {
    invariant every earlier in requests.clocks[..done] {
      any source in sources { has_clock(source, earlier, sources) }
    }

    (name, other) = meant_pair(shared.names, sources)
    number = number_of(name, sources)
    tie = Tie { other: number_of(other, sources), within: shared.within }
    set(edit sources, number, :by_clock(tie))
  }

  for done, name in requests.unaligned {
    invariant every earlier in requests.unaligned[..done] {
      any source in sources { is_left(source, earlier) }
    }

    set(edit sources, number_of(name, sources), :unaligned)
  }

  check_ties(sources)
}

spec fn are_same_recordings(now: [Source], before: [Source]) -> Bool {
  now.size == before.size and every i, source in now {
    source.name == before[i].name
      and identical(source.recording, before[i].recording)
      and source.finding == before[i].finding
  }
}

spec fn is_all_done(requests: Requests, sources: [Source]) -> Bool {
  (every fault in requests.faults {
    any source in sources { has_fault(source, fault) }
  })
    and (every shared in requests.clocks {
      any source in sources { has_clock(source, shared, sources) }
    })
    and every name in requests.unaligned {
      any source in sources { is_left(source, name) }
    }
}

spec fn is_asked(source: Source, requests: Requests, sources: [Source]) -> Bool {
  (any fault in requests.faults { has_fault(source, fault) })
    or (any shared in requests.clocks { has_clock(source, shared, sources) })
    or any name in requests.unaligned { is_left(source, name) }
}

spec fn has_fault(source: Source, fault: FaultTime) -> Bool {
  source.name == fault.name and source.placement == :by_fault(fault.at, fault.within)
}

spec fn has_clock(source: Source, shared: SharedClock, sources: [Source]) -> Bool {
  source.placement is :by_clock(tie)
    and tie.within == shared.within
    and sources.get(tie.other) is some(other)
    and pairs_in(shared.names).has((source.name, other.name))
}

spec fn is_left(source: Source, name: Text) -> Bool {
  source.name == name and source.placement is :unaligned
}

fn check_reach(fault: FaultTime, recording: Recording) {
  if not recording.start() - reach <= fault.at <= recording.end() + reach {
    span = "from {clock.format(recording.start())} to {clock.format(recording.end())}"
    fail Mistake {
      message: "the fault's time is over 60 s outside {fault.name}, which runs {span}",
    }
  }
}

// Returns the pair that names the most recordings, so that a mistake is blamed on the right name.
fn meant_pair(names: Str, sources: [Source]) -> (Text, Text) {
  pairs = pairs_in(names)
  if pairs.count(pair => known_names(pair, sources) == 2) > 1 {
    fail Mistake { message: "{names} could name more than one pair of recordings" }
  }

  pairs.max_by(pair => known_names(pair, sources)) else panic("it was read as NAME=OTHER")
}

fn known_names(pair: (Text, Text), sources: [Source]) -> Int {
  [pair.0, pair.1].count(name => sources.any(source => source.name == name))
}

fn check_ties(sources: [Source]) {
  for source in sources {
    if source.placement is :by_clock(tie) and sources[tie.other].placement is :by_clock(_) {
      other = sources[tie.other].name
      fail Mistake { message: "{other} is itself tied by --clock, so nothing can be tied to it" }
    }
  }
}

fn set(edit sources: List<Source>, number: Int, placement: Placement) {
  require 0 <= number < sources.size
  claim are_same_recordings(sources, old sources)

  // A recording that's already placed by hand stays as it was.
  claim succeeds == ((old sources)[number].placement is :as_found)
  claim every i, source in sources {
    source.placement
      == if succeeds and i == number { placement } else { (old sources)[i].placement }
  }

  edit source = sources[number]
  if source.placement is not :as_found {
    fail Mistake { message: "{source.name} is placed by hand more than once" }
  }

  source.placement = placement
}

fn number_of(name: Str, sources: [Source]) -> Int {
  // One file's path can be another's name, as a.cfg is beside x/a.cfg and a.cfg.cfg.
  if sources.count(source => source.name == name) > 1 {
    fail Mistake { message: "more than one recording is named {name}" }
  }

  sources.find_where(source => source.name == name)
    else fail Mistake { message: "no recording is named {name}" }
}

// Reads what the user says of the recordings by hand, and checks it against them.
import ./timeline { Placement, Source }

// A recording's name, as in the report.
pub type Name = Text where not it.is_empty(), "needs a recording's name"

// Each use of the options that place a recording.
pub data Requests { unaligned: List<Name> = [] }

// What's wrong with a request, in words that name the recording at fault.
pub data Mistake { message: Text }

// Gives each recording that's named its placement.
pub fn place(edit sources: List<Source>, requests: Requests) {
  for name in requests.unaligned { set(edit sources, number_of(name, sources), :unaligned) }
}

fn set(edit sources: List<Source>, number: Int, placement: Placement) {
  edit source = sources[number]
  if source.placement is not :as_found {
    fail Mistake { message: "{source.name} is placed by hand more than once" }
  }

  source.placement = placement
}

fn number_of(name: Str, sources: [Source]) -> Int {
  // One file's path can be another's name, as a.cfg is beside x/a.cfg and a.cfg.cfg.
  if sources.count(source => source.name == name) > 1 {
    fail Mistake { message: "more than one recording is named {name}" }
  }

  sources.find_where(source => source.name == name)
    else fail Mistake { message: "no recording is named {name}" }
}

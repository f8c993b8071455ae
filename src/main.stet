import cli
import file_details
import io
import system
import ./breakers
import ./by_hand { FaultTime, Mistake, Name, Requests, SharedClock }
import ./combined
import ./contacts { Choices }
import ./description { Damaged }
import ./disturbance
import ./report
import ./samples
import ./timeline { Source, Timeline }

// Joins relays' fault records on one timeline, using the fault to correct their clocks, and
// prints the order in which the breakers opened.
data Options {
  records: Records,          // each relay's .cfg file, with its .dat file beside it
  out: cli.File,             // where to write the combined record, as CSV
  closed: List<Text>,        // a CHANNEL or RECORD:CHANNEL that's 1 while its breaker is closed
  open: List<Text>,          // a CHANNEL or RECORD:CHANNEL that's 1 while its breaker is open
  fault: List<FaultTime>,    // the fault began at TIME by NAME's own clock, give or take MS
  clock: List<SharedClock>,  // NAME's clock agrees with OTHER's to within MS
  unaligned: List<Name>,     // leave the recording NAME on its own clock
  first: Bool,               // begin with a line that names the first breaker to open, if known
}

type Records = List<cli.File> where it.size > 0, "name at least one .cfg file"

Options is cli.Cli {
  records as "RECORD.cfg",
  out as "-o --out FILE.csv",
  closed as "--closed CHANNEL",
  open as "--open CHANNEL",
  fault as "--fault NAME=TIME,MS",
  clock as "--clock NAME=OTHER,MS",
  unaligned as "--unaligned NAME"
}

// Only `run` can change a file, and its claims say which.
claim never uses files except [files.read, io.save_with]
claim never uses io.save_with except [run]

// Why the run stopped, in words for the user.
data Refusal { message: Text }

// One relay's two files.
type Input { name: Text, description: Path, samples: Path }

fn has_extension(name: Str, extension: Str) -> Bool { name.lower_ascii().ends_with(extension) }

fn is_named_like_a_record(name: Str) -> Bool {
  has_extension(name, ".cfg") or has_extension(name, ".dat")
}

fn stem(file: cli.File) -> Str {
  (whole, last) = file.text().cut_last('/')
  (last else whole).cut_last('.').0
}

fn samples_beside(file: cli.File) -> Path {
  if not has_extension(file.text(), ".cfg") {
    fail Refusal { message: "{file.text()} isn't a .cfg file" }
  }

  for setting in [file.setting().with_extension("dat"), file.setting().with_extension("DAT")] {
    if setting is some(name) and io.exists("{name}") { return "{name}" }
  }

  _ = io.open(file.path())  // If the description is missing too, that's the better message.
  fail Refusal { message: "{file.text()} has no .dat file beside it" }
}

// A recording is named after its file, or by the whole path if another file has the same name.
fn find_inputs(files: [cli.File]) -> List<Input> {
  claim if succeeds {
    result.size == files.size and every i, file in files { result[i].description == file.path() }
  }

  var inputs = List<Input>()
  for file in files {
    samples_path = samples_beside(file)
    if inputs.any(input => io.is_same_file(input.samples, samples_path)) {
      fail Refusal { message: "{file.text()} is named twice" }
    }

    is_unique = files.count(other => stem(other) == stem(file)) == 1
    name: Text = if is_unique { stem(file) } else { file.text() }
    inputs.push(Input { name, description: file.path(), samples: samples_path })
  }

  inputs
}

spec fn is_apart(a: Path, b: Path) -> Bool { io.is_same_file(a, b) returned false }

// The test of the name catches `-o *.cfg`, where the file that would be lost isn't an input.
fn check_output(out: cli.File, inputs: [Input]) {
  claim if succeeds {
    every input in inputs {
      is_apart(out.path(), input.description) and is_apart(out.path(), input.samples)
    }
  }

  // The file that a save would replace, after any links, isn't named as a relay's.
  claim if succeeds {
    any file_details.resolve_link(path) returned replaced {
      path == out.path() and not is_named_like_a_record(replaced.display())
    }
  }

  target = file_details.resolve_link(out.path())
  if is_named_like_a_record(out.text())
      or is_named_like_a_record(target.display())
      or inputs.any(input => {
        io.is_same_file(out.path(), input.description) or io.is_same_file(out.path(), input.samples)
      }) {
    fail Refusal { message: "won't write to {out.text()}, which may be a relay's own file" }
  }
}

fn refusal(path: Path, damaged: Damaged) -> Refusal {
  Refusal { message: "{path.display()}: line {damaged.line}: {damaged.problem}" }
}

fn load(input: Input) -> Source {
  described = description.parse(io.read(input.description)) catch Damaged(damaged) {
    fail refusal(input.description, damaged)
  }

  recording = samples.parse(described, io.read(input.samples)) catch Damaged(damaged) {
    fail refusal(input.samples, damaged)
  }

  Source { name: input.name, finding: disturbance.find(recording), recording }
}

fn check_choices(choices: Choices, joined: Timeline) {
  channels = joined.tracks.flat_map(track => {
    track.recording.statuses.map(status => (track.name, status.name))
  })

  if choices.mistake(channels) is some(message) { fail Refusal { message } }
}

fn run(options: Options) {
  // The only file that's changed is the output, once it's known to be none of the inputs.
  claim before io.save_with(path, _, _) {
    path == options.out.path() and any find_inputs(files) returned inputs {
      files == options.records and check_output(options.out, inputs) returned _
    }
  }

  // Nothing is written if an input was refused, and none is left out.
  claim before io.save_with(_, _, _) { load never failed }
  claim before timeline.align(sources) { sources.size == options.records.size }

  // Nothing is aligned until the options that place a recording have been accepted.
  claim before timeline.align(_) {
    any by_hand.place(_, requests) returned _ {
      requests.faults == options.fault
        and requests.clocks == options.clock
        and requests.unaligned == options.unaligned
    }
  }

  // Nothing is printed until the record is saved, so a refused run names no breaker.
  claim before io.write_stdout(_) { io.save_with returned _ }

  // The record and the report are both of the timeline that was aligned.
  claim before combined.write(written, _) {
    any timeline.align(_) returned joined { identical(written, joined) }
  }

  claim if succeeds {
    io.save_with returned _
      and combined.write returned _
      and any timeline.align(_) returned joined {
        survey = breakers.survey(joined, Choices { closed: options.closed, open: options.open })
        io.printed()
          == (if options.first { report.first_to_open(survey) + "\n" } else { "" })
            + report.text(joined, survey)
      }
  }

  inputs = find_inputs(options.records)
  check_output(options.out, inputs)
  var sources = inputs.map(input => load(input))
  by_hand.place(edit sources, Requests {
    faults: options.fault,
    clocks: options.clock,
    unaligned: options.unaligned,
  })

  joined = timeline.align(sources)
  choices = Choices { closed: options.closed, open: options.open }
  check_choices(choices, joined)
  io.save_with(options.out.path(), add => combined.write(joined, add))
  survey = breakers.survey(joined, choices)
  headline = if options.first { report.first_to_open(survey) + "\n" } else { "" }
  io.write_stdout(headline + report.text(joined, survey))
}

fn main() -> u8 {
  options = cli.read<Options>("faultalign") catch e { return cli.report(e) }
  run(options) catch e {
    message = match e {
      Refusal(refused) => refused.message
      Mistake(mistake) => mistake.message
      io.Error(failure) => failure.unquoted()
    }

    return io.report(1, "faultalign: {system.unquoted_line(message)}")
  }

  0
}

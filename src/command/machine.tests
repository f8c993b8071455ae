// Runs the real main on a simulated machine, and saves and edits the recordings there.
import time
import server/scenarios { CommandResult, read_file, write_file }
import /src/clock
import /src/main
import /src/three_phase { Relay }

// Runs a scene on a simulated machine that has the command, and an empty disk.
pub fn on_machine(scene: fn()) { scenarios.run(main.main, autostart: false, scene) }

// The disk has the recordings a and b, which show the fault, and c, which doesn't.
pub fn with_relays(scene: fn()) {
  on_machine(() => {
    add_relay("a", "10:00:00.000000", 24, 60)
    add_relay("b", "10:00:07.000000", 32, 48)
    add_relay("c", "10:00:00.010000", none, 40)
    scene()
  })
}

// A relay that takes 8 samples a cycle. Its current jumps at sample `fault`, if there is one, and
// its breaker opens at sample `opens`. Samples are counted from 0.
pub fn add_relay(name: Str, start: Str, fault: Int?, opens: Int) {
  write_file(
    "{name}.cfg",
    """
      Pit,R1,1999
      3,1A,2D
      1,IA,A,,A,0.01,0,0,-32767,32767,100,1,S
      1,52A,,,1
      2,IN3,,,0
      50
      1
      400,64
      02/03/2026,{start}
      02/03/2026,{start}
      ASCII
      1
      """,
  )
  var rows = ""
  for i in 0..64 {
    size = if fault is some(at) and i >= at { 10 } else { 1 }
    raw = size * [100, 241, 241, 100, -100, -241, -241, -100][i % 8]
    rows += "{i + 1},{i * 2500},{raw},{if i < opens { "1,0" } else { "0,1" }}\n"
  }

  write_file("{name}.dat", rows)
}

// Saves the files of a relay whose clock puts the fault at 06:41 and `second`. It may `also` have
// the analog channels of another, as a second set.
pub fn add_record(name: Str, second: Int, relay: Relay, also: Relay? = none) {
  minute = time.parse("2027-01-04T06:41:00Z") else panic("it's a time")
  var record = Relay { ..relay, fault: minute.micros() + second * clock.second }.recording()
  if also is some(other) { record.analogs += other.recording().analogs }

  var cfg = "St,{name},1999\n{record.analogs.size + 1},{record.analogs.size}A,1D\n"
  for i, analog in record.analogs {
    unit = if analog.unit is :volts { "V" } else { "A" }
    cfg += "{i + 1},{analog.name},,,{unit},{analog.resolution},0,0,-99998,99998,600,5,P\n"
  }

  first = clock.format(record.start())
  start = "{first[8..10]}/{first[5..7]}/{first[..4]},{first[11..]}"
  cfg += "1,52A,,,0\n{relay.line_hertz}\n"
  cfg += if relay.new_rate is some(next) {
    "2\n{relay.rate},{next.after}\n{next.rate},{relay.samples}\n"
  } else {
    "1\n{relay.rate},{relay.samples}\n"
  }

  write_file("{name}.cfg", cfg + "{start}\n{start}\nASCII\n1\n")

  var rows = ""
  for i, at in record.times {
    counts = record.analogs.map(analog => {
      "{((analog.values[i] else panic("none is missed")) / analog.resolution).round()}"
    })

    state = if record.statuses[0].states[i] { 1 } else { 0 }
    rows += "{i + 1},{at - record.start()},{counts.join(",")},{state}\n"
  }

  write_file("{name}.dat", rows)
}

pub fn saved(file: Str) -> Text { read_file(file) else "" }

pub fn replace_in(file: Str, from: Str, to: Str) { write_file(file, saved(file).replace(from, to)) }

// Rewrites each row of a sample file, given its line and its fields.
pub fn edit_rows(file: Str, change: fn(Int, edit List<Text>)) {
  var rows = ""
  for at, row in saved(file).lines() {
    var fields = row.split(',').map(field => "{field}")
    change(at + 1, edit fields)
    rows += fields.join(",") + "\n"
  }

  write_file(file, rows)
}

pub fn reported(stdout: Str) -> CommandResult { CommandResult { stdout } }

pub fn refused(message: Str) -> CommandResult {
  CommandResult { exit_code: 1, stderr: "faultalign: {message}\n" }
}

// Pauses in the timestamps, and changes of sample rate.
import server/scenarios { read_file, run_command }
import /src/three_phase { NewRate, Relay, Wave, sag, supply }
import ./machine { add_record, edit_rows, on_machine, refused, replace_in, reported, saved }
import ./relays { backup_incomer, carrying, feeder, short_circuit }

// Rewrites the timestamps of a sample file, given each one's line and value.
fn restamp(name: Str, stamp: fn(Int, Int) -> Text) {
  edit_rows("{name}.dat", (line, edit fields) => {
    fields[1] = stamp(line, fields[1].to_int() else panic("it has a timestamp"))
  })
}

// The feeder's relay stops for this long before line 121.
fn pause_feeder(micros: Int) {
  restamp("feeder", (line, at) => "{if line >= 121 { at + micros } else { at }}")
}

// The feeder's relay pauses for two cycles before line 121, so its breaker opens at 120 ms.
fn add_paused_records() {
  add_record("incomer", 20, backup_incomer())
  add_record("feeder", 25, carrying(200.0, 80_000))
  pause_feeder(40_000)
}

test "a pause that the rate doesn't show is refused, and nothing is written" with scenarios {
  on_machine(() => {
    add_paused_records()
    expect run_command("incomer.cfg feeder.cfg -o all.csv")
      == refused("feeder.dat: line 121: the timestamp shows a pause that the sample rate doesn't")
    expect read_file("all.csv") is none
  })
}

test "the rates time samples whose timestamps are zero, wrong or coarse" with scenarios {
  on_machine(() => {
    add_record("incomer", 20, backup_incomer())
    restamp("incomer", (_, _) => "0")
    add_record("feeder", 25, carrying(200.0, 80_000))
    restamp("feeder", (_, at) => "{2 * at}")
    voltages: List<Wave> = [supply(), sag(0.4, 0, 80_000)]
    add_record("pumps", 13, Relay {
      angle: 2.6,
      rate: 960.0,
      samples: 211,
      voltages,
      opens: 115_000,
    })

    restamp("pumps", (_, at) => "{at / 1000 * 1000}")
    expect run_command("incomer.cfg feeder.cfg pumps.cfg -o all.csv") == reported("""
      Clocks:
        Recording  Relay       Fault by its own clock      Correction (s)
        incomer    St incomer  2027-01-04T06:41:19.999912       reference
        feeder     St feeder   2027-01-04T06:41:25.000100       -5.000188
        pumps      St pumps    2027-01-04T06:41:12.999912       +7.000000

      Breaker openings, in ms after the fault began:
        Order  Breaker      Seen open  Earliest   Latest
        1      feeder:52A      80.500    79.000   82.087
        2      incomer:52A    100.313    99.375  101.416
        3      pumps:52A      115.105   113.542  116.961

      """)
  })
}

fn remove_feeder_rate() { replace_in("feeder.cfg", "\n1\n1000,200\n", "\n0\n0,200\n") }

test "a refused file can be timed by its rates or its timestamps, as README.md says"
    with scenarios {
  on_machine(() => {
    add_paused_records()
    by_rates = each(true, false)
    if by_rates { restamp("feeder", (_, _) => "") } else { remove_feeder_rate() }

    row = if by_rates { "1      feeder:52A      80.500" } else { "2      feeder:52A     120.500" }
    expect run_command("incomer.cfg feeder.cfg -o all.csv").stdout.contains(row)
  })
}

test "a relay's cells are empty for a pause in its timestamps" with scenarios {
  on_machine(() => {
    add_record("incomer", 20, backup_incomer())
    add_record("feeder", 25, carrying(200.0, 60_000))
    pause_feeder(20_000)
    remove_feeder_rate()
    expect run_command("incomer.cfg feeder.cfg -o all.csv --first").stdout
      .starts_with("First to open: feeder:52A, 80.500 ms after the fault began\n")

    rows = saved("all.csv").lines()[1..].map(line => line.split(',').list())
    for row in rows {
      seconds = row[0].to_float() else panic("it's a time")
      if not 0.0 <= seconds <= 0.1 { continue }
      expect row[2..6].all(cell => cell != "")
      expect row[6..].count(cell => cell == "") == if 0.0485 < seconds < 0.0695 { 4 } else { 0 }
    }
  })
}

test "a fault is aligned though the rate changes just after it begins" with scenarios {
  on_machine(() => {
    add_record("feeder", 40, Relay {
      ..feeder([short_circuit()]),
      voltages: [supply(), sag(0.4, 0, 80_000)],
      rate: 200.0,
      new_rate: NewRate { after: 17, rate: 600.0 },
      samples: 87,
    })

    expect run_command("feeder.cfg -o all.csv") == reported("""
      Clocks:
        Recording  Relay      Fault by its own clock      Correction (s)
        feeder     St feeder  2027-01-04T06:41:40.002100       reference

      Breaker openings, in ms after the fault began:
        Order  Breaker     Seen open  Earliest  Latest
        1      feeder:52A     79.167    75.000  86.825

      """)
  })
}

// Their relay goes from 200 to 1,600 samples a second, 85 ms after it began to record.
fn quickening_pumps(lead: Int, fifth_harmonic: F64) -> Relay {
  Relay {
    angle: 2.6,
    lead,
    rate: 200.0,
    new_rate: NewRate { after: 18, rate: 1600.0 },
    samples: 218,
    voltages: [Wave { ..supply(), fifth_harmonic }, sag(0.4, 0, 80_000)],
    opens: 62_000,
  }
}

test "a harmonic isn't taken for the fault as a slow relay speeds up" with scenarios {
  on_machine(() => {
    add_record("pumps", 13, quickening_pumps(96_800, 0.05))
    add_record("feeder", 25, carrying(200.0, 66_000, rate: 1600))
    expect run_command("pumps.cfg feeder.cfg -o all.csv") == reported("""
      Clocks:
        Recording  Relay      Fault by its own clock      Correction (s)
        pumps      St pumps   not clear                        unaligned
        feeder     St feeder  2027-01-04T06:41:24.999912       reference

      Unaligned, and left on their own clocks:
        pumps: its samples don't show when the disturbance began

      Breaker openings, in ms after the fault began:
        Order  Breaker     Seen open  Earliest  Latest
        1      feeder:52A     66.563    65.625  67.594

      Breaker openings in pumps (unaligned), with no known order against other recordings:
        Order  Breaker    Seen open, by its own clock
        1      pumps:52A  2027-01-04T06:41:13.062575

      """)
  })
}

test "a fault as the rate rises is unaligned, but one that comes later isn't" with scenarios {
  on_machine(() => {
    add_record("pumps", 13, quickening_pumps(85_200, 0.0))
    add_record("feeder", 25, Relay {
      ..carrying(200.0, 80_000, rate: 200),
      lead: 96_800,
      new_rate: NewRate { after: 14, rate: 1600.0 },
      samples: 254,
    })

    expect run_command("pumps.cfg feeder.cfg -o all.csv") == reported("""
      Clocks:
        Recording  Relay      Fault by its own clock      Correction (s)
        pumps      St pumps   not clear                        unaligned
        feeder     St feeder  2027-01-04T06:41:24.999762       reference

      Unaligned, and left on their own clocks:
        pumps: its samples don't show when the disturbance began

      Breaker openings, in ms after the fault began:
        Order  Breaker     Seen open  Earliest  Latest
        1      feeder:52A     80.313    79.375  81.423

      Breaker openings in pumps (unaligned), with no known order against other recordings:
        Order  Breaker    Seen open, by its own clock
        1      pumps:52A  2027-01-04T06:41:13.062300

      """)
  })
}

// These tests run the real main on a simulated machine.
import file_details
import server/scenarios {
  check_all_or_nothing, check_concurrent, read_file, run_command, write_file,
}
import ./three_phase { NewRate, Relay, Wave, battery, sag, supply, surge, trip_coil }
import ./command/machine {
  add_record, edit_rows, on_machine, refused, replace_in, reported, saved, with_relays,
}
import ./command/relays { backup_incomer, carrying, feeder, short_circuit }

test "three relays are joined in one record" with scenarios {
  with_relays(() => {
    expect run_command("a.cfg b.cfg c.cfg -o all.csv").exit_code == 0
    record = saved("all.csv")
    lines = record.lines()
    expect lines.size == 1 + 8 + 64 + 4
    expect lines[0]
      == "seconds,clock,a:IA [A],a:52A,a:IN3,b:IA [A],b:52A,b:IN3,"
        + "c (unaligned):IA [A],c (unaligned):52A,c (unaligned):IN3"
    expect lines[1] == "-0.078750,2026-03-02T09:59:59.980000,,,,100,1,0,,,"
    expect lines[32] == "-0.001250,2026-03-02T10:00:00.057500,-100,1,0,-100,1,0,100,1,0"
    expect lines[33] == "0.001250,2026-03-02T10:00:00.060000,1000,1,0,1000,1,0,-100,1,0"
  })
}

test "files with the same name are told apart, and may be in capitals" with scenarios {
  with_relays(() => {
    write_file("x/a.CFG", saved("b.cfg"))
    write_file("x/a.DAT", saved("b.dat"))
    expect run_command("a.cfg x/a.CFG -o all.csv").exit_code == 0
    expect saved("all.csv").contains("a.cfg:IN3,x/a.CFG:IA [A]")
  })
}

test "a byte-order mark at the start of either file changes nothing" with scenarios {
  with_relays(() => {
    plain = run_command("a.cfg -o all.csv")
    file = each("a.cfg", "a.dat")
    write_file(file, "\u{feff}" + saved(file))
    expect run_command("a.cfg -o all.csv") == plain
  })
}

test "a wrong or damaged input is refused, and nothing is written" with scenarios {
  with_relays(() => {
    expect run_command("-o o").exit_code == 2
    expect run_command("a.cfg").exit_code == 2
    expect run_command("a.dat -o o") == refused("a.dat isn't a .cfg file")
    expect run_command("z.cfg -o o") == refused("z.cfg: no such file or folder")
    expect run_command("a.cfg ./a.cfg -o o") == refused("./a.cfg is named twice")
    write_file("z.cfg", "Pit,R1\n")
    expect run_command("z.cfg -o o") == refused("z.cfg has no .dat file beside it")
    write_file("z.dat", "")
    expect run_command("z.cfg -o o")
      == refused("z.cfg: line 2: the file ends before the channel counts")
    write_file("b.dat", "1,0,5,1,0\n2,2500,6")
    expect run_command("a.cfg b.cfg -o o")
      == refused("b.dat: line 2: expected 5 fields, but found 3")
    expect read_file("o") is none
  })
}

test "a relay's file is never overwritten" with scenarios {
  with_relays(() => {
    out = each("a.cfg", "b.cfg", "b.dat", "c.dat")
    before = read_file(out)
    expect run_command("-o {out} b.cfg")
      == refused("won't write to {out}, which may be a relay's own file")
    expect read_file(out) == before
  })
}

fn link(name: Path, to: Path) {
  scenarios.main_host().edit_disk(disk => {
    with Fs, Disk, FileInfo, FileControl = edit disk { file_details.make_symlink(to, name) }
  })
}

test "nor is one that isn't an input overwritten through a link" with scenarios {
  with_relays(() => {
    link("latest", "c.dat")
    link("all.csv", "latest")
    (out, before) = (each("latest", "all.csv"), read_file("c.dat"))
    expect run_command("a.cfg -o {out}")
      == refused("won't write to {out}, which may be a relay's own file")
    expect read_file("c.dat") == before
  })
}

test "a link to any other file is written through" with scenarios {
  with_relays(() => {
    link("latest", "all.csv")
    expect run_command("a.cfg -o latest").exit_code == 0
    expect saved("all.csv").starts_with("seconds,clock,")
  })
}

test "whatever fails, the record is the old one or the whole new one" with scenarios {
  with_relays(() => {
    write_file("all.csv", "old")
    check_all_or_nothing("a.cfg -o all.csv")
  })
}

test "two runs that write one file leave one whole record" with scenarios {
  with_relays(() => check_concurrent("a.cfg -o all.csv", "b.cfg -o all.csv"))
}

test "a fault is aligned though the rate changes just after it begins" with scenarios {
  on_machine(() => {
    add_record("feeder", 40, Relay {
      ..feeder([short_circuit()]),
      voltages: [supply(), sag(0.4, 0, 80_000)],
      rate: 200.0,
      new_rate: NewRate { after: 17, rate: 600.0 },
      samples: 87,
    })

    expect run_command("feeder.cfg -o all.csv") == reported("""
      Clocks:
        Recording  Relay      Fault by its own clock      Correction (s)
        feeder     St feeder  2027-01-04T06:41:40.002100       reference

      Breaker openings, in ms after the fault began:
        Order  Breaker     Seen open  Earliest  Latest
        1      feeder:52A     79.167    75.000  86.825

      """)
  })
}

test "a late recording isn't aligned on its trip coil's current" with scenarios {
  on_machine(() => {
    add_record("incomer", 20, Relay {
      ..carrying(600.0, 250_000),
      lead: -120_400,
      voltages: [supply(), sag(0.4, 0, 250_000)],
      direct: [trip_coil(5.0, 200_000, 255_000)],
    })

    add_record("feeder", 25, Relay { ..carrying(200.0, 110_000), samples: 220 })
    expect run_command("incomer.cfg feeder.cfg -o all.csv") == reported("""
      Clocks:
        Recording  Relay       Fault by its own clock      Correction (s)
        incomer    St incomer  not clear                        unaligned
        feeder     St feeder   2027-01-04T06:41:25.000100       reference

      Unaligned, and left on their own clocks:
        incomer: its first change looks like a breaker opening, not a fault beginning

      Breaker openings, in ms after the fault began:
        Order  Breaker     Seen open  Earliest   Latest
        1      feeder:52A    110.500   109.000  112.087

      Breaker openings in incomer (unaligned), with no known order against other recordings:
        Order  Breaker      Seen open, by its own clock
        1      incomer:52A  2027-01-04T06:41:20.250400

      """)
  })
}

test "a battery's dip isn't a later sag, and stays in the combined record" with scenarios {
  on_machine(() => {
    dip = battery(110.0, 88.0, 30_000, 85_000)
    add_record("feeder", 25, Relay { ..carrying(200.0, 80_000), direct: [dip] })
    add_record("incomer", 20, backup_incomer())
    expect run_command("feeder.cfg incomer.cfg -o all.csv") == reported("""
      Clocks:
        Recording  Relay       Fault by its own clock      Correction (s)
        feeder     St feeder   2027-01-04T06:41:25.000100       reference
        incomer    St incomer  2027-01-04T06:41:19.999912       +5.000188

      Breaker openings, in ms after the fault began:
        Order  Breaker      Seen open  Earliest   Latest
        1      feeder:52A      80.500    79.000   82.087
        2      incomer:52A    100.313    99.375  101.416

      """)

    rows = saved("all.csv").lines().map(line => line.split(',').map(cell => "{cell}"))
    expect rows[0][5] == "feeder:VDC [V]"
    expect rows.any(row => row[5] == "110") and rows.any(row => row[5] == "88")
  })
}

test "a trip coil's current isn't a larger disturbance after a leak" with scenarios {
  on_machine(() => {
    add_record("feeder", 25, Relay {
      angle: 2.6,
      samples: 200,
      earth: [surge(2.0, 0, 80_000, x_over_r: 0.1)],
      direct: [trip_coil(10.0, 30_000, 85_000)],
    })

    expect run_command("feeder.cfg -o all.csv") == reported("""
      Clocks:
        Recording  Relay      Fault by its own clock      Correction (s)
        feeder     St feeder  2027-01-04T06:41:25.000100       reference

      Breaker openings, in ms after the fault began:
        Order  Breaker     Seen open  Earliest  Latest
        1      feeder:52A     80.500    79.000  82.333

      """)
  })
}

test "a recording that has only RMS values is aligned by them" with scenarios {
  on_machine(() => {
    add_record("feeder", 25, Relay { ..carrying(200.0, 80_000, rate: 800), is_rms: true })
    add_record("incomer", 20, backup_incomer())
    expect run_command("feeder.cfg incomer.cfg -o all.csv") == reported("""
      Clocks:
        Recording  Relay       Fault by its own clock      Correction (s)
        feeder     St feeder   2027-01-04T06:41:25.000225       reference
        incomer    St incomer  2027-01-04T06:41:19.999912       +5.000313

      Breaker openings, in ms after the fault began:
        Order  Breaker      Seen open  Earliest   Latest
        1      feeder:52A      80.625    78.750   82.717
        2      incomer:52A    100.313    99.375  101.416

      """)
  })
}

// Rewrites the timestamps of a sample file, given each one's line and value.
fn restamp(name: Str, stamp: fn(Int, Int) -> Text) {
  edit_rows("{name}.dat", (line, edit fields) => {
    fields[1] = stamp(line, fields[1].to_int() else panic("it has a timestamp"))
  })
}

// The feeder's relay stops for this long before line 121.
fn pause_feeder(micros: Int) {
  restamp("feeder", (line, at) => "{if line >= 121 { at + micros } else { at }}")
}

// The feeder's relay pauses for two cycles before line 121, so its breaker opens at 120 ms.
fn add_paused_records() {
  add_record("incomer", 20, backup_incomer())
  add_record("feeder", 25, carrying(200.0, 80_000))
  pause_feeder(40_000)
}

test "a pause that the rate doesn't show is refused, and nothing is written" with scenarios {
  on_machine(() => {
    add_paused_records()
    expect run_command("incomer.cfg feeder.cfg -o all.csv")
      == refused("feeder.dat: line 121: the timestamp shows a pause that the sample rate doesn't")
    expect read_file("all.csv") is none
  })
}

test "the rates time samples whose timestamps are zero, wrong or coarse" with scenarios {
  on_machine(() => {
    add_record("incomer", 20, backup_incomer())
    restamp("incomer", (_, _) => "0")
    add_record("feeder", 25, carrying(200.0, 80_000))
    restamp("feeder", (_, at) => "{2 * at}")
    voltages: List<Wave> = [supply(), sag(0.4, 0, 80_000)]
    add_record("pumps", 13, Relay {
      angle: 2.6,
      rate: 960.0,
      samples: 211,
      voltages,
      opens: 115_000,
    })

    restamp("pumps", (_, at) => "{at / 1000 * 1000}")
    expect run_command("incomer.cfg feeder.cfg pumps.cfg -o all.csv") == reported("""
      Clocks:
        Recording  Relay       Fault by its own clock      Correction (s)
        incomer    St incomer  2027-01-04T06:41:19.999912       reference
        feeder     St feeder   2027-01-04T06:41:25.000100       -5.000188
        pumps      St pumps    2027-01-04T06:41:12.999912       +7.000000

      Breaker openings, in ms after the fault began:
        Order  Breaker      Seen open  Earliest   Latest
        1      feeder:52A      80.500    79.000   82.087
        2      incomer:52A    100.313    99.375  101.416
        3      pumps:52A      115.105   113.542  116.961

      """)
  })
}

fn remove_feeder_rate() { replace_in("feeder.cfg", "\n1\n1000,200\n", "\n0\n0,200\n") }

test "a refused file can be timed by its rates or its timestamps, as README.md says"
    with scenarios {
  on_machine(() => {
    add_paused_records()
    by_rates = each(true, false)
    if by_rates { restamp("feeder", (_, _) => "") } else { remove_feeder_rate() }

    row = if by_rates { "1      feeder:52A      80.500" } else { "2      feeder:52A     120.500" }
    expect run_command("incomer.cfg feeder.cfg -o all.csv").stdout.contains(row)
  })
}

// Their relay goes from 200 to 1,600 samples a second, 85 ms after it began to record.
fn quickening_pumps(lead: Int, fifth_harmonic: F64) -> Relay {
  Relay {
    angle: 2.6,
    lead,
    rate: 200.0,
    new_rate: NewRate { after: 18, rate: 1600.0 },
    samples: 218,
    voltages: [Wave { ..supply(), fifth_harmonic }, sag(0.4, 0, 80_000)],
    opens: 62_000,
  }
}

test "a harmonic isn't taken for the fault as a slow relay speeds up" with scenarios {
  on_machine(() => {
    add_record("pumps", 13, quickening_pumps(96_800, 0.05))
    add_record("feeder", 25, carrying(200.0, 66_000, rate: 1600))
    expect run_command("pumps.cfg feeder.cfg -o all.csv") == reported("""
      Clocks:
        Recording  Relay      Fault by its own clock      Correction (s)
        pumps      St pumps   not clear                        unaligned
        feeder     St feeder  2027-01-04T06:41:24.999912       reference

      Unaligned, and left on their own clocks:
        pumps: its samples don't show when the disturbance began

      Breaker openings, in ms after the fault began:
        Order  Breaker     Seen open  Earliest  Latest
        1      feeder:52A     66.563    65.625  67.594

      Breaker openings in pumps (unaligned), with no known order against other recordings:
        Order  Breaker    Seen open, by its own clock
        1      pumps:52A  2027-01-04T06:41:13.062575

      """)
  })
}

test "a fault as the rate rises is unaligned, but one that comes later isn't" with scenarios {
  on_machine(() => {
    add_record("pumps", 13, quickening_pumps(85_200, 0.0))
    add_record("feeder", 25, Relay {
      ..carrying(200.0, 80_000, rate: 200),
      lead: 96_800,
      new_rate: NewRate { after: 14, rate: 1600.0 },
      samples: 254,
    })

    expect run_command("pumps.cfg feeder.cfg -o all.csv") == reported("""
      Clocks:
        Recording  Relay      Fault by its own clock      Correction (s)
        pumps      St pumps   not clear                        unaligned
        feeder     St feeder  2027-01-04T06:41:24.999762       reference

      Unaligned, and left on their own clocks:
        pumps: its samples don't show when the disturbance began

      Breaker openings, in ms after the fault began:
        Order  Breaker     Seen open  Earliest  Latest
        1      feeder:52A     80.313    79.375  81.423

      Breaker openings in pumps (unaligned), with no known order against other recordings:
        Order  Breaker    Seen open, by its own clock
        1      pumps:52A  2027-01-04T06:41:13.062300

      """)
  })
}

test "a relay's cells are empty for a pause in its timestamps" with scenarios {
  on_machine(() => {
    add_record("incomer", 20, backup_incomer())
    add_record("feeder", 25, carrying(200.0, 60_000))
    pause_feeder(20_000)
    remove_feeder_rate()
    expect run_command("incomer.cfg feeder.cfg -o all.csv --first").stdout
      .starts_with("First to open: feeder:52A, 80.500 ms after the fault began\n")

    rows = saved("all.csv").lines()[1..].map(line => line.split(',').list())
    for row in rows {
      seconds = row[0].to_float() else panic("it's a time")
      if not 0.0 <= seconds <= 0.1 { continue }
      expect row[2..6].all(cell => cell != "")
      expect row[6..].count(cell => cell == "") == if 0.0485 < seconds < 0.0695 { 4 } else { 0 }
    }
  })
}

test "a binary record is refused, and nothing is written" with scenarios {
  on_machine(() => {
    add_record("feeder", 25, carrying(200.0, 80_000))
    replace_in("feeder.cfg", "ASCII", "BINARY")
    before = read_file("feeder.dat")
    expect run_command("feeder.cfg -o all.csv") == refused(
      "feeder.cfg: line 12: the samples aren't comma-separated: export the record as ASCII COMTRADE"
    )
    expect read_file("all.csv") is none and read_file("feeder.dat") == before
  })
}

test "a sample file that has lost its last row is refused, and nothing is written" with scenarios {
  on_machine(() => {
    add_record("feeder", 25, carrying(200.0, 80_000))
    replace_in("feeder.dat", "200,199000,0,0,0,0\n", "")
    before = read_file("feeder.dat")
    expect run_command("feeder.cfg -o all.csv")
      == refused("feeder.dat: line 199: the description promises 200 samples, but there are 199")
    expect read_file("all.csv") is none and read_file("feeder.dat") == before
  })
}

test "a recording's own sample file is refused as the output" with scenarios {
  on_machine(() => {
    add_record("feeder", 25, carrying(200.0, 80_000))
    before = read_file("feeder.dat")
    expect run_command("feeder.cfg -o feeder.dat")
      == refused("won't write to feeder.dat, which may be a relay's own file")
    expect read_file("feeder.dat") == before
  })
}

// A fault's beginning sets a clock, and its end doesn't.
import server/scenarios { read_file, run_command }
import /src/three_phase { Relay, Wave, earth_fault, load, sag, supply, surge }
import ./machine { add_record, edit_rows, on_machine, replace_in, reported }
import ./relays { backup_incomer, feeder, short_circuit }

// A relay on a 60 Hz supply, which records for 200 ms from `start`.
fn sixty_hertz(rate: Size, start: Int, opens: Int) -> Relay {
  Relay { line_hertz: 60.0, angle: 1.4, rate: F64(rate), samples: rate / 5, lead: -start, opens }
}

// Its breaker clears an earth fault after 300 ms.
fn earthed_feeder() -> Relay {
  earth: List<Wave> = [surge(10.0, 0, 300_000, x_over_r: 0.1)]
  Relay { ..sixty_hertz(960, -70_400, 300_000), samples: 403, earth }
}

test "the end of an earth fault is left unaligned" with scenarios {
  on_machine(() => {
    voltages = [supply()] + earth_fault(0.9, 0, 300_000)
    add_record("feeder", 45, earthed_feeder())
    add_record("pumps", 33, Relay { ..sixty_hertz(960, 228_558, 330_000), voltages })
    expect run_command("feeder.cfg pumps.cfg -o all.csv") == reported("""
      Clocks:
        Recording  Relay      Fault by its own clock      Correction (s)
        feeder     St feeder  2027-01-04T06:41:44.999912       reference
        pumps      St pumps   not clear                        unaligned

      Unaligned, and left on their own clocks:
        pumps: its first change looks like a breaker opening, not a fault beginning

      Breaker openings, in ms after the fault began:
        Order  Breaker     Seen open  Earliest   Latest
        1      feeder:52A    300.521   298.959  302.165

      Breaker openings in pumps (unaligned), with no known order against other recordings:
        Order  Breaker    Seen open, by its own clock
        1      pumps:52A  2027-01-04T06:41:33.330641

      """)
  })
}

test "the end of an earth fault doesn't set the clock, though it's named first" with scenarios {
  on_machine(() => {
    add_record("feeder", 45, earthed_feeder())
    add_record("pumps", 33, Relay {
      ..sixty_hertz(480, 225_433, 330_000),
      currents: [load(100.0, 330_000)],
      voltages: [supply()] + earth_fault(0.6, 0, 300_000),
    })

    expect run_command("pumps.cfg feeder.cfg -o all.csv") == reported("""
      Clocks:
        Recording  Relay      Fault by its own clock      Correction (s)
        pumps      St pumps   not clear                        unaligned
        feeder     St feeder  2027-01-04T06:41:44.999912       reference

      Unaligned, and left on their own clocks:
        pumps: its first change looks like a breaker opening, not a fault beginning

      Breaker openings, in ms after the fault began:
        Order  Breaker     Seen open  Earliest   Latest
        1      feeder:52A    300.521   298.959  302.165

      Breaker openings in pumps (unaligned), with no known order against other recordings:
        Order  Breaker    Seen open, by its own clock
        1      pumps:52A  2027-01-04T06:41:33.331683

      """)
  })
}

test "the beginning of an earth fault is aligned by its voltages" with scenarios {
  on_machine(() => {
    voltages = [supply()] + earth_fault(0.9, 0, 300_000)
    add_record("feeder", 45, earthed_feeder())
    add_record("pumps", 33, Relay { ..sixty_hertz(960, -70_400, 330_000), samples: 403, voltages })
    expect run_command("feeder.cfg pumps.cfg -o all.csv") == reported("""
      Clocks:
        Recording  Relay      Fault by its own clock      Correction (s)
        feeder     St feeder  2027-01-04T06:41:44.999912       reference
        pumps      St pumps   2027-01-04T06:41:32.999912      +12.000000

      Breaker openings, in ms after the fault began:
        Order  Breaker     Seen open  Earliest   Latest
        1      feeder:52A    300.521   298.959  302.165
        2      pumps:52A     330.730   329.167  332.469

      """)
  })
}

fn fast_incomer() -> Relay {
  currents: List<Wave> = [load(600.0, 100_000), short_circuit()]
  Relay { ..sixty_hertz(1920, -70_400, 100_000), currents }
}

fn deep_sag() -> List<Wave> { [supply(), sag(0.7, 0, 80_000)] }

test "the end of a three-phase sag is left unaligned" with scenarios {
  on_machine(() => {
    add_record("incomer", 40, fast_incomer())
    add_record("pumps", 33, Relay { ..sixty_hertz(960, 10_400, 110_000), voltages: deep_sag() })
    expect run_command("pumps.cfg incomer.cfg -o all.csv") == reported("""
      Clocks:
        Recording  Relay       Fault by its own clock      Correction (s)
        pumps      St pumps    not clear                        unaligned
        incomer    St incomer  2027-01-04T06:41:40.000173       reference

      Unaligned, and left on their own clocks:
        pumps: its first change looks like a breaker opening, not a fault beginning

      Breaker openings, in ms after the fault began:
        Order  Breaker      Seen open  Earliest   Latest
        1      incomer:52A    100.260    99.480  101.125

      Breaker openings in pumps (unaligned), with no known order against other recordings:
        Order  Breaker    Seen open, by its own clock
        1      pumps:52A  2027-01-04T06:41:33.110400

      """)
  })
}

test "a three-phase fault isn't called a breaker opening" with scenarios {
  on_machine(() => {
    add_record("incomer", 40, fast_incomer())
    add_record("feeder", 45, Relay {
      ..sixty_hertz(960, -72_483, 80_000),
      currents: feeder([short_circuit()]).currents,
      voltages: deep_sag(),
    })

    expect run_command("feeder.cfg incomer.cfg -o all.csv") == reported("""
      Clocks:
        Recording  Relay       Fault by its own clock      Correction (s)
        feeder     St feeder   2027-01-04T06:41:44.999913       reference
        incomer    St incomer  2027-01-04T06:41:40.000173       +4.999740

      Breaker openings, in ms after the fault began:
        Order  Breaker      Seen open  Earliest   Latest
        1      feeder:52A      80.729    79.166   82.390
        2      incomer:52A    100.260    99.480  101.125

      """)
  })
}

test "slow relays that see only the sag are aligned" with scenarios {
  on_machine(() => {
    add_record("incomer", 40, fast_incomer())
    add_record("pumps", 33, Relay { ..sixty_hertz(240, -78_733, 60_000), voltages: deep_sag() })
    add_record("fan", 49, Relay { ..sixty_hertz(720, -77_344, 115_000), voltages: deep_sag() })
    expect run_command("incomer.cfg pumps.cfg fan.cfg -o all.csv") == reported("""
      Clocks:
        Recording  Relay       Fault by its own clock      Correction (s)
        incomer    St incomer  2027-01-04T06:41:40.000173       reference
        pumps      St pumps    2027-01-04T06:41:32.998350       +7.001823
        fan        St fan      2027-01-04T06:41:48.999739       -8.999566

      Breaker openings, in ms after the fault began:
        Order  Breaker      Seen open  Earliest   Latest
        1      pumps:52A       64.584    58.333   71.659
        2      incomer:52A    100.260    99.480  101.125
        3      fan:52A        115.973   113.889  118.331

      """)
  })
}

// Rewrites a relay's three voltages, which come after its three currents, as kilovolts.
fn write_as_decimals(name: Str) {
  replace_in("{name}.cfg", ",V,1,", ",kV,1,")
  edit_rows("{name}.dat", (_, edit fields) => {
    for i in 5..8 {
      fields[i] = ((fields[i].to_float() else panic("it's a reading")) / 1000.0).to_fixed(3)
    }
  })
}

test "a slow relay's sag is judged the same if its readings are decimals" with scenarios {
  on_machine(() => {
    (from, until, named) = each((-300_000, 0, "not known"), (0, 300_000, "incomer:52A"))
    currents: List<Wave> = [Wave { peak: 200.0 }, Wave { peak: -60.0, from, until }]
    voltages: List<Wave> = [Wave { peak: 2700.0 }, Wave { peak: -810.0, from, until }]
    add_record("incomer", 20, backup_incomer())
    add_record("slow", 20, Relay {
      angle: 2.6,
      rate: 200.0,
      samples: 44,
      currents,
      voltages,
      opens: 130_000,
    })

    whole = run_command("incomer.cfg slow.cfg -o whole.csv --first")
    expect whole.stdout.starts_with("First to open: {named}")
    write_as_decimals("slow")
    expect run_command("incomer.cfg slow.cfg -o decimals.csv --first") == whole
    expect read_file("decimals.csv") == read_file("whole.csv")
  })
}

// Three voltages that change from one peak to another at 100 ms, when the incomer clears the fault.
fn stepping(before: F64, after: F64) -> Relay {
  voltages: List<Wave> = [
    Wave { peak: before, until: 100_000 },
    Wave { peak: after, from: 100_000 },
  ]
  Relay { lead: -400, samples: 200, voltages, opens: 110_000 }
}

test "a relay with two sets of voltages isn't aligned on a fault's end, or on a cut"
    with scenarios {
  on_machine(() => {
    low_side = Relay { ..stepping(450.0, 900.0), currents: stepping(200.0, 400.0).voltages }
    (first, second) = each(
      (stepping(4500.0, 9000.0), stepping(4500.0, 0.0)),
      (low_side, stepping(8730.0, 9000.0)),
      (stepping(9000.0, 9000.0), stepping(9000.0, 0.0)),
    )
    add_record("incomer", 20, backup_incomer())
    add_record("both", 20, first, also: second)
    report = run_command("incomer.cfg both.cfg -o all.csv --first").stdout
    expect report.starts_with("First to open: not known\n")
    expect report.contains("  both: its first change looks like a breaker opening, not a fault")
  })
}

test "a relay with two sets of voltages is aligned on a sag in just one" with scenarios {
  on_machine(() => {
    steady = Relay { angle: 2.6, samples: 200, voltages: [Wave { peak: 9000.0 }], opens: 110_000 }
    voltages = steady.voltages + [Wave { peak: -4500.0, from: 0 }]
    add_record("incomer", 20, backup_incomer())
    add_record("buses", 16, steady, also: Relay { ..steady, voltages })
    expect run_command("incomer.cfg buses.cfg -o all.csv --first") == reported("""
      First to open: incomer:52A, 100.313 ms after the fault began

      Clocks:
        Recording  Relay       Fault by its own clock      Correction (s)
        incomer    St incomer  2027-01-04T06:41:19.999912       reference
        buses      St buses    2027-01-04T06:41:16.000100       +3.999812

      Breaker openings, in ms after the fault began:
        Order  Breaker      Seen open  Earliest   Latest
        1      incomer:52A    100.313    99.375  101.416
        2      buses:52A      110.500   109.000  112.244

      """)
  })
}

// Recordings that are placed by --unaligned, --fault or --clock.
import server/scenarios { read_file, run_command }
import /src/three_phase { Relay, Wave, load, sag, supply }
import ./machine { add_record, add_relay, on_machine, refused, reported, saved, with_relays }
import ./relays { backup_incomer, carrying, flashed_over, idle, triggered_late }

test "a recording that's asked to keeps its own clock, and the next one sets the others'"
    with scenarios {
  with_relays(() => {
    expect run_command("a.cfg b.cfg c.cfg -o all.csv --unaligned c --unaligned a").stdout
      .starts_with("""
        Clocks:
          Recording  Relay   Fault by its own clock      Correction (s)
          a          Pit R1  not clear                        unaligned
          b          Pit R1  2026-03-02T10:00:07.078750       reference
          c          Pit R1  not clear                        unaligned

        Unaligned, and left on their own clocks:
          a: you asked for that
          c: you asked for that

        Breaker openings, in ms after the fault began:
          Order  Breaker  Seen open  Earliest  Latest
          1      b:52A       41.250    37.500  45.222

        Breaker openings in a (unaligned), with no known order against other recordings:
          Order  Breaker  Seen open, by its own clock
          1      a:52A    2026-03-02T10:00:00.150000

        """)
    record = saved("all.csv")
    expect record.contains(",a (unaligned):IN3,b:IA [A],")
    expect record.lines()[1] == "-7.078750,2026-03-02T10:00:00.000000,100,1,0,,,,,,"
  })
}

test "a leak that flashes over is aligned on the time that's given" with scenarios {
  on_machine(() => {
    add_record("feeder", 25, flashed_over())
    add_record("incomer", 20, backup_incomer())
    expect run_command(
      "feeder.cfg incomer.cfg -o all.csv --fault feeder=2027-01-04T06:41:25.0001,1"
    )
      == reported("""
        Clocks:
          Recording  Relay       Fault by its own clock      Correction (s)
          feeder     St feeder   2027-01-04T06:41:25.000100       reference
          incomer    St incomer  2027-01-04T06:41:19.999912       +5.000188

        Placed by hand:
          feeder: by the fault's time, within 1.000 ms

        Breaker openings, in ms after the fault began:
          Order  Breaker      Seen open  Earliest   Latest
          1      feeder:52A      80.500    78.500   81.500
          2      incomer:52A    100.313    99.375  101.416

        """)
    record = saved("all.csv")
    expect not record.contains("unaligned")
    expect record.contains("\n0.000500,2027-01-04T06:41:25.000600,671,654,-1325,")
  })
}

test "the time that's given stands, but the report says if the samples disagree" with scenarios {
  on_machine(() => {
    closed_early = Wave { ..load(200.0, 90_000), from: -30_000 }
    add_record("incomer", 20, backup_incomer())
    add_record("pumps", 13, Relay {
      angle: 2.6,
      currents: [closed_early],
      lead: 90_400,
      samples: 200,
      opens: 90_000,
    })

    add_record("feeder", 25, carrying(200.0, 80_000))
    expect run_command(
      "incomer.cfg pumps.cfg feeder.cfg -o all.csv "
        + "--fault pumps=2027-01-04T06:41:13,2.5 --fault feeder=2027-01-04T06:41:25.00135,0.75"
    )
      == reported("""
        Clocks:
          Recording  Relay       Fault by its own clock      Correction (s)
          incomer    St incomer  2027-01-04T06:41:19.999912       reference
          pumps      St pumps    2027-01-04T06:41:13.000000       +6.999912
          feeder     St feeder   2027-01-04T06:41:25.001350       -5.001438

        Placed by hand:
          pumps: by the fault's time, within 2.500 ms, though its samples show a beginning at 2027-01-04T06:41:12.970100
          feeder: by the fault's time, within 0.750 ms

        Breaker openings, in ms after the fault began:
          Order  Breaker      Seen open  Earliest   Latest
          1      feeder:52A      79.250    77.500   80.000
          2      pumps:52A       90.600    87.100   93.100
          3      incomer:52A    100.313    99.375  101.416

        """)
  })
}

test "the samples disagree only if the margins share no moment" with scenarios {
  on_machine(() => {
    add_record("feeder", 25, carrying(200.0, 80_000))  // Its margin is from 24.998513 to 25.000600.
    (seconds, agrees) =
      each(("24.997512", false), ("24.997513", true), ("25.0016", true), ("25.001601", false))
    printed = run_command("feeder.cfg -o o --fault feeder=2027-01-04T06:41:{seconds},1").stdout
    ending = if agrees {
      ""
    } else {
      ", though its samples show a beginning at 2027-01-04T06:41:25.000100"
    }

    expect printed.contains("\n  feeder: by the fault's time, within 1.000 ms{ending}\n")
  })
}

test "a fault's time may be up to 60 s outside its recording" with scenarios {
  on_machine(() => {
    add_record("feeder", 25, carrying(200.0, 80_000))
    (near, far) = each(("40:24.9296", "40:24.929599"), ("42:25.1286", "42:25.128601"))
    expect run_command("feeder.cfg -o all.csv --fault feeder=2027-01-04T06:{far},1") == refused(
      "the fault's time is over 60 s outside feeder, "
        + "which runs from 2027-01-04T06:41:24.929600 to 2027-01-04T06:41:25.128600"
    )
    expect read_file("all.csv") is none
    expect run_command("feeder.cfg -o all.csv --fault feeder=2027-01-04T06:{near},1").exit_code == 0
  })
}

test "a malformed --fault is named" with scenarios {
  with_relays(() => {
    value = each(
      "a=2026-03-02T10:00:00",
      "a=2026-03-02T10:00:00,1000.001",
      "a=10:00:00,1",
      "=2026-03-02T10:00:00,1",
      "2026-03-02T10:00:00,1",
      "a",
    )
    ran = run_command("a.cfg -o o --fault {value}")
    expect ran.exit_code == 2 and ran.stderr.contains("--fault") and read_file("o") is none
  })
}

test "a relay that triggered late is aligned by another's clock, and can set the rest"
    with scenarios {
  on_machine(() => {
    add_record("incomer", 25, triggered_late())
    add_record("pumps", 13, carrying(100.0, 90_000))
    add_record("feeder", 25, carrying(200.0, 80_000))
    expect run_command("incomer.cfg pumps.cfg feeder.cfg -o all.csv --clock incomer=feeder,0.5")
      == reported("""
        Clocks:
          Recording  Relay       Fault by its own clock      Correction (s)
          incomer    St incomer  2027-01-04T06:41:25.000100       reference
          pumps      St pumps    2027-01-04T06:41:13.000100      +12.000000
          feeder     St feeder   2027-01-04T06:41:25.000100       +0.000000

        Placed by hand:
          incomer: by the clock of feeder, within 0.500 ms

        Breaker openings, in ms after the fault began:
          Order  Breaker      Seen open  Earliest   Latest
          1      feeder:52A      80.500    79.000   82.087
          2      pumps:52A       90.500    89.000   92.082
          3      incomer:52A    100.600    98.975  102.687

        """)
  })
}

test "tied relays can have an order though their times since the fault overlap" with scenarios {
  on_machine(() => {
    voltages: List<Wave> = [supply(), sag(0.4, 0, 80_000)]
    add_record("incomer", 20, backup_incomer())
    add_record("pumps", 13, Relay { angle: 2.6, voltages, rate: 200.0, samples: 40 })
    add_record("fan", 13, idle(86_000))
    add_record("hoist", 13, idle(88_000))
    expect run_command(
      "incomer.cfg pumps.cfg fan.cfg hoist.cfg -o all.csv "
        + "--clock fan=pumps,0.5 --clock hoist=pumps,0.501"
    )
      == reported("""
        Clocks:
          Recording  Relay       Fault by its own clock      Correction (s)
          incomer    St incomer  2027-01-04T06:41:19.999912       reference
          pumps      St pumps    2027-01-04T06:41:13.002100       +6.997812
          fan        St fan      2027-01-04T06:41:13.002100       +6.997812
          hoist      St hoist    2027-01-04T06:41:13.002100       +6.997812

        Placed by hand:
          fan: by the clock of pumps, within 0.500 ms
          hoist: by the clock of pumps, within 0.501 ms

        Breaker openings, in ms after the fault began:
          Order  Breaker      Seen open  Earliest   Latest
          1      pumps:52A       82.500    75.000   91.403
          2-3    fan:52A         84.000    80.000   93.403
          2-3    hoist:52A       86.000    81.999   95.404
          4      incomer:52A    100.313    99.375  101.416
          No known order: fan:52A and hoist:52A

        """)
  })
}

test "a relay that's tied to an unaligned one shares its table" with scenarios {
  on_machine(() => {
    add_record("pumps", 13, carrying(100.0, 90_000))
    add_record("incomer", 25, triggered_late())
    add_record("feeder", 25, flashed_over())
    add_record("fan", 29, carrying(100.0, 70_000))
    expect run_command(
      "pumps.cfg incomer.cfg feeder.cfg fan.cfg -o all.csv "
        + "--clock incomer=feeder,1 --unaligned pumps"
    )
      == reported("""
        Clocks:
          Recording  Relay       Fault by its own clock      Correction (s)
          pumps      St pumps    not clear                        unaligned
          incomer    St incomer  not clear                        unaligned
          feeder     St feeder   not clear                        unaligned
          fan        St fan      2027-01-04T06:41:29.000100       reference

        Unaligned, and left on their own clocks:
          pumps: you asked for that
          incomer: it shares the clock of feeder
          feeder: a much larger disturbance follows the first, and either could be the fault

        Placed by hand:
          incomer: by the clock of feeder, within 1.000 ms

        Breaker openings, in ms after the fault began:
          Order  Breaker  Seen open  Earliest  Latest
          1      fan:52A     70.500    69.000  72.082

        Breaker openings in pumps (unaligned), with no known order against other recordings:
          Order  Breaker    Seen open, by its own clock
          1      pumps:52A  2027-01-04T06:41:13.090600

        Breaker openings in incomer (unaligned) and feeder (unaligned), with no known order against other recordings:
          Order  Breaker      Seen open, by its own clock
          1      feeder:52A   2027-01-04T06:41:25.080600
          2      incomer:52A  2027-01-04T06:41:25.100700

        """)
  })
}

test "a shared table stands in its owner's place, and names even those that stayed closed"
    with scenarios {
  with_relays(() => {
    add_relay("d", "10:00:00.000000", 20, 99)
    printed =
      run_command("a.cfg c.cfg d.cfg b.cfg -o o --clock b=d,1 --clock a=d,1 --unaligned d").stdout
    expect printed.lines().filter(line => line.starts_with("Breaker openings")) == [
      "Breaker openings in c (unaligned), with no known order against other recordings:",
      "Breaker openings in a (unaligned) and d (unaligned) and b (unaligned), "
        + "with no known order against other recordings:",
    ]
    expect printed.contains(
      "hand:\n  a: by the clock of d, within 1.000 ms\n  b: by the clock of d, within 1.000 ms\n\n"
    )
  })
}

test "a tie follows a fault's time that's given, and the report says if the samples disagree"
    with scenarios {
  with_relays(() => {
    printed =
      run_command("a.cfg c.cfg -o o --clock a=c,2 --fault c=2026-03-02T10:00:00.03,1").stdout
    expect printed.contains("""
      Placed by hand:
        a: by the clock of c, within 2.000 ms, though its samples show a beginning at 2026-03-02T10:00:00.058750
        c: by the fault's time, within 1.000 ms

      Breaker openings, in ms after the fault began:
        Order  Breaker  Seen open  Earliest   Latest
        1      c:52A       80.000    76.500   81.000
        2      a:52A      120.000   114.500  123.000

      """)
  })
}

test "openings that are seen at the same moment are in command-line order" with scenarios {
  with_relays(() => {
    add_relay("d", "10:00:00.000000", none, 60)
    (first, second) = each(("a", "d"), ("d", "a"))
    asked = each("", " --unaligned a")
    expect run_command("{first}.cfg {second}.cfg -o o --clock d=a,0{asked}").stdout
      .contains("No known order: {first}:52A and {second}:52A")
  })
}

test "nothing can be tied to a recording that's tied" with scenarios {
  on_machine(() => {
    add_record("feeder", 25, carrying(200.0, 80_000))
    add_record("incomer", 20, backup_incomer())
    add_record("fan", 13, idle(86_000))
    ties = each(
      "fan=incomer,1 --clock incomer=feeder,1",
      "incomer=feeder,1 --clock fan=incomer,1",
      "incomer=incomer,0",
    )
    expect run_command("feeder.cfg incomer.cfg fan.cfg -o all.csv --clock {ties}")
      == refused("incomer is itself tied by --clock, so nothing can be tied to it")
    expect read_file("all.csv") is none
  })
}

test "a malformed --clock is named" with scenarios {
  with_relays(() => {
    value = each("a=b", "a=b,", "a=b,1000.001", "a=b,-1", "a,1", "=b,1", "a=,1", ",1")
    ran = run_command("a.cfg b.cfg -o o --clock {value}")
    expect ran.exit_code == 2 and ran.stderr.contains("--clock") and read_file("o") is none
  })
}

test "a recording is named exactly as in the report, and only once" with scenarios {
  with_relays(() => {
    name = each("A", "a.cfg", "c")
    expect run_command("a.cfg b.cfg -o o --unaligned {name}")
      == refused("no recording is named {name}")
    expect run_command("a.cfg -o o --unaligned a --unaligned a")
      == refused("a is placed by hand more than once")
    empty = run_command("a.cfg -o o --unaligned=")
    expect empty.exit_code == 2 and empty.stderr.contains("--unaligned")
    expect read_file("o") is none
  })
}

test "a recording that shares its file's name is placed by its path" with scenarios {
  with_relays(() => {
    for name in ["x/a", "a.cfg"] { add_relay(name, "10:00:00.000000", 24, 60) }
    expect run_command("a.cfg x/a.cfg -o o --unaligned a") == refused("no recording is named a")
    expect run_command("a.cfg x/a.cfg a.cfg.cfg -o o --unaligned a.cfg")
      == refused("more than one recording is named a.cfg")
    expect run_command("a.cfg x/a.cfg -o o --unaligned x/a.cfg").stdout
      .contains("clocks:\n  x/a.cfg: you asked for that\n\n")
  })
}

test "any two options for one recording are refused, as is any for an unknown one" with scenarios {
  with_relays(() => {
    options: List<Text> = ["--fault b=2026-03-02T10:00:07,1", "--clock b=a,1", "--unaligned b"]
    (first, second) = (options[each(0..3)], options[each(0..3)])
    expect run_command("a.cfg b.cfg -o o {first} {second}")
      == refused("b is placed by hand more than once")
    expect run_command("a.cfg -o o {first}") == refused("no recording is named b")
    expect run_command("a.cfg -o o --clock a=b,1") == refused("no recording is named b")
    expect read_file("o") is none
  })
}

test "a name may hold the options' own punctuation, and can't control the terminal" with scenarios {
  with_relays(() => {
    for name in ["a=b", "b=c", "é=,\u{1b}"] { add_relay(name, "10:00:00.000000", none, 60) }
    expect run_command(
      "-o o a=b.cfg é=,\u{1b}.cfg --clock a=b=é=,\u{1b},1 --fault é=,\u{1b}=2026-03-02T10:00:00,2"
    ).stdout
      .contains("a=b: by the clock of é=,\u{fffd}, within 1.000 ms\n  é=,\u{fffd}: by the fault's")
    expect run_command("-o o a=b.cfg --clock a=b=z,1") == refused("no recording is named z")
    expect run_command("a.cfg c.cfg a=b.cfg b=c.cfg -o o --clock a=b=c,1")
      == refused("a=b=c could name more than one pair of recordings")
  })
}

// The report's sections, and which channels it takes for breakers.
import server/scenarios { CommandResult, read_file, run_command, write_file }
import /src/three_phase { Relay, Wave, load, surge }
import ./machine {
  add_record, add_relay, edit_rows, on_machine, refused, replace_in, reported, saved, with_relays,
}
import ./relays { backup_incomer, carrying }

test "the report has the corrections, and the order by the corrected clocks" with scenarios {
  with_relays(() => {
    add_relay("d", "09:00:00.000000", 20, 37)
    expect run_command("c.cfg a.cfg b.cfg d.cfg -o all.csv --open c:in3") == CommandResult {
      stdout: """
        Clocks:
          Recording  Relay   Fault by its own clock      Correction (s)
          c          Pit R1  not clear                        unaligned
          a          Pit R1  2026-03-02T10:00:00.058750       reference
          b          Pit R1  2026-03-02T10:00:07.078750       -7.020000
          d          Pit R1  2026-03-02T09:00:00.048750    +3600.010000

        Unaligned, and left on their own clocks:
          c: no clear, lasting change follows two steady cycles of volts or amperes

        Breaker openings, in ms after the fault began:
          Order  Breaker  Seen open  Earliest  Latest
          1-2    b:52A       41.250    37.500  45.222
          1-2    d:52A       43.750    40.000  47.722
          3      a:52A       91.250    87.500  95.222
          No known order: b:52A and d:52A

        Breaker openings in c (unaligned), with no known order against other recordings:
          Order  Breaker  Seen open, by its own clock
          1-2    c:52A    2026-03-02T10:00:00.110000
          1-2    c:IN3    2026-03-02T10:00:00.110000
          No known order: c:52A and c:IN3

        Changed, but not taken for a breaker (name one with --closed or --open):
          a:IN3
          b:IN3
          d:IN3

        """,
    }
  })
}

test "each unaligned recording is given its own reason" with scenarios {
  on_machine(() => {
    steady: List<Wave> = [load(100.0, 1_000_000)]
    add_record("fan", 29, Relay { ..carrying(100.0, 90_000), currents: steady })
    add_record("hoist", 22, Relay { ..carrying(200.0, 80_000), samples: 87, opens: 12_000 })
    add_record("feeder", 25, carrying(200.0, 80_000))
    replace_in("feeder.cfg", "\n50\n", "\n\n")
    add_record("incomer", 20, backup_incomer())
    expect run_command("fan.cfg hoist.cfg feeder.cfg incomer.cfg -o all.csv") == reported("""
      Clocks:
        Recording  Relay       Fault by its own clock      Correction (s)
        fan        St fan      not clear                        unaligned
        hoist      St hoist    not clear                        unaligned
        feeder     St feeder   not clear                        unaligned
        incomer    St incomer  2027-01-04T06:41:19.999912       reference

      Unaligned, and left on their own clocks:
        fan: no clear, lasting change follows two steady cycles of volts or amperes
        hoist: it ends within a cycle of the disturbance
        feeder: its description gives no line frequency

      Breaker openings, in ms after the fault began:
        Order  Breaker      Seen open  Earliest   Latest
        1      incomer:52A    100.313    99.375  101.416

      Breaker openings in fan (unaligned), with no known order against other recordings:
        Order  Breaker  Seen open, by its own clock
        1      fan:52A  2027-01-04T06:41:29.090600

      Breaker openings in hoist (unaligned), with no known order against other recordings:
        Order  Breaker    Seen open, by its own clock
        1      hoist:52A  2027-01-04T06:41:22.012600

      Breaker openings in feeder (unaligned), with no known order against other recordings:
        Order  Breaker     Seen open, by its own clock
        1      feeder:52A  2027-01-04T06:41:25.080600

      """)
  })
}

test "the report says if no breaker opened" with scenarios {
  with_relays(() => {
    add_relay("d", "09:00:00.000000", 20, 99)
    expect run_command("d.cfg -o all.csv --closed IN3").stdout.ends_with("""
      No breaker was seen to open.

      Stayed closed:
        d:52A

      Already open when the recording began:
        d:IN3

      """)
  })
}

test "a reclose, a repeated name and a trip signal each have their place in the report"
    with scenarios {
  on_machine(() => {
    add_record("feeder", 25, carrying(200.0, 80_000))
    others = "2,52A,,,0\n3,TRIP,,,0\n4,CB OPEN CMD,,,0\n5,BKR2 OPEN,,,0"
    replace_in("feeder.cfg", "4,3A,1D", "8,3A,5D")
    replace_in("feeder.cfg", "\n50\n", "\n{others}\n50\n")
    edit_rows("feeder.dat", (line, edit fields) => {
      if 171 < line <= 191 { fields[5] = "1" }
      for is_on in [line <= 191, line > 111, line > 121, false] {
        fields.push(if is_on { "1" } else { "0" })
      }
    })

    expect run_command("feeder.cfg -o all.csv --first") == reported("""
      First to open: feeder:52A, 80.500 ms after the fault began

      Clocks:
        Recording  Relay      Fault by its own clock      Correction (s)
        feeder     St feeder  2027-01-04T06:41:25.000100       reference

      Breaker openings, in ms after the fault began:
        Order  Breaker                 Seen open  Earliest   Latest
        1      feeder:52A                 80.500    79.000   82.087
        2-3    feeder:52A (opening 2)    120.500   119.000  122.087
        2-3    feeder:52A #2             120.500   119.000  122.087
        No known order: feeder:52A (opening 2) and feeder:52A #2

      Stayed closed:
        feeder:BKR2 OPEN

      Changed, but not taken for a breaker (name one with --closed or --open):
        feeder:TRIP
        feeder:CB OPEN CMD

      """)
  })
}

test "--open names a breaker, in a relay that records secondary amperes" with scenarios {
  on_machine(() => {
    add_record("incomer", 20, backup_incomer())

    // A count is 0.4 primary amperes.
    counts: List<Wave> = [load(250.0, 70_000), surge(10_000.0, 0, 70_000)]
    add_record("pumps", 13, Relay { ..carrying(100.0, 70_000), currents: counts })
    replace_in("pumps.cfg", ",A,1,", ",A,0.005,")
    replace_in("pumps.cfg", "600,5,P", "400,5,S")
    replace_in("pumps.cfg", "52A", "IN3")
    edit_rows("pumps.dat", (_, edit fields) => {
      fields[5] = if fields[5] == "1" { "0" } else { "1" }
    })

    expect run_command("incomer.cfg pumps.cfg -o all.csv --open pumps:IN3") == reported("""
      Clocks:
        Recording  Relay       Fault by its own clock      Correction (s)
        incomer    St incomer  2027-01-04T06:41:19.999912       reference
        pumps      St pumps    2027-01-04T06:41:13.000100       +6.999812

      Breaker openings, in ms after the fault began:
        Order  Breaker      Seen open  Earliest   Latest
        1      pumps:IN3       70.500    69.000   72.059
        2      incomer:52A    100.313    99.375  101.416

      """)
  })
}

test "a mistyped channel is refused" with scenarios {
  with_relays(() => {
    expect run_command("a.cfg -o o --closed IN4")
      == refused("no recording has an on/off channel named IN4")
    expect read_file("o") is none
  })
}

test "a channel's name can't control the terminal" with scenarios {
  with_relays(() => {
    replace_in("c.cfg", "IN3", "\u{1b}[2J")
    replace_in("c.cfg", "Pit", "\u{1b}")
    printed = run_command("c.cfg -o o").stdout
    expect printed.contains("c:\u{fffd}[2J") and not printed.contains("\u{1b}")
  })
}

test "no channel's or file's name can control the terminal from a table of openings"
    with scenarios {
  with_relays(() => {
    replace_in("c.cfg", "IN3", "52B\u{1b}")
    for kind in ["cfg", "dat"] { write_file("\u{1b}.{kind}", saved("c.{kind}")) }
    printed = run_command("\u{1b}.cfg -o o").stdout
    expect printed.contains("No known order: \u{fffd}:52A and \u{fffd}:52B\u{fffd}")
    expect not printed.contains("\u{1b}")
  })
}

// The line that --first adds to the report.
import server/scenarios { read_file, run_command }
import /src/three_phase { Relay }
import ./machine { add_record, add_relay, on_machine, replace_in, reported, with_relays }
import ./relays { backup_incomer, carrying, flashed_over, idle, triggered_late }

test "the first to open is named, though the later ones have no order" with scenarios {
  on_machine(() => {
    add_record("incomer", 20, backup_incomer())
    add_record("feeder", 25, carrying(200.0, 80_000))
    add_record("pumps", 13, carrying(100.0, 100_000))
    expect run_command("incomer.cfg feeder.cfg pumps.cfg -o all.csv --first") == reported("""
      First to open: feeder:52A, 80.500 ms after the fault began

      Clocks:
        Recording  Relay       Fault by its own clock      Correction (s)
        incomer    St incomer  2027-01-04T06:41:19.999912       reference
        feeder     St feeder   2027-01-04T06:41:25.000100       -5.000188
        pumps      St pumps    2027-01-04T06:41:13.000100       +6.999812

      Breaker openings, in ms after the fault began:
        Order  Breaker      Seen open  Earliest   Latest
        1      feeder:52A      80.500    79.000   82.087
        2-3    incomer:52A    100.313    99.375  101.416
        2-3    pumps:52A      100.500    99.000  102.082
        No known order: incomer:52A and pumps:52A

      """)
  })
}

// Checks that --first adds this line and a blank one, and changes nothing else.
fn expect_first(arguments: Str, named: Str) {
  plain = run_command("{arguments} -o plain.csv")
  expect plain.exit_code == 0
  expect run_command("--first {arguments} -o all.csv")
    == reported("First to open: {named}\n\n{plain.stdout}")
  expect read_file("all.csv") == read_file("plain.csv")
}

test "the first to open is timed by its own clock if it's unaligned" with scenarios {
  on_machine(() => {
    add_record("feeder", 25, flashed_over())
    add_record("incomer", 25, triggered_late())
    expect_first(
      each("feeder.cfg", "incomer.cfg feeder.cfg --clock incomer=feeder,1"),
      "feeder:52A, at 2027-01-04T06:41:25.080600 by its own clock",
    )
  })
}

test "the first to open may be a channel that's named as a breaker" with scenarios {
  on_machine(() => {
    add_record("incomer", 20, backup_incomer())
    add_record("pumps", 13, carrying(100.0, 70_000))
    replace_in("pumps.cfg", "52A", "IN3")
    expect_first(
      "incomer.cfg pumps.cfg --closed pumps:IN3",
      "pumps:IN3, 70.500 ms after the fault began",
    )
    add_relay("a", "10:00:00.000000", 24, 60)
    replace_in("a.cfg", "52A", "IN2")
    expect_first("a.cfg --open IN3", "a:IN3, 91.250 ms after the fault began")
  })
}

test "the first to open may be placed by hand, even before the fault" with scenarios {
  on_machine(() => {
    add_record("incomer", 20, backup_incomer())
    add_record("feeder", 25, flashed_over())
    expect_first(
      "incomer.cfg feeder.cfg --fault feeder=2027-01-04T06:41:25.0001,1",
      "feeder:52A, 80.500 ms after the fault began",
    )
    add_record("feeder", 25, carrying(200.0, 80_000))
    add_record("fan", 25, Relay { ..idle(-12_000), lead: 30_400 })
    expect_first(
      "feeder.cfg fan.cfg --clock fan=feeder,0.5",
      "fan:52A, -11.500 ms after the fault began",
    )
  })
}

test "the first to open is spelled as in the table, whatever its name holds" with scenarios {
  with_relays(() => {
    (written, shown) = each(
      ("\u{1b}[2J", "\u{fffd}[2J"),
      ("\u{200e}\u{200f}\u{61c}", ""),
      ("\u{202e}\t1", "\u{fffd}\u{fffd}1"),
      ("  é\u{a0}", "  é\u{a0}"),
    )
    replace_in("b.cfg", "52A", "52A {written}x")
    expect run_command("b.cfg -o o").stdout.contains("  1      b:52A {shown}x     41.250")
    expect_first("b.cfg", "b:52A {shown}x, 41.250 ms after the fault began")
  })
}

test "the first to open isn't known if none opened" with scenarios {
  on_machine(() => {
    add_record("incomer", 20, carrying(600.0, 1_000_000))
    expect_first("incomer.cfg", "not known")
  })
}

test "the top row isn't called first if it has no known order against another" with scenarios {
  with_relays(() => {
    add_relay("d", "09:00:00.000000", 20, 37)
    expect_first(
      each(
        "a.cfg b.cfg d.cfg",                         // too close to tell
        "b.cfg --open IN3",                          // in one sample
        "a.cfg c.cfg --clock c=a,50 --unaligned a",  // within the clocks' leeway
        "a.cfg b.cfg c.cfg",                         // another table, on its own clock
        "b.cfg c.cfg --unaligned b",                 // two tables, each on its own clock
      ),
      "not known",
    )
  })
}

test "the top row isn't called first if only a row further down could have come before it"
    with scenarios {
  with_relays(() => {
    arguments = "a.cfg b.cfg c.cfg --fault c=2026-03-02T10:00:00.01,70"
    expect run_command("{arguments} -o o").stdout
        .lines()
        .filter(line => line.contains("No known order: b:52A"))
      == ["  No known order: b:52A and c:52A"]
    expect_first(arguments, "not known")
  })
}

test "a breaker that wasn't seen to open counts only if it began open, and is unaligned"
    with scenarios {
  with_relays(() => {
    (fault, opens): (Int?, Int) = (each(20, none), each(0, 99))
    add_relay("d", "09:00:00.000000", fault, opens)
    for (other, named) in [
      ("b", "b:52A, 41.250 ms after the fault began"),
      ("c", "c:52A, at 2026-03-02T10:00:00.110000 by its own clock"),
    ] {
      expect_first(
        "d.cfg {other}.cfg",
        if fault is none and opens == 0 { "not known" } else { named },
      )
    }
  })
}

test "the first to open isn't known if a breaker may have tripped before its recording began"
    with scenarios {
  on_machine(() => {
    add_record("incomer", 20, backup_incomer())
    add_record("feeder", 20, Relay { ..idle(40_000), lead: -60_000 })
    expect_first(
      "incomer.cfg feeder.cfg"
        + each(" --clock feeder=incomer,1", " --fault feeder=2027-01-04T06:41:20,1", ""),
      "not known",
    )
  })
}

test "a breaker that was open by the start of its margin doesn't count" with scenarios {
  on_machine(() => {
    add_record("incomer", 20, backup_incomer())
    add_record("spare", 20, Relay { ..idle(-1_000_000), lead: 2000 })
    add_record("tie", 13, Relay { ..carrying(100.0, 80_000), opens: -1_000_000 })
    named = "incomer:52A, 100.313 ms after the fault began"

    // The incomer's own margin starts 1.191 ms before the fault.
    (arguments, expected) = each(
      ("spare.cfg --fault spare=2027-01-04T06:41:20,2", named),
      ("spare.cfg --fault spare=2027-01-04T06:41:20,2.001", "not known"),
      ("spare.cfg --clock spare=incomer,0.809", named),
      ("spare.cfg --clock spare=incomer,0.81", "not known"),
      ("tie.cfg", named),
      ("tie.cfg --unaligned tie", "not known"),
    )
    expect_first("incomer.cfg {arguments}", expected)
  })
}

test "a breaker that began open counts, though it then closes and opens" with scenarios {
  with_relays(() => {
    replace_in("c.dat", "1,0,100,1,0", "1,0,100,0,0")
    expect_first("c.cfg", "not known")
  })
}

test "a run that's refused names no first, and --first takes no value" with scenarios {
  with_relays(() => {
    arguments = each("z.cfg -o o", "a.cfg -o a.dat", "a.cfg -o o --open IN4", "a.cfg -o none/o")
    ran = run_command("{arguments} --first")
    expect ran.exit_code == 1 and ran.stdout == "" and ran == run_command(arguments)
    malformed = run_command("a.cfg -o o --first=a")
    expect malformed.exit_code == 2 and malformed.stdout == ""
  })
}

// These tests run the real main on a simulated machine.
import server/scenarios {
  CommandResult, check_all_or_nothing, check_concurrent, read_file, run_command, write_file,
}

// A relay that takes 8 samples a cycle. Its current jumps at sample `fault`, if there is one, and
// its breaker opens at sample `opens`. Samples are counted from 0.
fn add_relay(name: Str, start: Str, fault: Int?, opens: Int) {
  write_file(
    "{name}.cfg",
    """
      Pit,R1,1999
      3,1A,2D
      1,IA,A,,A,0.01,0,0,-32767,32767,100,1,S
      1,52A,,,1
      2,IN3,,,0
      50
      1
      400,64
      02/03/2026,{start}
      02/03/2026,{start}
      ASCII
      1
      """,
  )
  var rows = ""
  for i in 0..64 {
    size = if fault is some(at) and i >= at { 10 } else { 1 }
    raw = size * [100, 241, 241, 100, -100, -241, -241, -100][i % 8]
    rows += "{i + 1},{i * 2500},{raw},{if i < opens { "1,0" } else { "0,1" }}\n"
  }

  write_file("{name}.dat", rows)
}

fn with_relays(scene: fn()) {
  scenarios.run(main, autostart: false, () => {
    add_relay("a", "10:00:00.000000", 24, 60)
    add_relay("b", "10:00:07.000000", 32, 48)
    add_relay("c", "10:00:00.010000", none, 40)
    scene()
  })
}

fn refused(message: Str) -> CommandResult {
  CommandResult { exit_code: 1, stderr: "faultalign: {message}\n" }
}

test "three relays are joined in one record" with scenarios {
  with_relays(() => {
    expect run_command("a.cfg b.cfg c.cfg -o all.csv").exit_code == 0
    record = read_file("all.csv") else ""
    lines = record.lines()
    expect lines.size == 1 + 8 + 64 + 4
    expect lines[0]
      == "seconds,clock,a:IA [A],a:52A,a:IN3,b:IA [A],b:52A,b:IN3,"
        + "c (unaligned):IA [A],c (unaligned):52A,c (unaligned):IN3"
    expect lines[1] == "-0.078750,2026-03-02T09:59:59.980000,,,,100,1,0,,,"
    expect lines[32] == "-0.001250,2026-03-02T10:00:00.057500,-100,1,0,-100,1,0,100,1,0"
    expect lines[33] == "0.001250,2026-03-02T10:00:00.060000,1000,1,0,1000,1,0,-100,1,0"
  })
}

test "files with the same name are told apart, and may be in capitals" with scenarios {
  with_relays(() => {
    write_file("x/a.CFG", read_file("b.cfg") else "")
    write_file("x/a.DAT", read_file("b.dat") else "")
    expect run_command("a.cfg x/a.CFG -o all.csv").exit_code == 0
    expect (read_file("all.csv") else "").contains("a.cfg:IN3,x/a.CFG:IA [A]")
  })
}

test "a wrong or damaged input is refused, and nothing is written" with scenarios {
  with_relays(() => {
    expect run_command("-o o").exit_code == 2
    expect run_command("a.cfg").exit_code == 2
    expect run_command("a.dat -o o") == refused("a.dat isn't a .cfg file")
    expect run_command("z.cfg -o o") == refused("z.cfg: no such file or folder")
    expect run_command("a.cfg ./a.cfg -o o") == refused("./a.cfg is named twice")
    write_file("z.cfg", "Pit,R1\n")
    expect run_command("z.cfg -o o") == refused("z.cfg has no .dat file beside it")
    write_file("z.dat", "")
    expect run_command("z.cfg -o o")
      == refused("z.cfg: line 2: the file ends before the channel counts")
    write_file("b.dat", "1,0,5,1,0\n2,2500,6")
    expect run_command("a.cfg b.cfg -o o")
      == refused("b.dat: line 2: expected 5 fields, but found 3")
    expect read_file("o") is none
  })
}

test "a relay's file is never overwritten" with scenarios {
  with_relays(() => {
    out = each("a.cfg", "b.cfg", "b.dat", "c.dat")
    before = read_file(out)
    expect run_command("-o {out} b.cfg")
      == refused("won't write to {out}, which may be a relay's own file")
    expect read_file(out) == before
  })
}

test "whatever fails, the record is the old one or the whole new one" with scenarios {
  with_relays(() => {
    write_file("all.csv", "old")
    check_all_or_nothing("a.cfg -o all.csv")
  })
}

test "two runs that write one file leave one whole record" with scenarios {
  with_relays(() => check_concurrent("a.cfg -o all.csv", "b.cfg -o all.csv"))
}

test "the report has the corrections, and the order by the corrected clocks" with scenarios {
  with_relays(() => {
    add_relay("d", "09:00:00.000000", 20, 37)
    expect run_command("c.cfg a.cfg b.cfg d.cfg -o all.csv --open c:in3") == CommandResult {
      stdout: """
        Clocks:
          Recording  Relay   Fault by its own clock      Correction (s)
          c          Pit R1  not clear                        unaligned
          a          Pit R1  2026-03-02T10:00:00.058750       reference
          b          Pit R1  2026-03-02T10:00:07.078750       -7.020000
          d          Pit R1  2026-03-02T09:00:00.048750    +3600.010000

        Unaligned, and left on their own clocks:
          c: no clear, lasting change follows two steady cycles of volts or amperes

        Breaker openings, in ms after the fault began:
          Order  Breaker  Seen open  Earliest  Latest
          1-2    b:52A       41.250    37.500  45.222
          1-2    d:52A       43.750    40.000  47.722
          3      a:52A       91.250    87.500  95.222
          No known order: b:52A and d:52A

        Breaker openings in c (unaligned), with no known order against other recordings:
          Order  Breaker  Seen open, by its own clock
          1-2    c:52A    2026-03-02T10:00:00.110000
          1-2    c:IN3    2026-03-02T10:00:00.110000
          No known order: c:52A and c:IN3

        Changed, but not taken for a breaker (name one with --closed or --open):
          a:IN3
          b:IN3
          d:IN3

        """,
    }
  })
}

test "the report says if no breaker opened" with scenarios {
  with_relays(() => {
    add_relay("d", "09:00:00.000000", 20, 99)
    expect run_command("d.cfg -o all.csv --closed IN3").stdout.ends_with("""
      No breaker was seen to open.

      Stayed closed:
        d:52A

      Already open when the recording began:
        d:IN3

      """)
  })
}

test "a mistyped channel is refused" with scenarios {
  with_relays(() => {
    expect run_command("a.cfg -o o --closed IN4")
      == refused("no recording has an on/off channel named IN4")
    expect read_file("o") is none
  })
}

test "a channel's name can't control the terminal" with scenarios {
  with_relays(() => {
    write_file(
      "c.cfg",
      (read_file("c.cfg") else "").replace("IN3", "\u{1b}[2J").replace("Pit", "\u{1b}"),
    )
    printed = run_command("c.cfg -o o").stdout
    expect printed.contains("c:\u{fffd}[2J") and not printed.contains("\u{1b}")
  })
}

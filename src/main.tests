// These tests run the real main on a simulated machine. They cover the files that it reads and
// writes, and those in command/ cover the rest, by subject.
import file_details
import server/scenarios {
  check_all_or_nothing, check_concurrent, read_file, run_command, write_file,
}
import ./command/machine { add_record, on_machine, refused, replace_in, saved, with_relays }
import ./command/relays { carrying }

test "three relays are joined in one record" with scenarios {
  with_relays(() => {
    expect run_command("a.cfg b.cfg c.cfg -o all.csv").exit_code == 0
    record = saved("all.csv")
    lines = record.lines()
    expect lines.size == 1 + 8 + 64 + 4
    expect lines[0]
      == "seconds,clock,a:IA [A],a:52A,a:IN3,b:IA [A],b:52A,b:IN3,"
        + "c (unaligned):IA [A],c (unaligned):52A,c (unaligned):IN3"
    expect lines[1] == "-0.078750,2026-03-02T09:59:59.980000,,,,100,1,0,,,"
    expect lines[32] == "-0.001250,2026-03-02T10:00:00.057500,-100,1,0,-100,1,0,100,1,0"
    expect lines[33] == "0.001250,2026-03-02T10:00:00.060000,1000,1,0,1000,1,0,-100,1,0"
  })
}

test "files with the same name are told apart, and may be in capitals" with scenarios {
  with_relays(() => {
    write_file("x/a.CFG", saved("b.cfg"))
    write_file("x/a.DAT", saved("b.dat"))
    expect run_command("a.cfg x/a.CFG -o all.csv").exit_code == 0
    expect saved("all.csv").contains("a.cfg:IN3,x/a.CFG:IA [A]")
  })
}

test "a byte-order mark at the start of either file changes nothing" with scenarios {
  with_relays(() => {
    plain = run_command("a.cfg -o all.csv")
    file = each("a.cfg", "a.dat")
    write_file(file, "\u{feff}" + saved(file))
    expect run_command("a.cfg -o all.csv") == plain
  })
}

test "a wrong or damaged input is refused, and nothing is written" with scenarios {
  with_relays(() => {
    expect run_command("-o o").exit_code == 2
    expect run_command("a.cfg").exit_code == 2
    expect run_command("a.dat -o o") == refused("a.dat isn't a .cfg file")
    expect run_command("z.cfg -o o") == refused("z.cfg: no such file or folder")
    expect run_command("a.cfg ./a.cfg -o o") == refused("./a.cfg is named twice")
    write_file("z.cfg", "Pit,R1\n")
    expect run_command("z.cfg -o o") == refused("z.cfg has no .dat file beside it")
    write_file("z.dat", "")
    expect run_command("z.cfg -o o")
      == refused("z.cfg: line 2: the file ends before the channel counts")
    write_file("b.dat", "1,0,5,1,0\n2,2500,6")
    expect run_command("a.cfg b.cfg -o o")
      == refused("b.dat: line 2: expected 5 fields, but found 3")
    expect read_file("o") is none
  })
}

test "a binary record is refused, and nothing is written" with scenarios {
  on_machine(() => {
    add_record("feeder", 25, carrying(200.0, 80_000))
    replace_in("feeder.cfg", "ASCII", "BINARY")
    before = read_file("feeder.dat")
    expect run_command("feeder.cfg -o all.csv") == refused(
      "feeder.cfg: line 12: the samples aren't comma-separated: export the record as ASCII COMTRADE"
    )
    expect read_file("all.csv") is none and read_file("feeder.dat") == before
  })
}

test "a sample file that has lost its last row is refused, and nothing is written" with scenarios {
  on_machine(() => {
    add_record("feeder", 25, carrying(200.0, 80_000))
    replace_in("feeder.dat", "200,199000,0,0,0,0\n", "")
    before = read_file("feeder.dat")
    expect run_command("feeder.cfg -o all.csv")
      == refused("feeder.dat: line 199: the description promises 200 samples, but there are 199")
    expect read_file("all.csv") is none and read_file("feeder.dat") == before
  })
}

test "a relay's file is never overwritten" with scenarios {
  with_relays(() => {
    out = each("a.cfg", "b.cfg", "b.dat", "c.dat")
    before = read_file(out)
    expect run_command("-o {out} b.cfg")
      == refused("won't write to {out}, which may be a relay's own file")
    expect read_file(out) == before
  })
}

test "a recording's own sample file is refused as the output" with scenarios {
  on_machine(() => {
    add_record("feeder", 25, carrying(200.0, 80_000))
    before = read_file("feeder.dat")
    expect run_command("feeder.cfg -o feeder.dat")
      == refused("won't write to feeder.dat, which may be a relay's own file")
    expect read_file("feeder.dat") == before
  })
}

fn link(name: Path, to: Path) {
  scenarios.main_host().edit_disk(disk => {
    with Fs, Disk, FileInfo, FileControl = edit disk { file_details.make_symlink(to, name) }
  })
}

test "a relay's file isn't overwritten through a link, though it isn't an input" with scenarios {
  with_relays(() => {
    link("latest", "c.dat")
    link("all.csv", "latest")
    (out, before) = (each("latest", "all.csv"), read_file("c.dat"))
    expect run_command("a.cfg -o {out}")
      == refused("won't write to {out}, which may be a relay's own file")
    expect read_file("c.dat") == before
  })
}

test "a link to any other file is written through" with scenarios {
  with_relays(() => {
    link("latest", "all.csv")
    expect run_command("a.cfg -o latest").exit_code == 0
    expect saved("all.csv").starts_with("seconds,clock,")
  })
}

test "whatever fails, the record is the old one or the whole new one" with scenarios {
  with_relays(() => {
    write_file("all.csv", "old")
    check_all_or_nothing("a.cfg -o all.csv")
  })
}

test "two runs that write one file leave one whole record" with scenarios {
  with_relays(() => check_concurrent("a.cfg -o all.csv", "b.cfg -o all.csv"))
}

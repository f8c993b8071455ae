// Recordings with a trip coil, a battery or RMS values.
import server/scenarios { run_command }
import /src/three_phase { Relay, battery, sag, supply, surge, trip_coil }
import ./machine { add_record, on_machine, reported, saved }
import ./relays { backup_incomer, carrying }

test "a late recording isn't aligned on its trip coil's current" with scenarios {
  on_machine(() => {
    add_record("incomer", 20, Relay {
      ..carrying(600.0, 250_000),
      lead: -120_400,
      voltages: [supply(), sag(0.4, 0, 250_000)],
      direct: [trip_coil(5.0, 200_000, 255_000)],
    })

    add_record("feeder", 25, Relay { ..carrying(200.0, 110_000), samples: 220 })
    expect run_command("incomer.cfg feeder.cfg -o all.csv") == reported("""
      Clocks:
        Recording  Relay       Fault by its own clock      Correction (s)
        incomer    St incomer  not clear                        unaligned
        feeder     St feeder   2027-01-04T06:41:25.000100       reference

      Unaligned, and left on their own clocks:
        incomer: its first change looks like a breaker opening, not a fault beginning

      Breaker openings, in ms after the fault began:
        Order  Breaker     Seen open  Earliest   Latest
        1      feeder:52A    110.500   109.000  112.087

      Breaker openings in incomer (unaligned), with no known order against other recordings:
        Order  Breaker      Seen open, by its own clock
        1      incomer:52A  2027-01-04T06:41:20.250400

      """)
  })
}

test "a battery's dip isn't a later sag, and stays in the combined record" with scenarios {
  on_machine(() => {
    dip = battery(110.0, 88.0, 30_000, 85_000)
    add_record("feeder", 25, Relay { ..carrying(200.0, 80_000), direct: [dip] })
    add_record("incomer", 20, backup_incomer())
    expect run_command("feeder.cfg incomer.cfg -o all.csv") == reported("""
      Clocks:
        Recording  Relay       Fault by its own clock      Correction (s)
        feeder     St feeder   2027-01-04T06:41:25.000100       reference
        incomer    St incomer  2027-01-04T06:41:19.999912       +5.000188

      Breaker openings, in ms after the fault began:
        Order  Breaker      Seen open  Earliest   Latest
        1      feeder:52A      80.500    79.000   82.087
        2      incomer:52A    100.313    99.375  101.416

      """)

    rows = saved("all.csv").lines().map(line => line.split(',').map(cell => "{cell}"))
    expect rows[0][5] == "feeder:VDC [V]"
    expect rows.any(row => row[5] == "110") and rows.any(row => row[5] == "88")
  })
}

test "a trip coil's current isn't a larger disturbance after a leak" with scenarios {
  on_machine(() => {
    add_record("feeder", 25, Relay {
      angle: 2.6,
      samples: 200,
      earth: [surge(2.0, 0, 80_000, x_over_r: 0.1)],
      direct: [trip_coil(10.0, 30_000, 85_000)],
    })

    expect run_command("feeder.cfg -o all.csv") == reported("""
      Clocks:
        Recording  Relay      Fault by its own clock      Correction (s)
        feeder     St feeder  2027-01-04T06:41:25.000100       reference

      Breaker openings, in ms after the fault began:
        Order  Breaker     Seen open  Earliest  Latest
        1      feeder:52A     80.500    79.000  82.333

      """)
  })
}

test "a recording that has only RMS values is aligned by them" with scenarios {
  on_machine(() => {
    add_record("feeder", 25, Relay { ..carrying(200.0, 80_000, rate: 800), is_rms: true })
    add_record("incomer", 20, backup_incomer())
    expect run_command("feeder.cfg incomer.cfg -o all.csv") == reported("""
      Clocks:
        Recording  Relay       Fault by its own clock      Correction (s)
        feeder     St feeder   2027-01-04T06:41:25.000225       reference
        incomer    St incomer  2027-01-04T06:41:19.999912       +5.000313

      Breaker openings, in ms after the fault began:
        Order  Breaker      Seen open  Earliest   Latest
        1      feeder:52A      80.625    78.750   82.717
        2      incomer:52A    100.313    99.375  101.416

      """)
  })
}

// Faults that come in stages, and which of them may set a clock.
import server/scenarios { run_command }
import /src/three_phase { Relay, Wave, load, sag, supply, surge }
import ./machine { add_record, on_machine, reported }
import ./relays { carrying, feeder, incomer, leaking_feeder, short_circuit }

test "an earth fault that becomes a phase fault is left unaligned" with scenarios {
  on_machine(() => {
    gap = each(20_000, 60_000)
    add_record("feeder", 15, Relay {
      ..leaking_feeder(-gap),
      lead: 70_400 + gap,
      samples: 220 + gap / 1000,
    })

    add_record("incomer", 10, incomer([short_circuit()]))
    expect run_command("feeder.cfg incomer.cfg -o all.csv") == reported("""
      Clocks:
        Recording  Relay       Fault by its own clock      Correction (s)
        feeder     St feeder   not clear                        unaligned
        incomer    St incomer  2027-01-04T06:41:10.000100       reference

      Unaligned, and left on their own clocks:
        feeder: a much larger disturbance follows the first, and either could be the fault

      Breaker openings, in ms after the fault began:
        Order  Breaker      Seen open  Earliest  Latest
        1      incomer:52A     90.500    89.000  92.158

      Breaker openings in feeder (unaligned), with no known order against other recordings:
        Order  Breaker     Seen open, by its own clock
        1      feeder:52A  2027-01-04T06:41:15.080600

      """)
  })
}

test "the relays that saw only the second stage are aligned with each other" with scenarios {
  on_machine(() => {
    add_record("incomer", 10, Relay {
      ..incomer([short_circuit()]),
      line_hertz: 60.0,
      rate: 960.0,
      samples: 211,
    })

    add_record("feeder", 15, Relay {
      ..leaking_feeder(-12_500),
      line_hertz: 60.0,
      rate: 1200.0,
      samples: 264,
    })

    voltages: List<Wave> = [supply(), sag(0.4, 0, 80_000)]
    add_record("pumps", 3, Relay {
      voltages,
      opens: 110_000,
      line_hertz: 60.0,
      rate: 720.0,
      samples: 158,
    })

    expect run_command("incomer.cfg feeder.cfg pumps.cfg -o all.csv") == reported("""
      Clocks:
        Recording  Relay       Fault by its own clock      Correction (s)
        incomer    St incomer  2027-01-04T06:41:09.999912       reference
        feeder     St feeder   not clear                        unaligned
        pumps      St pumps    2027-01-04T06:41:02.999738       +7.000174

      Unaligned, and left on their own clocks:
        feeder: a much larger disturbance follows the first, and either could be the fault

      Breaker openings, in ms after the fault began:
        Order  Breaker      Seen open  Earliest   Latest
        1      incomer:52A     90.105    88.542   91.846
        2      pumps:52A      110.418   108.334  112.910

      Breaker openings in feeder (unaligned), with no known order against other recordings:
        Order  Breaker     Seen open, by its own clock
        1      feeder:52A  2027-01-04T06:41:15.080433

      """)
  })
}

test "a motor that starts before a fault elsewhere is left unaligned" with scenarios {
  on_machine(() => {
    add_record("feeder", 15, feeder([short_circuit()]))
    add_record("pumps", 3, Relay {
      lead: 170_400,
      samples: 320,
      currents: [load(100.0, 60_000), surge(400.0, -100_000, 60_000)],
      voltages: [supply(), sag(0.4, 0, 80_000)],
      opens: 60_000,
    })

    expect run_command("feeder.cfg pumps.cfg -o all.csv") == reported("""
      Clocks:
        Recording  Relay      Fault by its own clock      Correction (s)
        feeder     St feeder  2027-01-04T06:41:15.000100       reference
        pumps      St pumps   not clear                        unaligned

      Unaligned, and left on their own clocks:
        pumps: a voltage sag follows the first disturbance, and either could be the fault

      Breaker openings, in ms after the fault began:
        Order  Breaker     Seen open  Earliest  Latest
        1      feeder:52A     80.500    79.000  82.093

      Breaker openings in pumps (unaligned), with no known order against other recordings:
        Order  Breaker    Seen open, by its own clock
        1      pumps:52A  2027-01-04T06:41:03.060600

      """)
  })
}

test "a voltage that a breaker cuts isn't a second beginning" with scenarios {
  on_machine(() => {
    voltages: List<Wave> = [Wave { ..supply(), until: 80_000 }]
    add_record("feeder", 15, Relay { ..feeder([short_circuit()]), voltages })
    add_record("incomer", 10, incomer([short_circuit()]))
    expect run_command("feeder.cfg incomer.cfg -o all.csv") == reported("""
      Clocks:
        Recording  Relay       Fault by its own clock      Correction (s)
        feeder     St feeder   2027-01-04T06:41:15.000100       reference
        incomer    St incomer  2027-01-04T06:41:10.000100       +5.000000

      Breaker openings, in ms after the fault began:
        Order  Breaker      Seen open  Earliest  Latest
        1      feeder:52A      80.500    79.000  82.093
        2      incomer:52A     90.500    89.000  92.158

      """)
  })
}

test "a fault that spreads from two phases to three stays aligned" with scenarios {
  on_machine(() => {
    fault = short_circuit().spreading(20_000)
    near = [supply()] + sag(0.4, 0, 80_000).spreading(20_000)
    far = [supply()] + sag(0.3, 0, 80_000).spreading(20_000)
    add_record("feeder", 15, Relay { ..feeder(fault), voltages: near })
    add_record("incomer", 10, Relay { ..incomer(fault), voltages: far })
    expect run_command("feeder.cfg incomer.cfg -o all.csv") == reported("""
      Clocks:
        Recording  Relay       Fault by its own clock      Correction (s)
        feeder     St feeder   2027-01-04T06:41:15.000100       reference
        incomer    St incomer  2027-01-04T06:41:10.000100       +5.000000

      Breaker openings, in ms after the fault began:
        Order  Breaker      Seen open  Earliest  Latest
        1      feeder:52A      80.500    79.000  82.093
        2      incomer:52A     90.500    89.000  92.158

      """)
  })
}

test "a fault that starts at once stays aligned at four samples a cycle" with scenarios {
  on_machine(() => {
    slow = Relay { ..feeder([short_circuit()]), phases: 1, rate: 200.0, samples: 44 }
    add_record("feeder", 15, Relay { ..slow, angle: short_circuit().lag })
    add_record("incomer", 10, incomer([short_circuit()]))
    expect run_command("feeder.cfg incomer.cfg -o all.csv") == reported("""
      Clocks:
        Recording  Relay       Fault by its own clock      Correction (s)
        feeder     St feeder   2027-01-04T06:41:15.002100       reference
        incomer    St incomer  2027-01-04T06:41:10.000100       +5.002000

      Breaker openings, in ms after the fault began:
        Order  Breaker      Seen open  Earliest  Latest
        1-2    feeder:52A      82.500    75.000  90.168
        1-2    incomer:52A     90.500    89.000  92.158
        No known order: feeder:52A and incomer:52A

      """)
  })
}

// Phase A sags at the fault, and phase B follows 60 ms later.
fn spreading_sag(first: F64, second: F64) -> List<Wave> {
  [
    supply(),
    Wave { ..sag(first, 0, 180_000), phases: [0] },
    Wave { ..sag(second, 60_000, 180_000), phases: [1] },
  ]
}

test "a sag that spreads isn't aligned on its second stage" with scenarios {
  on_machine(() => {
    bus = each(
      Relay {
        frequency_error: -0.2,
        angle: 0.125,
        samples: 300,
        voltages: spreading_sag(0.2, 0.5),
      },
      Relay { rate: 200.0, angle: 0.2, samples: 60, voltages: spreading_sag(0.3, 0.3) },
    )
    add_record("feeder", 20, Relay { ..carrying(200.0, 120_000), angle: 1.0, samples: 270 })
    add_record("bus", 20, Relay { ..bus, lead: 100_000, opens: 150_000 })
    expect not run_command("feeder.cfg bus.cfg -o all.csv --first").stdout.contains("open: bus")
    by_hand = "--fault feeder=2027-01-04T06:41:20,1 --fault bus=2027-01-04T06:41:20,5"
    expect run_command("feeder.cfg bus.cfg -o all.csv {by_hand}").stdout
      .contains("  bus: by the fault's time, within 5.000 ms\n")
  })
}

test "a fault that spreads at 49.8 Hz is aligned on its first stage" with scenarios {
  on_machine(() => {
    relay = Relay { frequency_error: -0.2, angle: 0.0, lead: 100_000, samples: 300 }
    steady = Wave { peak: 200.0, lag: 0.5, until: 120_000 }
    currents: List<Wave> = [
      steady,
      Wave { ..steady, peak: 800.0, from: 0, phases: [0] },
      Wave { ..steady, peak: 1800.0, from: 60_000, phases: [1] },
    ]
    voltages: List<Wave> = [
      Wave { peak: 9000.0 },
      Wave { peak: -1800.0, from: 0, phases: [0] },
      Wave { peak: -4500.0, from: 60_000, phases: [1] },
    ]
    add_record("feeder", 20, Relay { ..relay, currents, opens: 120_000 })
    add_record("bus", 23, Relay { ..relay, voltages, opens: 150_000 })
    expect run_command("feeder.cfg bus.cfg -o all.csv --first") == reported("""
      First to open: feeder:52A, 120.500 ms after the fault began

      Clocks:
        Recording  Relay      Fault by its own clock      Correction (s)
        feeder     St feeder  2027-01-04T06:41:19.999500       reference
        bus        St bus     2027-01-04T06:41:23.000500       -3.001000

      Breaker openings, in ms after the fault began:
        Order  Breaker     Seen open  Earliest   Latest
        1      feeder:52A    120.500   119.000  122.390
        2      bus:52A       149.500   147.000  153.341

      """)
  })
}

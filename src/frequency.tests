import ./disturbance
import ./draws { is_aligned_on }
import ./three_phase { Relay, Wave, supply, surge }

// This is one of README.md's limits.
test "a strong harmonic can put a slow relay's frequency off, if it has just one current" {
  steady = Wave { peak: 512.407, lag: 0.5, third_harmonic: 0.1 }
  currents: List<Wave> = [steady, surge(1960.713, 0, 68_334, 9.9346)]
  relay = Relay { lead: 62_821, samples: 51, rate: 228.2694, angle: 5.43164, phases: 1, currents }
  alone = relay.recording()
  wave = Waveform(alone.analogs[0], alone.times, 20_000.0)
  expect own_cycle([wave], 20_000.0) is some(cycle) and (1e6 / cycle).round() == 51.0
  expect disturbance.find(alone) == :unclear(:blurred)
  expect is_aligned_on(disturbance.find(Relay { ..relay, voltages: [supply()] }.recording()), 0)
}

import ./disturbance
import ./synthetic { Plan, Step }

fn source(plan: Plan) -> Source {
  recording = plan.recording()
  Source { name: "relay", finding: disturbance.find(recording), recording }
}

test "the first recording with a clear disturbance sets the clock" {
  quiet = Plan { start: 7_000_000 }
  first = Plan { start: 5_000_000, voltage: [Step { at: 80_200, size: 0.3 }] }
  second = Plan { start: 9_000_000, voltage: [Step { at: 60_200, size: 0.3 }] }
  timeline = align([source(quiet), source(first), source(second)])
  expect timeline.fault == 5_080_250
  expect timeline.tracks.map(track => track.shift) == [0, 0, -3_980_000]
  expect timeline.tracks.map(track => track.label()) == ["relay (unaligned)", "relay", "relay"]
}

test "without a disturbance, nothing moves" {
  timeline = align([
    source(Plan { start: 1000, rates: [(1000.0, 3000)] }),
    source(Plan { start: 500, rates: [(2000.0, 1500)] }),
  ])
  expect timeline.fault is none
  expect timeline.sample_times() == [500, 1000, 1500, 2000, 3000]
}

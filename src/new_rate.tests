import ./clock { Instant }
import ./disturbance
import ./synthetic { Plan, Step }

// Whether the rate rises from a slow one at the middle of five samples with these gaps, at 50 Hz.
fn speeds_up(gaps: [Int; 4]) -> Bool {
  times: List<Instant> = List.filled_by(5, i => gaps[..i].sum())
  is_last_slow_sample(Recording { ..Plan {}.recording(), times, analogs: [] }, 2)
}

test speeds_up {
  [5000, 5000, 625, 625]     => true
  [5000, 5000, 4990, 4990]   => true
  [5000, 5000, 2500, 625]    => true
  [1681, 1680, 625, 625]     => true
  [5020, 4970, 640, 610]     => true

  // These are 12 samples a cycle, a falling rate, rounding, coarse and wandering timestamps, and a
  // pause.
  [1667, 1667, 625, 625]     => false
  [2500, 2500, 5000, 5000]   => false
  [2084, 2084, 2083, 2083]   => false
  [3000, 3000, 2000, 3000]   => false
  [2000, 3000, 2000, 2000]   => false
  [2540, 2520, 2480, 2460]   => false
  [1000, 41_000, 1000, 1000] => false
}

test "a margin that ends by the last slow sample, or starts after it, stays aligned" {
  // The last slow sample is at 80 ms.
  (at, expected) = each((79_000, "found"), (80_200, "blurred"), (90_000, "found"))
  rates: List<(F64, Int)> = [(400.0, 80_000), (1600.0, 240_000)]
  found = disturbance.find(Plan { rates, voltage: [Step { at, size: 0.2 }] }.recording())
  expect expected == match found {
    :found(onset) => if onset.latest <= 80_000 or onset.earliest > 80_000 {
      "found"
    } else {
      "wrong"
    }
    :unclear(doubt) => doubt.name
  }
}

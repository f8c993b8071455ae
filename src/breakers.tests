import random
import ./disturbance
import ./recording { Recording, Status }
import ./synthetic { Plan, Step }
import ./timeline { Source }

// Each channel is on from the start, and flips at the given times after it.
fn relay(name: Str, plan: Plan, channels: [(Str, List<Int>)]) -> Source {
  statuses = channels.map(((channel, flips)) => Status {
    name: channel,
    states: plan.times().map(at => flips.count(flip => plan.start + flip <= at) % 2 == 0),
  })

  recording = Recording { ..plan.recording(), statuses }
  Source { name, finding: disturbance.find(recording), recording }
}

test "every breaker is accounted for" {
  channels: List<(Str, List<Int>)> = [
    ("52A1", [9000, 20_000, 30_000]),
    ("52A2", []),
    ("52B", []),
    ("CB OPEN", [5000, 12_000]),
    ("TRIP", [1000]),
    ("SPARE", []),
  ]
  found = survey(timeline.align([relay("a", Plan {}, channels)]), Choices {})
  expect found.events.map(event => (event.breaker, event.opening.first_open))
    == [("a:52A1", 9000), ("a:CB OPEN", 12_000), ("a:52A1 (opening 2)", 30_000)]
  expect found.stayed_closed == ["a:52A2"]
  expect found.open_at_start == ["a:52B", "a:CB OPEN"]
  expect found.other_changes == ["a:TRIP"]
}

test "whatever the clocks and rates, the true order is among those allowed" (seed: u64) {
  var rng = random.new(seed), sources = List<Source>(), delays = List<Int>()
  angle = 6.3 * rng.float()
  for i in 0..4 {
    at = rng.between(45_000, 90_000)
    delay = 50_000 + 4 * rng.below(4000) + i
    plan = Plan {
      start: rng.below(1 << 50),
      rates: [([1000.0, 1600.0, 4800.0][rng.below(3)], at + 20_000), (1000.0, 170_000)],
      angle: angle - 314.159265 * F64(at) / 1e6,
      seed: rng.next(),
      voltage: [Step { at, size: 0.5 }],
      current: [Step { at, size: 3.0 + 10.0 * rng.float() }],
    }

    sources.push(relay("r{i}", plan, [("52A", [at + delay])]))
    delays.push(delay)
  }

  openings = survey(timeline.align(sources), Choices {}).events.map(event => event.opening)
  expect openings.size == 4
  for a in openings {
    delay = delays[a.recording]
    (first, last) = a.places(openings)
    expect first <= 1 + delays.count(other => other < delay) <= last
    for b in openings {
      if a.is_known_before(b) { expect delay < delays[b.recording] }
      if delays[b.recording] - delay > 10_000 { expect a.is_known_before(b) }
    }
  }
}

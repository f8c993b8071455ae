// Finds when breakers opened, and decides which openings are known to have come before which.
import ./clock { Leeway, Tie }
import ./finding { Onset }

// The breaker was closed at the sample at `last_closed`, and open at the next, at `first_open`.
// These and the onset are on the clock of the recording with that number, which has no onset if
// it's unaligned.
pub data Opening {
  recording: Int,
  last_closed: Int,
  first_open: Int,
  onset: Onset?,
  tie: Tie? = none,
} where last_closed < first_open

// The number of the recording that this one's clock is tied to, or else its own.
pub fn Opening.clock_owner(self) -> Int { @tie?.other else @recording }

// How far its clock may be from the owner's.
pub fn Opening.leeway(self) -> Leeway { @tie?.within else 0 }

// Returns the samples at which a breaker is first seen open.
pub fn opening_samples(states: [Bool], closed_state: Bool) -> List<Int> {
  claim every i: Int {
    result.has(i)
      == (1 <= i < states.size and states[i - 1] == closed_state and states[i] != closed_state)
  }

  claim every k in 1..result.size { result[k - 1] < result[k] }

  var found = List<Int>()
  for i in 1..states.size {
    if states[i - 1] == closed_state and states[i] != closed_state { found.push(i) }
  }

  found
}

// The opening came more than the first time after the fault began, and at most the second.
pub fn Opening.after_fault(self) -> (Int, Int)? {
  claim (result is none) == (@onset is none)
  claim every truth: Truth {
    if fits(truth, self) and result is some((earliest, latest)) {
      earliest < truth.opened - truth.fault <= latest
    }
  }

  onset = try @onset
  (@last_closed - onset.latest, @first_open - onset.earliest)
}

// What `is_known_before` decides, for claims about many openings at once.
pub spec fn precedes(a: Opening, b: Opening) -> Bool {
  if a.recording == b.recording { return a.first_open <= b.last_closed }
  if a.clock_owner() == b.clock_owner() {
    return a.first_open + a.leeway() + b.leeway() <= b.last_closed
  }

  a.onset is some(onset_a)
    and b.onset is some(onset_b)
    and a.first_open - onset_a.earliest <= b.last_closed - onset_b.latest
}

// One relay's samples are in order whatever its clock says. Between relays that share a clock, how
// far the clocks may differ adds to the gaps between their samples. Between any others, the doubt
// about where the fault began in each does.
pub fn Opening.is_known_before(self, other: Opening) -> Bool {
  claim result == precedes(self, other)

  // An unaligned recording's openings have no order against another recording's, unless they're
  // tied.
  claim if @recording != other.recording
      and @clock_owner() != other.clock_owner()
      and (@onset is none or other.onset is none) {
    not result
  }

  if @recording == other.recording { return @first_open <= other.last_closed }
  if @clock_owner() == other.clock_owner() {
    return @first_open + @leeway() + other.leeway() <= other.last_closed
  }

  (_, latest) = @after_fault() else return false
  (earliest, _) = other.after_fault() else return false
  latest <= earliest
}

// What really happened, on one relay's clock.
pub data Truth { opened: Int, fault: Int }

spec fn fits(truth: Truth, seen: Opening) -> Bool {
  seen.last_closed < truth.opened <= seen.first_open
    and if seen.onset is some(onset) { onset.earliest <= truth.fault <= onset.latest } else { true }
}

// Each relay's clock gave the fault one time, so two such times differ by as much as the clocks do.
spec fn clocks_fit(real_a: Truth, real_b: Truth, a: Opening, b: Opening) -> Bool {
  if a.recording == b.recording { return real_a.fault == real_b.fault }
  apart = a.leeway() + b.leeway()
  a.clock_owner() != b.clock_owner() or -apart <= real_a.fault - real_b.fault <= apart
}

// Both relays saw the same fault, so times since it can be compared whatever their clocks say.
pub spec fn is_really_before(a: Truth, b: Truth) -> Bool { a.opened - a.fault < b.opened - b.fault }

// Whatever happened between the samples, an order that's called known is the true one.
pub proof fn known_order_is_true(a: Opening, b: Opening, real_a: Truth, real_b: Truth) {
  require fits(real_a, a), fits(real_b, b)
  require clocks_fit(real_a, real_b, a, b)

  claim if precedes(a, b) { is_really_before(real_a, real_b) }
}

// An order is withheld between aligned recordings only if the samples allow the opposite, or a tie.
pub proof fn unknown_order_could_be_false(a: Opening, b: Opening, onset_a: Onset, onset_b: Onset) {
  require a.onset == onset_a, b.onset == onset_b
  require a.recording != b.recording or onset_a == onset_b

  // Tied recordings have their owner's margin, each widened by its own leeway.
  require a.recording == b.recording
    or a.clock_owner() != b.clock_owner()
    or (onset_a.earliest + a.leeway() == onset_b.earliest + b.leeway()
      and onset_b.earliest + b.leeway() <= onset_b.latest - b.leeway())

  claim precedes(a, b) or {
    real_a = Truth { opened: a.first_open, fault: onset_a.earliest }
    fault_b = if a.recording == b.recording {
      real_a.fault
    } else if a.clock_owner() == b.clock_owner() {
      real_a.fault + a.leeway() + b.leeway()
    } else {
      onset_b.latest
    }

    real_b = Truth { opened: b.last_closed + 1, fault: fault_b }
    fits(real_a, a)
      and fits(real_b, b)
      and clocks_fit(real_a, real_b, a, b)
      and not is_really_before(real_a, real_b)
  }
}

pub spec fn first_place(opening: Opening, all: [Opening]) -> Int {
  1 + all.count(other => precedes(other, opening))
}

pub spec fn last_place(opening: Opening, all: [Opening]) -> Int {
  all.size - all.count(other => precedes(opening, other))
}

// Returns the first and the last place, counted from 1, that an opening could have among `all`, of
// which it's one.
pub fn Opening.places(self, all: [Opening]) -> (Int, Int) {
  claim result.0 == first_place(self, all) and result.1 == last_place(self, all)

  (
    1 + all.count(other => other.is_known_before(self)),
    all.size - all.count(other => @is_known_before(other)),
  )
}

// Whether this is one way that all of these openings could really have happened.
pub spec fn all_fit(truths: [Truth], all: [Opening]) -> Bool {
  truths.size == all.size and every i, a in all {
    fits(truths[i], a) and every j, b in all { clocks_fit(truths[i], truths[j], a, b) }
  }
}

// Whatever happened between the samples, and however a tie is broken, an opening's true place is
// among those that it's given.
pub proof fn true_place_is_given(all: [Opening], truths: [Truth], i: Int) {
  require all_fit(truths, all), 0 <= i < all.size

  claim first_place(all[i], all) <= 1 + truths.count(other => is_really_before(other, truths[i]))
  claim truths.count(other => not is_really_before(truths[i], other)) <= last_place(all[i], all)
}

// No opening is listed below one that it's known to have come before.
pub spec fn is_in_order(all: [Opening]) -> Bool {
  every j in 0..all.size {
    every i in 0..j { not precedes(all[j], all[i]) }
  }
}

pub spec fn are_unordered(a: Opening, b: Opening) -> Bool {
  not precedes(a, b) and not precedes(b, a)
}

// Returns the positions of the openings that have no known order. That doesn't carry over from one
// pair to the next, so each pair is listed.
pub fn unknown_pairs(all: [Opening]) -> List<(Int, Int)> {
  proved require is_in_order(all)
  claim every j in 0..all.size {
    every i in 0..j {
      if are_unordered(all[i], all[j]) { result.has((i, j)) }
    }
  }

  claim every pair in result {
    0 <= pair.0 < pair.1 < all.size and are_unordered(all[pair.0], all[pair.1])
  }

  var pairs = List<(Int, Int)>()
  for i, a in all {
    invariant every k in 0..i {
      every j in k + 1..all.size {
        if are_unordered(all[k], all[j]) { pairs.has((k, j)) }
      }
    }

    for j in i + 1..all.size {
      if not a.is_known_before(all[j]) { pairs.push((i, j)) }
    }
  }

  pairs
}

// Unless two openings are said to have no known order, the one that's listed above the other really
// came first.
pub proof fn listed_order_is_true(all: [Opening], truths: [Truth], i: Int, j: Int) {
  require all_fit(truths, all), is_in_order(all), 0 <= i < j < all.size

  claim are_unordered(all[i], all[j]) or is_really_before(truths[i], truths[j])
}

// Sorts a relay's voltages into sets, such as two buses' or a transformer's two sides'. Files
// seldom say which is which, but a set's phases balance each other before a change, or after it.
import ./change { Change, change_in, negligible }
import ./phasor { Phasor }
import ./waveform { Waveform }

// Positions among the waves: of each bus's voltages or each side's of a transformer, and of any
// that are in no set and aren't neutrals. `loose_match` if one of those balances another voltage.
pub data Grouping { sets: List<List<Int>>, loose: List<Int> = [], loose_match: Bool = false }

// Groups the voltages by the change at `at`. If there are only three, or none balance, they're all
// taken as one set.
pub fn group(waves: [Waveform], at: Int) -> Grouping {
  var all = List<Int>(), live = List<Int>(), changes = List<Change>()
  for i, wave in waves {
    if wave.unit is not :volts { continue }
    all.push(i)
    changes.push(change_in(wave, at, :second) else continue)
    live.push(i)
  }

  (now, before) = (changes.map(each => each.now), changes.map(each => each.before))
  sets = balanced_sets(before, now)
  if live.size <= 3 or sets.is_empty() { return Grouping { sets: [all] } }
  var grouping = Grouping { sets: sets.map(set => set.map(i => live[i])) }
  for i, change in changes {
    if sets.any(set => set.has(i)) { continue }
    matches = change.before.is_phase(before) or change.now.is_phase(now)
    if matches or not change.is_neutral(changes) { grouping.loose.push(live[i]) }
    if matches { grouping.loose_match = true }
  }

  grouping
}

// Returns the positions of each set's three phases, or failing that its two. Some voltages may be
// in no set.
fn balanced_sets(before: [Phasor], now: [Phasor]) -> List<List<Int>> {
  require before.size == now.size

  // A fault can balance phases of different sets by chance, so the healthier moment goes first.
  (first, second) = if health(before, now) > health(now, before) {
    (before, now)
  } else {
    (now, before)
  }

  var sets = List<List<Int>>()
  for size in [3, 2] {
    add_sets(edit sets, size, first, second)
    add_sets(edit sets, size, second, first)
  }

  sets
}

// Counts the voltages that are a balanced supply's, or are next to nothing, as a neutral's is.
fn health(waves: [Phasor], otherwise: [Phasor]) -> Int {
  var count = 0
  for i, wave in waves {
    if wave.is_phase(waves) or wave.peak() < negligible * otherwise[i].peak() { count += 1 }
  }

  count
}

// Adds sets of this size that are balanced in `waves`, from the voltages that are still free.
fn add_sets(edit sets: List<List<Int>>, size: Int, waves: [Phasor], otherwise: [Phasor]) {
  var free = List.filled_by(waves.size, i => i).filter(i => not sets.any(set => set.has(i)))
  var pairs = List<(F64, Int, Int)>()
  for a in free {
    for b in free {
      if misfit(a, b, waves, otherwise) is some(amount) { pairs.push((amount, a, b)) }
    }
  }

  for (_, a, b) in pairs.sorted_by(pair => pair.0) {
    if not (free.has(a) and free.has(b)) { continue }
    var set: List<Int> = [a, b]
    if size == 3 {
      thirds = free.filter_map(c => {
        (try misfit(b, c, waves, otherwise) + try misfit(c, a, waves, otherwise), c)
      })

      (_, third) = thirds.min_by(each => each.0) else continue
      set.push(third)
    }

    free.retain(i => not set.has(i))
    sets.push(set)
  }
}

// How badly voltage `next` fits as the phase after `first`, or none if they don't balance. Two
// buses that are joined have the same waves, so it's the other moment that has to part them.
fn misfit(first: Int, next: Int, waves: [Phasor], otherwise: [Phasor]) -> F64? {
  if not waves[first].balances(waves[next]) { return none }
  (a, b) = (otherwise[first], otherwise[next])

  // Two phases that sag together still balance, and so may a third voltage, but only by chance.
  has_sagged = waves[first].peak() < 0.8 * a.peak()
  if has_sagged and a.balances(b) { return none }
  a.imbalance(b) * max(a.peak(), b.peak()) / waves[first].peak()
}

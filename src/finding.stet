// What the search of a recording comes to: when its fault began, or why that isn't clear. This is
// all that the timeline and the order need to know of the search.
import ./clock { Leeway }

pub type Finding = found(Onset) | unclear(Doubt)

pub table Doubt | reason: Str {
  no_frequency  | "its description gives no line frequency"
  no_change     | "no clear, lasting change follows two steady cycles of volts or amperes"
  blurred       | "its samples don't show when the disturbance began"
  cut_short     | "it ends within a cycle of the disturbance"
  not_a_fault   | "its first change looks like a breaker opening, not a fault beginning"
  two_faults    | "a much larger disturbance follows the first, and either could be the fault"
  later_sag     | "a voltage sag follows the first disturbance, and either could be the fault"
}

// A disturbance began no sooner than `earliest` and no later than `latest`.
pub data Onset { earliest: Int, likeliest: Int, latest: Int } where earliest <= likeliest <= latest

pub fn Onset.width(self) -> Int { @latest - @earliest }

pub fn Onset.holds(self, at: Int) -> Bool { @earliest <= at <= @latest }

pub fn Onset.widened(self, by: Leeway) -> Onset {
  Onset { earliest: @earliest - by, likeliest: @likeliest, latest: @latest + by }
}

pub fn Onset.overlaps(self, other: Onset) -> Bool {
  @earliest <= other.latest and other.earliest <= @latest
}

// Whether this may have begun half a cycle or more after `first`. At a slow rate the margin alone
// is that wide, so the channel must also have stayed quiet for a quarter of a cycle.
pub fn Onset.follows(self, first: Onset, cycle: F64) -> Bool {
  F64(@likeliest - first.earliest) >= 0.5 * cycle and F64(@likeliest - first.latest) > 0.25 * cycle
}

// Returns the onset that's clear first, or the narrowest of those that are clear together.
pub fn soonest(onsets: [Onset?]) -> Onset? {
  onsets.filter_map(each => each).min_by(each => (each.latest, each.width()))
}

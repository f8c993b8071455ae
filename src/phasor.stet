// The size and angle of a sine wave at the line frequency.
import math { tau }

// At an angle x into the cycle, the wave reads `sine * x.sin() + cosine * x.cos()`.
pub data Phasor { sine: F64, cosine: F64 }

pub fn Phasor.peak(self) -> F64 { @sine.hypot(@cosine) }

// The peak of the difference between two waves.
pub fn Phasor.distance(self, other: Phasor) -> F64 {
  (@sine - other.sine).hypot(@cosine - other.cosine)
}

// The angle by which this is ahead of another wave, within half a cycle either way.
pub fn Phasor.lead_over(self, other: Phasor) -> F64 {
  (@cosine * other.sine - @sine * other.cosine).atan2(@sine * other.sine + @cosine * other.cosine)
}

// How far `next` is from being the next phase of a healthy supply, which is as large and a third of
// a cycle later. That's given as a share of the larger wave.
pub fn Phasor.imbalance(self, next: Phasor) -> F64 {
  (sin, cos) = ((tau / 3.0).sin(), (tau / 3.0).cos())
  advanced = Phasor {
    sine: next.sine * cos - next.cosine * sin,
    cosine: next.sine * sin + next.cosine * cos,
  }

  larger = max(@peak(), next.peak())

  // Two dead channels aren't healthy.
  if larger > 0.0 { @distance(advanced) / larger } else { 1.0 }
}

// This allows for harmonics, which a slow relay can't tell from the wave itself.
pub fn Phasor.balances(self, next: Phasor) -> Bool { @imbalance(next) < 0.2 }

// Whether this and another of `all` a relay's voltages are two phases of a balanced supply.
pub fn Phasor.is_phase(self, all: [Phasor]) -> Bool {
  all.any(other => @balances(other) or other.balances(self))
}

// Whether this is next to nothing, beside three balanced phases.
pub fn Phasor.is_neutral(self, all: [Phasor]) -> Bool {
  not @is_phase(all) and all.count(each => each.is_phase(all) and @peak() < 0.15 * each.peak()) >= 3
}

// The sums that give the sine wave nearest to some readings, by least squares.
pub type Fit {
  sin_sin: F64 = 0.0,
  sin_cos: F64 = 0.0,
  cos_cos: F64 = 0.0,
  value_sin: F64 = 0.0,
  value_cos: F64 = 0.0,
}

pub fn Fit.new() -> Fit { Fit {} }

pub fn Fit.add(edit self, angle: F64, value: F64) {
  (sin, cos) = (angle.sin(), angle.cos())
  @sin_sin += sin * sin
  @sin_cos += sin * cos
  @cos_cos += cos * cos
  @value_sin += value * sin
  @value_cos += value * cos
}

// There's none until the readings are spread as well as two that are 45 to 135 degrees apart.
pub fn Fit.phasor(self) -> Phasor? {
  spread = @sin_sin * @cos_cos - @sin_cos * @sin_cos
  if spread <= (@sin_sin + @cos_cos).powi(2) / 8.0 { return none }
  Phasor {
    sine: (@value_sin * @cos_cos - @value_cos * @sin_cos) / spread,
    cosine: (@value_cos * @sin_sin - @value_sin * @sin_cos) / spread,
  }
}

// The size and angle of a sine wave at the line frequency.

// At an angle x into the cycle, the wave reads `sine * x.sin() + cosine * x.cos()`.
pub data Phasor { sine: F64, cosine: F64 }

pub fn Phasor.peak(self) -> F64 { @sine.hypot(@cosine) }

// The sums that give the sine wave nearest to some readings, by least squares.
pub type Fit {
  sin_sin: F64 = 0.0,
  sin_cos: F64 = 0.0,
  cos_cos: F64 = 0.0,
  value_sin: F64 = 0.0,
  value_cos: F64 = 0.0,
}

pub fn Fit.new() -> Fit { Fit {} }

pub fn Fit.add(edit self, angle: F64, value: F64) {
  (sin, cos) = (angle.sin(), angle.cos())
  @sin_sin += sin * sin
  @sin_cos += sin * cos
  @cos_cos += cos * cos
  @value_sin += value * sin
  @value_cos += value * cos
}

// There's none until the readings are spread as well as two that are 45 to 135 degrees apart.
pub fn Fit.phasor(self) -> Phasor? {
  spread = @sin_sin * @cos_cos - @sin_cos * @sin_cos
  if spread <= (@sin_sin + @cos_cos).powi(2) / 8.0 { return none }
  Phasor {
    sine: (@value_sin * @cos_cos - @value_cos * @sin_cos) / spread,
    cosine: (@value_cos * @sin_sin - @value_sin * @sin_cos) / spread,
  }
}

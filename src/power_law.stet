// A power law: Q = coefficient * (stage - zero_flow)^exponent.
import ./units { Stage }

pub type Finite = F64 where it.is_finite(), "has to be a finite number"
pub type Positive = F64 where it.is_finite() and it > 0.0, "has to be above zero"

pub data PowerLaw { coefficient: Positive, zero_flow: Finite, exponent: Positive }

// The discharge before it's rounded.
pub fn PowerLaw.flow(self, stage: Stage) -> F64 {
  depth = F64(stage) - @zero_flow
  if depth > 0.0 { @coefficient * depth.pow(@exponent) } else { 0.0 }
}

pub fn PowerLaw.formula(self) -> Text {
  sign = if @zero_flow < 0.0 { "+" } else { "-" }
  "Q = {@coefficient} (h {sign} {@zero_flow.abs()})^{@exponent}"
}

// A segment above a break, without the coefficient, which the segment below it settles.
pub data Shape { above: Stage, zero_flow: Finite, exponent: Positive } where zero_flow < F64(above)

// Rounds to six significant digits. Zero and infinity have no digits, and stay as they are.
pub fn six_digits(value: F64) -> F64 {
  magnitude = value.log10().floor().to_int(-300, 300) else return value
  digits = (value / F64.powi(10.0, magnitude - 5)).round().to_int() else panic("it has six digits")
  F64.from_decimal(digits, magnitude - 5)
}

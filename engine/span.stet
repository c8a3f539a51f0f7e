// A length of time that short ones can be added to without being lost.

// A span is `nearest + remainder`, where the remainder is the part that's too small for the float
// to hold.
pub type Span { pub readonly nearest: F64, pub readonly remainder: F64 }

pub fn Span.zero() -> Span { Span.of(0.0) }

pub fn Span.of(duration: F64) -> Span { Span { nearest: duration, remainder: 0.0 } }

pub fn Span.plus(self, duration: F64) -> Span {
  step = duration + @remainder
  nearest = @nearest + step
  if not nearest.is_finite() { return Span.of(nearest) }

  // This is Knuth's two-sum, which finds exactly what that addition lost.
  added = nearest - @nearest
  Span { nearest, remainder: (@nearest - (nearest - added)) + (step - added) }
}

pub fn Span.minus(self, other: Span) -> F64 {
  (@nearest - other.nearest) + (@remainder - other.remainder)
}

// A range of numbers, with both of its ends.
pub data Span { low: F64, high: F64 }

pub fn span(low: F64, high: F64) -> Span { Span { low, high } }

pub fn Span.has(self, value: F64) -> Bool { @low <= value <= @high }

// The number that's this share of the way from low to high.
pub fn Span.at(self, share: F64) -> F64 { @low + (@high - @low) * share }

// How far along a value is, from 0 at or below low to 1 at or above high.
pub fn Span.share(self, value: F64) -> F64 { ((value - @low) / (@high - @low)).clamp(0.0, 1.0) }

// Like share, but it starts and ends gently.
pub fn Span.ease(self, value: F64) -> F64 {
  share = @share(value)
  share * share * (3.0 - 2.0 * share)
}

expect [1.9, 2.0, 6.0, 6.1].map(value => span(2.0, 6.0).has(value)) == [false, true, true, false]
expect span(2.0, 6.0).at(0.25) == 3.0
expect span(2.0, 6.0).share(3.0) == 0.25
expect span(2.0, 6.0).ease(4.0) == 0.5
expect span(2.0, 6.0).ease(9.0) == 1.0

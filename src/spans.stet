// Ranges of days or of quantities.

// Both ends are included.
pub data Span { first: Int, last: Int } where first <= last

pub fn Span.has(self, point: Int) -> Bool { @first <= point <= @last }

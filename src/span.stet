// A range of bytes in a text, and the ways in which two of them can lie.

pub data Span { start: Size, end: Size } where start <= end

// The two may be the same.
pub spec fn Span.is_within(self, outer: Span) -> Bool {
  outer.start <= @start and @end <= outer.end
}

// It both begins and ends before `later` does, so neither lies within the other.
pub spec fn Span.is_before(self, later: Span) -> Bool { @start < later.start and @end < later.end }

pub spec fn are_in_order(spans: [Span]) -> Bool {
  every j in 0..spans.size {
    every i in 0..j { spans[i].is_before(spans[j]) }
  }
}

// The range from `start` to `end` lies within one of the spans.
pub spec fn has_around(spans: [Span], start: Int, end: Int) -> Bool {
  any outer in spans { outer.start <= start and end <= outer.end }
}

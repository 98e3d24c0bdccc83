// A run of whole words, counted by their indexes in a sentence. Selections, labelled phrases and
// proposals are all spans, so none of them can begin or end in the middle of a word.

// `to` is the index just after the last word.
pub data Span { from: Size, to: Size } where from < to

pub fn Span.length(self) -> Size { @to - @from }

pub fn Span.has(self, word: Int) -> Bool { @from <= word < @to }

pub fn Span.contains(self, other: Span) -> Bool { @from <= other.from and other.to <= @to }

// Whether the other span is inside this one, and shorter.
pub fn Span.surrounds(self, other: Span) -> Bool {
  claim result == (@from <= other.from and other.to <= @to and other.to - other.from < @to - @from)

  @contains(other) and self != other
}

pub fn Span.overlaps(self, other: Span) -> Bool {
  claim result == (max(@from, other.from) < min(@to, other.to))

  @from < other.to and other.from < @to
}

// Whether the two partly overlap: one begins inside the other, and ends beyond it.
pub fn Span.crosses(self, other: Span) -> Bool {
  claim result == (@from < other.from < @to < other.to or other.from < @from < other.to < @to)

  @overlaps(other) and not @contains(other) and not other.contains(self)
}

// Whether this begins or ends between two of the other's words.
pub fn Span.has_edge_in(self, other: Span) -> Bool {
  other.from < @from < other.to or other.from < @to < other.to
}

// This sorts spans from left to right, and puts a phrase before those inside it.
pub fn Span.order(self) -> (Int, Int) { (@from, -@to) }

// A line with some of its words replaced, and where that leaves each of its phrases.
//
// What's typed can run into the word beside it, or change how that's split. So phrases are followed
// by their bytes, and not by counting words.
import ./line { Line, has_words }
import ./span { Span }

pub type Rewording {
  pub readonly before: Line,
  pub readonly selected: Span,
  pub readonly typed: Text,
  pub readonly after: Line,
  // The words of `after` that have any of what was typed.
  pub readonly corrected: Span,
}

// This is none if what was typed has no words.
pub fn Rewording.of(before: Line, selected: Span, typed: Str) -> Rewording? {
  require selected.to <= before.words.size

  if not has_words(typed) { return none }
  (start, end) = (before.start_of(selected), before.end_of(selected))
  after = Line("{before.text[..start]}{typed}{before.text[end..]}")
  first = try after.words.find_where(word => start < word.end)
  last = try after.words.find_last_where(word => word.start < start + typed.size)
  if last < first { return none }
  Rewording { before, selected, typed, after, corrected: Span { from: first, to: last + 1 } }
}

// Where a phrase is now. It's none if it began or ended between two of the selected words, or would
// now begin or end inside a word.
pub fn Rewording.carry(self, span: Span) -> Span? {
  if span.has_edge_in(@selected) { return none }
  (start, end) = (@new_start(span), @new_end(span))
  first = try @after.words.find_where(word => word.start == start)
  last = try @after.words.find_where(word => word.end == end)
  Span { from: first, to: last + 1 }
}

// What's typed may begin or end with something invisible, which is no part of a word.
fn Rewording.new_start(self, span: Span) -> Int {
  start = @before.start_of(span)
  if span.from == @selected.from { return max(start, @after.start_of(@corrected)) }
  if span.from < @selected.from { start } else { start + @growth() }
}

fn Rewording.new_end(self, span: Span) -> Int {
  end = @before.end_of(span)
  if span.to == @selected.to { return min(end + @growth(), @after.end_of(@corrected)) }
  if span.to < @selected.to { end } else { end + @growth() }
}

fn Rewording.growth(self) -> Int { @after.text.size - @before.text.size }

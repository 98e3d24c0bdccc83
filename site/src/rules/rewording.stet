// A line with some of its words replaced, and where that leaves each of its phrases.
//
// What's typed can run into the word beside it, or change how that's split. So phrases are followed
// by their bytes, and not by counting words.
import ./line { Line }
import ./sentence_text { has_words }
import ./span { Span }

pub type Rewording {
  pub readonly before: Line,
  pub readonly selected: Span,
  pub readonly typed: Text,
  pub readonly after: Line,
  // The words of `after` that have any of what was typed.
  pub readonly corrected: Span,
}
  claim is_replaced(@before, @selected, @typed, @after, @corrected)

// No text outside the selection changes, and the corrected words are those that were typed.
pub spec fn is_replaced(
  before: Line,
  selected: Span,
  typed: Str,
  after: Line,
  corrected: Span,
) -> Bool {
  if selected.to > before.words.size or corrected.to > after.words.size { return false }
  (start, end) = (before.words[selected.from].start, before.words[selected.to - 1].end)
  after.text.bytes == before.text.bytes[..start] + typed.bytes + before.text.bytes[end..]
    and every at, word in after.words {
      corrected.has(at) == (start < word.end and word.start < start + typed.size)
    }
}

// Whether `moved` is where a phrase belongs once the selected words have become the corrected ones.
// An edge before them keeps its distance from the start of the text, and one after them from its
// end.
pub spec fn is_carried(
  span: Span,
  moved: Span,
  before: Line,
  selected: Span,
  after: Line,
  corrected: Span,
) -> Bool {
  if span.to > before.words.size or moved.to > after.words.size { return false }
  (start, end) = (before.words[span.from].start, before.words[span.to - 1].end)
  (new_start, new_end) = (after.words[moved.from].start, after.words[moved.to - 1].end)
  growth = after.text.size - before.text.size
  if span.to <= selected.from { return new_start == start and new_end == end }
  if selected.to <= span.from {
    return new_start == start + growth and new_end == end + growth
  }

  span.contains(selected)
    and moved.contains(corrected)
    and (if span.from == selected.from {
      moved.from == corrected.from and new_start >= start
    } else {
      new_start == start
    })
    and (if span.to == selected.to {
      moved.to == corrected.to and new_end <= end + growth
    } else {
      new_end == end + growth
    })
}

pub spec fn Rewording.carries(self, span: Span, moved: Span) -> Bool {
  is_carried(span, moved, @before, @selected, @after, @corrected)
}

// This is none if what was typed has no words.
pub fn Rewording.of(before: Line, selected: Span, typed: Str) -> Rewording? {
  require selected.to <= before.words.size
  claim if result is some(change) {
    identical(change.before, before) and change.selected == selected and change.typed == typed
  }

  if not has_words(typed) { return none }
  (start, end) = (before.start_of(selected), before.end_of(selected))
  after = Line("{before.text[..start]}{typed}{before.text[end..]}")
  first = try after.words.find_where(word => start < word.end)
  last = try after.words.find_last_where(word => word.start < start + typed.size)
  if last < first { return none }
  Rewording { before, selected, typed, after, corrected: Span { from: first, to: last + 1 } }
}

// Where a phrase is now. It's none if it began or ended between two of the selected words, or would
// now begin or end inside a word.
pub fn Rewording.carry(self, span: Span) -> Span? {
  claim if result is some(moved) { @carries(span, moved) }
  claim every moved: Span {
    if @carries(span, moved) { result == moved }
  }

  if span.has_edge_in(@selected) { return none }
  (start, end) = (@new_start(span), @new_end(span))
  first = try @after.words.find_where(word => word.start == start)
  last = try @after.words.find_where(word => word.end == end)
  Span { from: first, to: last + 1 }
}

// What's typed may begin or end with something invisible, which is no part of a word.
fn Rewording.new_start(self, span: Span) -> Int {
  start = @before.start_of(span)
  if span.from == @selected.from { return max(start, @after.start_of(@corrected)) }
  if span.from < @selected.from { start } else { start + @growth() }
}

fn Rewording.new_end(self, span: Span) -> Int {
  end = @before.end_of(span)
  if span.to == @selected.to { return min(end + @growth(), @after.end_of(@corrected)) }
  if span.to < @selected.to { end } else { end + @growth() }
}

fn Rewording.growth(self) -> Int { @after.text.size - @before.text.size }

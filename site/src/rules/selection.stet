// The words that are selected, and how the arrow keys change them.
import ./span { Span }

// `anchor` is the word where the selection began, and `head` is the end that moves.
pub data Selection { anchor: Size = 0, head: Size = 0 }

pub type Step = back | forward | first | last

pub fn Selection.on_word(word: Size) -> Selection { Selection { anchor: word, head: word } }

pub fn Selection.over(span: Span) -> Selection {
  Selection { anchor: span.from, head: span.to - 1 }
}

pub fn Selection.span(self) -> Span {
  Span { from: min(@anchor, @head), to: max(@anchor, @head) + 1 }
}

// Selects a single word, just beyond those that were selected.
pub fn Selection.moved(self, step: Step, word_count: Size) -> Selection {
  edge = if step == :back { @span().from } else { @span().to - 1 }
  Selection.on_word(step.taken_from(edge, word_count))
}

pub fn Selection.extended(self, step: Step, word_count: Size) -> Selection {
  Selection { ..self, head: step.taken_from(@head, word_count) }
}

fn Step.taken_from(self, word: Size, word_count: Size) -> Size {
  match self {
    :back => max(word - 1, 0)
    :forward => min(word + 1, word_count - 1)
    :first => 0
    :last => word_count - 1
  }
}

// The next of these phrases, which are in reading order. After the last, it goes round to the
// first.
pub fn Selection.next_of(self, phrases: [Span]) -> Selection {
  next = phrases.first_where(span => span.order() > @span().order()) else phrases.first()
  next.map(Selection.over) else self
}

pub fn Selection.previous_of(self, phrases: [Span]) -> Selection {
  previous = phrases.last_where(span => span.order() < @span().order()) else phrases.last()
  previous.map(Selection.over) else self
}

// A sentence, and all that the analyst has decided about it. Proposals aren't kept here: they're
// worked out afresh, and one becomes a mark only when it's accepted.
import ./labels { LabelId }
import ./line { Line }
import ./span { Span }

// A labelled phrase.
pub data Mark { span: Span, label: LabelId }

pub type Sentence {
  pub readonly line: Line,
  pub readonly marks: List<Mark> = [],
  // The phrases that she has turned down or taken the label off, which aren't proposed again.
  pub readonly declined: List<Span> = [],
  // The phrases that she means to treat differently here, as with a Jordan who isn't the country.
  pub readonly exceptions: List<Span> = [],
  pub readonly is_read: Bool = false,
}
  claim every mark in @marks { mark.span.to <= @line.words.size }
  // Labelled phrases may nest, but never partly overlap.
  claim every a in @marks {
    every b in @marks { not a.span.crosses(b.span) }
  }
  // A phrase has one label at most.
  claim every a in @marks {
    every b in @marks { a.span != b.span or a.label == b.label }
  }

pub type Decision =
  | mark(Mark)
  | decline(Span)
  | set_exception(Span, Bool)
  | set_read(Bool)
  | drop_label(LabelId)

pub fn Sentence.new(text: Str) -> Sentence { Sentence { line: Line(text) } }

pub fn Sentence.label_of(self, span: Span) -> LabelId? {
  claim (result is none) == every mark in @marks { mark.span != span }

  @marks.first_where(mark => mark.span == span)?.label
}

// A labelled phrase that this span would partly overlap.
pub fn Sentence.crossed_by(self, span: Span) -> Mark? {
  @marks.first_where(mark => mark.span.crosses(span))
}

pub fn Sentence.can_mark(self, span: Span) -> Bool {
  claim result
    == (span.to <= @line.words.size and every mark in @marks { not mark.span.crosses(span) })

  span.to <= @line.words.size and @crossed_by(span) is none
}

pub fn in_reading_order(marks: [Mark]) -> List<Mark> { marks.sorted_by(mark => mark.span.order()) }

// A mark that can't be made changes nothing.
pub fn Sentence.decide(edit self, decision: Decision) {
  claim identical(@line, old @line)

  // Nothing gets a label unless it was asked for.
  claim every mark in @marks { (old @marks).has(mark) or decision == :mark(mark) }

  match decision {
    :mark(mark) => @add(mark)
    :decline(span) => @decline(span)
    :set_exception(span, true) => @exceptions.push_unique(span)
    :set_exception(span, false) => @exceptions.retain(other => other != span)
    :set_read(is_read) => @is_read = is_read
    :drop_label(label) => @marks.retain(mark => mark.label != label)
  }
}

fn Sentence.add(edit self, mark: Mark) {
  claim if old @can_mark(mark.span) { @marks.has(mark) } else { identical(self, old self) }

  // Labelling one phrase never costs another its label.
  claim every other in old @marks { other.span == mark.span or @marks.has(other) }

  if not @can_mark(mark.span) or @marks.has(mark) { return }
  @forget(mark.span)
  @marks.push(mark)
}

fn Sentence.decline(edit self, span: Span) {
  claim @marks == (old @marks).filter(mark => mark.span != span)

  @forget(span)
  @declined.push(span)
}

// An exception was made for the way that a phrase was treated, so it goes when that changes.
fn Sentence.forget(edit self, span: Span) {
  @marks.retain(mark => mark.span != span)
  @declined.retain(other => other != span)
  @exceptions.retain(other => other != span)
}

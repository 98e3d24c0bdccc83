// A sentence, and all that the analyst has decided about it. Proposals aren't kept here: they're
// worked out afresh, and one becomes a mark only when it's accepted.
import ./labels { LabelId }
import ./line { Line }
import ./phrase { treatment_by }
import ./rewording { Rewording, is_carried }
import ./span { Span }

// A labelled phrase.
pub data Mark { span: Span, label: LabelId }

pub type Sentence {
  pub readonly line: Line,
  pub readonly marks: List<Mark> = [],
  // The phrases that she has turned down or taken the label off, which aren't proposed again.
  pub readonly declined: List<Span> = [],
  // The phrases that she means to treat differently here, as with a Jordan who isn't the country.
  pub readonly on_purpose: List<Span> = [],
  pub readonly is_read: Bool = false,
}
  claim every mark in @marks { mark.span.to <= @line.words.size }
  // Labelled phrases may nest, but never partly overlap.
  claim every a in @marks {
    every b in @marks { not a.span.crosses(b.span) }
  }
  // A phrase is marked once at most, so it has one label, and is exported once.
  claim every i, a in @marks {
    every j, b in @marks { i == j or a.span != b.span }
  }
  claim every mark in @marks { not @declined.has(mark.span) }

pub type Decision =
  | mark(Mark)
  | decline(Span)
  | set_on_purpose(Span, Bool)
  | set_read(Bool)
  | drop_label(LabelId)

// What stands in the way of a label that's brought in from elsewhere.
pub type Obstacle = overlap(Mark) | other_label(LabelId) | declined | on_purpose(Span)
pub type Meeting = free | already_there | blocked(Obstacle)

pub fn Sentence.new(text: Str) -> Sentence {
  claim result.line.text == text and result.marks.is_empty() and not result.is_read
  claim result.declined.is_empty() and result.on_purpose.is_empty()

  Sentence { line: Line(text) }
}

pub fn Sentence.label_of(self, span: Span) -> LabelId? {
  claim (result is none) == every mark in @marks { mark.span != span }
  claim if result is some(label) { @marks.has(Mark { span, label }) }

  @marks.first_where(mark => mark.span == span)?.label
}

// A labelled phrase that this span would partly overlap.
pub fn Sentence.crossed_by(self, span: Span) -> Mark? {
  @marks.first_where(mark => mark.span.crosses(span))
}

pub fn Sentence.can_mark(self, span: Span) -> Bool {
  claim result
    == (span.to <= @line.words.size and every mark in @marks { not mark.span.crosses(span) })

  span.to <= @line.words.size and @crossed_by(span) is none
}

// Whether a label from elsewhere can be added without undoing anything that she has decided.
pub fn Sentence.meet(self, mark: Mark) -> Meeting {
  claim (result is :already_there) == @marks.has(mark)
  claim (result is :free)
    == (not @declined.has(mark.span)
      and (every it in @marks { it.span != mark.span and not it.span.crosses(mark.span) })
      and (every span in @on_purpose { is_treated_alike(span, @marks, @marks + [mark]) }))

  if @marks.has(mark) { return :already_there }
  if @crossed_by(mark.span) is some(other) { return :blocked(:overlap(other)) }
  if @label_of(mark.span) is some(other) { return :blocked(:other_label(other)) }
  if @declined.has(mark.span) { return :blocked(:declined) }

  // A phrase stops being on purpose when it's treated another way, as by labelling a part of it.
  after = @marks + [mark]
  changed = @on_purpose.first_where(span => treatment_by(after, span) != treatment_by(@marks, span))
  if changed is some(span) { :blocked(:on_purpose(span)) } else { :free }
}

pub fn in_reading_order(marks: [Mark]) -> List<Mark> { marks.sorted_by(mark => mark.span.order()) }

// What a decision does to a sentence, and what it leaves alone.
pub spec fn follows(before: Sentence, decision: Decision, after: Sentence) -> Bool {
  identical(after.line, before.line)
    and labels_follow(before, decision, after)
    and declined_follow(before, decision, after)
    and on_purpose_follows(before, decision, after)
    and after.is_read == if decision is :set_read(is_read) { is_read } else { before.is_read }
}

spec fn labels_follow(before: Sentence, decision: Decision, after: Sentence) -> Bool {
  // Any phrase that crosses no other is taken, and one that does changes nothing.
  (if decision is :mark(mark) {
    if before.can_mark(mark.span) { after.marks.has(mark) } else { identical(after, before) }
  })
    // Nothing gets a label unless it was asked for.
    and (every mark in after.marks { before.marks.has(mark) or decision == :mark(mark) })
    // The rest keep theirs.
    and (every mark in before.marks { after.marks.has(mark) == not takes_off(decision, mark) })
}

spec fn takes_off(decision: Decision, mark: Mark) -> Bool {
  match decision {
    :mark(other) => other.span == mark.span and other.label != mark.label
    :decline(span) => span == mark.span
    :drop_label(label) => label == mark.label
    :set_on_purpose(_, _) | :set_read(_) => false
  }
}

// A phrase is declined from when she declines it until she labels it.
spec fn declined_follow(before: Sentence, decision: Decision, after: Sentence) -> Bool {
  (if decision is :decline(span) { after.declined.has(span) })
    and (every span in after.declined { before.declined.has(span) or decision == :decline(span) })
    and (every span in before.declined {
      after.declined.has(span) or after.label_of(span) is not none
    })
}

// A phrase is on purpose from when she says so, until she takes that back, declines it or treats it
// another way.
spec fn on_purpose_follows(before: Sentence, decision: Decision, after: Sentence) -> Bool {
  every span: Span {
    after.on_purpose.has(span)
      == if decision is :set_on_purpose(named, is_wanted) and named == span {
        is_wanted
      } else {
        before.on_purpose.has(span)
          and decision != :decline(span)
          and is_treated_alike(span, before.marks, after.marks)
      }
  }
}

spec fn is_treated_alike(span: Span, before: [Mark], after: [Mark]) -> Bool {
  own = after.first_where(mark => mark.span == span)
  before.first_where(mark => mark.span == span) == own
    and (own is not none or has_edge_in(before, span) == has_edge_in(after, span))
}

// Whether a label begins or ends between two of these words.
spec fn has_edge_in(marks: [Mark], span: Span) -> Bool {
  any mark in marks {
    span.from < mark.span.from < span.to or span.from < mark.span.to < span.to
  }
}

pub fn Sentence.decide(edit self, decision: Decision) {
  claim follows(old self, decision, self)

  // A phrase that differs on purpose is compared again once it loses that label.
  claim every mark in old @marks { @marks.has(mark) or not @on_purpose.has(mark.span) }

  earlier_marks = copy @marks
  match decision {
    :mark(mark) => @add(mark)
    :decline(span) => @decline(span)
    :set_on_purpose(span, true) => @on_purpose.push_unique(span)
    :set_on_purpose(span, false) => @on_purpose.retain(other => other != span)
    :set_read(is_read) => @is_read = is_read
    :drop_label(label) => @marks.retain(mark => mark.label != label)
  }

  @end_outdated_on_purpose(earlier_marks)
}

// It's the way that a phrase was treated that's on purpose, so that ends when the way changes.
fn Sentence.end_outdated_on_purpose(edit self, earlier_marks: [Mark]) {
  claim identical(self, Sentence { ..old self, on_purpose: @on_purpose })
  claim every span: Span {
    @on_purpose.has(span)
      == ((old @on_purpose).has(span) and is_treated_alike(span, earlier_marks, @marks))
  }

  @on_purpose =
    @on_purpose.filter(span => treatment_by(@marks, span) == treatment_by(earlier_marks, span))
}

fn Sentence.add(edit self, mark: Mark) {
  claim if old @can_mark(mark.span) { @marks.has(mark) } else { identical(self, old self) }

  // Labelling one phrase never costs another its label.
  claim every other in old @marks { other.span == mark.span or @marks.has(other) }

  if not @can_mark(mark.span) or @marks.has(mark) { return }
  @forget(mark.span)
  @marks.push(mark)
}

fn Sentence.decline(edit self, span: Span) {
  claim @marks == (old @marks).filter(mark => mark.span != span)

  @forget(span)
  @declined.push(span)
}

fn Sentence.forget(edit self, span: Span) {
  @marks.retain(mark => mark.span != span)
  @declined.retain(other => other != span)
  @on_purpose.retain(other => other != span)
}

// What a correction does to all that she has decided about a sentence.
pub spec fn follows_correction(
  before: Sentence,
  selected: Span,
  after: Sentence,
  corrected: Span,
) -> Bool {
  after.is_read == before.is_read
    and after.marks.size == before.marks.size
    and (every at, mark in before.marks {
      after.marks[at].label == mark.label
        and is_carried(
          mark.span,
          after.marks[at].span,
          before.line,
          selected,
          after.line,
          corrected,
        )
    })
    and (every moved: Span {
      after.declined.has(moved) == any span in before.declined {
        is_carried(span, moved, before.line, selected, after.line, corrected)
      }
    })
    and (every moved: Span {
      after.on_purpose.has(moved) == any span in before.on_purpose {
        is_carried(span, moved, before.line, selected, after.line, corrected)
      }
    })
}

// Every label is carried to the new text. Other decisions are forgotten if they can't be.
pub fn Sentence.reworded(self, change: Rewording) -> Sentence {
  proved require identical(change.before, @line)
  proved require every mark in @marks { change.carry(mark.span) is not none }
  claim identical(result.line, change.after)
  claim follows_correction(self, change.selected, result, change.corrected)

  Sentence {
    line: change.after,
    marks: @marks.map(mark => Mark {
      ..mark,
      span: change.carry(mark.span) else panic("a label has nowhere to go"),
    }),
    declined: @declined.filter_map(span => change.carry(span)),
    on_purpose: @on_purpose.filter_map(span => change.carry(span)),
    is_read: @is_read,
  }
}

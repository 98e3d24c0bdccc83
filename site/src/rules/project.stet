// All of the analyst's work: her labels and her sentences.
import ./labels { Label, LabelId, Labels }
import ./rewording { Rewording, is_replaced }
import ./sentence { Decision, Mark, Sentence, follows, follows_correction }
import ./sentence_text { ends_line, has_line_ending, max_words, trimmed }
import ./span { Span }

pub type Project {
  pub readonly labels: Labels,
  // These are Frozen so that the versions that Undo keeps can share them.
  pub readonly sentences: List<Frozen<Sentence>>,
}
  // No phrase is left with a label that has been deleted.
  claim every sentence in @sentences {
    every mark in sentence.marks { @labels.has(mark.label) }
  }

pub fn Project.new() -> Project { Project { labels: Labels(), sentences: [] } }

pub fn Project.add_sentence(edit self, text: Str) {
  claim identical(@labels, old @labels)
  claim identical(@sentences, old @sentences + [Frozen.of(Sentence(text))])

  @sentences.push(Frozen.of(Sentence(text)))
}

pub fn Project.remove_sentence(edit self, at: Size) {
  require at < @sentences.size
  claim identical(@labels, old @labels) and identical(@sentences, (old @sentences).without(at))

  @sentences.remove(at)
}

pub fn Project.without_sentences(self) -> Project {
  claim identical(result.labels, @labels) and result.sentences.is_empty()

  Project { labels: @labels, sentences: [] }
}

pub fn Project.decide(edit self, at: Size, decision: Decision) {
  require at < @sentences.size
  claim identical(@labels, old @labels) and @sentences.size == old @sentences.size
  claim every other, sentence in old @sentences {
    other == at or identical(@sentences[other], sentence)
  }

  claim if decision is :mark(mark) and not @labels.has(mark.label) {
    identical(self, old self)
  } else {
    follows((old @sentences)[at].value, decision, @sentences[at].value)
  }

  if decision is :mark(mark) and not @labels.has(mark.label) { return }
  var changed = @sentences[at].value
  changed.decide(decision)
  @sentences[at] = Frozen.of(changed)
}

pub type CorrectionRefusal =
  | no_words
  | line_ending
  // The label begins or ends between two of the selected words.
  | splits(Mark)
  // The label would begin or end inside a word.
  | runs_into(Mark)
  // The sentence at this index has that text already.
  | repeats(Size)
  | too_long

// Puts what was entered in place of the selected words, and returns the corrected ones.
pub fn Project.correct(edit self, at: Size, selected: Span, entered: Str) -> Span {
  require at < @sentences.size and selected.to <= @sentences[at].line.words.size
  spec before = (old @sentences)[at].value
  spec wanted = trimmed(entered)
  spec is_unchanged = wanted == before.line.phrase(selected)
  claim identical(@labels, old @labels) and @sentences.size == old @sentences.size
  claim every other, sentence in old @sentences {
    other == at or identical(@sentences[other], sentence)
  }

  claim if fails or is_unchanged {
    identical(self, old self)
  } else {
    is_replaced(before.line, selected, wanted, @sentences[at].line, result)
      and follows_correction(before, selected, @sentences[at].value, result)
  }

  // It's refused only if it has no words, a label has nowhere to go, the export would suffer, or
  // the sentence would grow beyond the limit.
  claim succeeds
    == (is_unchanged
      or (Rewording.of(before.line, selected, wanted) is some(change)
        and (every mark in before.marks {
          any moved: Span { change.carries(mark.span, moved) }
        })
        and (change.after.words.size <= max_words
          or change.after.words.size <= before.line.words.size)
        and not wanted.char_list().any(ends_line)
        and (every other in old @sentences { other.line.text != change.after.text })))

  // No sentence grows beyond the limit.
  claim @sentences[at].line.words.size <= max(max_words, before.line.words.size)

  // A label is never lost or gained, and one away from the selection never picks out other text.
  claim @sentences[at].marks.size == before.marks.size and every nth, mark in before.marks {
    mark.span.overlaps(selected)
      or @sentences[at].line.phrase(@sentences[at].marks[nth].span) == before.line.phrase(mark.span)
  }

  sentence = @sentences[at].value
  typed = trimmed(entered)
  if typed == sentence.line.phrase(selected) { return selected }
  change = Rewording.of(sentence.line, selected, typed) else fail CorrectionRefusal.no_words
  if sentence.marks.first_where(it => it.span.has_edge_in(selected)) is some(mark) {
    fail CorrectionRefusal.splits(mark)
  }

  if sentence.marks.first_where(it => change.carry(it.span) is none) is some(mark) {
    fail CorrectionRefusal.runs_into(mark)
  }

  if change.after.words.size > max(max_words, sentence.line.words.size) {
    fail CorrectionRefusal.too_long
  }

  // An export with either of these wouldn't come back as the same file.
  if has_line_ending(typed) { fail CorrectionRefusal.line_ending }
  if @sentences.find_where(it => it.line.text == change.after.text) is some(twin) {
    fail CorrectionRefusal.repeats(twin)
  }

  @sentences[at] = Frozen.of(sentence.reworded(change))
  change.corrected
}

pub fn Project.put_label(edit self, label: Label) {
  claim identical(@sentences, old @sentences)
  claim if fails { identical(@labels, old @labels) } else { @labels.all.has(label) }
  claim every kept in old @labels.all { kept.id == label.id or @labels.all.has(kept) }
  claim fails == any other in old @labels.all {
    other.id != label.id and (other.tag() == label.tag() or other.shortcut == label.shortcut)
  }

  @labels.put(label)
}

pub fn Project.remove_label(edit self, id: LabelId) {
  claim not @labels.has(id) and @sentences.size == old @sentences.size
  claim every kept in old @labels.all { kept.id == id or @labels.all.has(kept) }
  claim every at, sentence in old @sentences {
    follows(sentence.value, :drop_label(id), @sentences[at].value)
  }

  @sentences = @sentences.map(sentence => Frozen.of(without_label(sentence.value, id)))
  @labels.remove(id)
}

fn without_label(take sentence: Sentence, id: LabelId) -> Sentence {
  sentence.decide(:drop_label(id))
  sentence
}

pub fn Project.uses_of(self, id: LabelId) -> Int {
  @sentences.sum(sentence => sentence.marks.count(mark => mark.label == id))
}

// The first unread sentence after this one, going round to the top if need be.
pub fn Project.next_unread(self, after: Size) -> Size? {
  for step in 1..=@sentences.size {
    at = (after + step) % @sentences.size
    if not @sentences[at].is_read { return at }
  }

  none
}

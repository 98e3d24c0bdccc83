// The export that gives one tag for each word: B where a labelled phrase begins, I where it
// continues, and O outside any phrase.
import ./labels { LabelId, Labels }
import ./sentence { Mark, Sentence, in_reading_order }
import ./tag_format { is_tagged, ordered_phrases, spelled_line, spelled_tag, spelled_tags }

// What a word's tag says when phrases nest.
pub table Nesting | title: Str       | example: Str {
  joined          | "Every level"    | "I-Product|B-Place"
  outermost       | "Outermost only" | "I-Product, for plain BIO tools"
}

data Part { is_beginning: Bool, label: LabelId }

// A line for each word, with a tab before its tag.
pub fn tag_lines(sentence: Sentence, labels: Labels, nesting: Nesting) -> Text {
  claim result == spelled_tags(sentence, labels, nesting)

  marks = in_reading_order(tagged_marks(sentence, nesting))
  prove marks == ordered_phrases(sentence, nesting)
  var lines = ""
  for word in 0..sentence.line.words.size {
    invariant lines
      == range_list(0, word).flat_map(done => spelled_line(sentence, labels, nesting, done))

    lines.add("{sentence.line.word(word)}\t{tag(marks, word, labels)}\n")
  }

  lines
}

pub fn tagged_marks(sentence: Sentence, nesting: Nesting) -> List<Mark> {
  claim result == sentence.marks.filter(mark => is_tagged(mark, sentence, nesting))

  sentence.marks.filter(
    mark => nesting == :joined or not sentence.marks.any(outer => outer.span.surrounds(mark.span))
  )
}

fn parts_at(marks: [Mark], word: Int) -> List<Part> {
  marks
    .filter(mark => mark.span.has(word))
    .map(mark => Part { is_beginning: mark.span.from == word, label: mark.label })
}

fn tag(marks: [Mark], word: Int, labels: Labels) -> Text {
  claim result == spelled_tag(marks.filter(mark => mark.span.has(word)), word, labels)

  parts = parts_at(marks, word)
  if parts.is_empty() { return "O" }
  parts.map(part => part.text(labels)).join("|")
}

fn Part.text(self, labels: Labels) -> Text {
  prefix = if @is_beginning { "B" } else { "I" }
  "{prefix}-{labels.get(@label).tag()}"
}

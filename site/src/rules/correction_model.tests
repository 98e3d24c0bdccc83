// A slow, plain account of a correction, from the README's rules. It knows a phrase by its text
// and the text before it, and never adds up positions.
import json
import ./export_file { ExportFile }
import ./helpers { GeneratedSentence, Small, WordIndex, generated_project }
import ./intake { Choices, Intake }
import ./line { Line }
import ./records { read_paste }
import ./saved { Saved, restored_from }
import ./sentence { Mark, Sentence }
import ./span { Span }

// Most of these can run into a neighbour.
table Piece | text: Str {
  word      | "new"
  space     | " "
  comma     | ","
  emoji     | "🚀"
  elision   | "l'"
  accent    | "\u{308}"
}

data GeneratedCorrection { from: WordIndex, extra_words: Small, pieces: [Piece?; 3] }

fn GeneratedCorrection.entered(self) -> Text { @pieces.map(it => it?.text else "").join("") }

fn GeneratedCorrection.selected(self, line: Line) -> Span {
  last = line.words.size - 1
  Span { from: min(@from, last), to: min(@from + @extra_words, last) + 1 }
}

fn text_before(line: Line, word: Int) -> Str { line.text[..line.words[word].start] }

fn text_after(line: Line, word: Int) -> Str { line.text[line.words[word].end..] }

fn is_split(span: Span, selected: Span) -> Bool {
  for word in selected.from..(selected.to - 1) {
    if span.has(word) != span.has(word + 1) { return true }
  }

  false
}

// Each end of a phrase keeps all the text on its side of the selection.
fn model_place(span: Span, selected: Span, before: Line, after: Line) -> Span? {
  if is_split(span, selected) { return none }
  (is_earlier, is_later) = (span.to <= selected.from, selected.to <= span.from)
  for to in 1..=after.words.size {
    for from in 0..to {
      found = Span { from, to }
      same_start = text_before(after, from) == text_before(before, span.from)
      same_end = text_after(after, to - 1) == text_after(before, span.to - 1)
      same_text = after.phrase(found) == before.phrase(span)
      if (same_start or is_later)
          and (same_end or is_earlier)
          and (same_text or not (is_earlier or is_later)) {
        return found
      }
    }
  }

  none
}

// This is none for a refusal.
fn model_sentence(sentence: Sentence, selected: Span, typed: Str, texts: [Text]) -> Sentence? {
  line = sentence.line
  text = "{text_before(line, selected.from)}{typed}{text_after(line, selected.to - 1)}"
  if text == line.text { return sentence }
  if typed.is_empty() or texts.has(text) { return none }
  var made = Sentence(text)
  if made.line.words.size > 2000 and made.line.words.size > line.words.size { return none }
  made.decide(:set_read(sentence.is_read))
  for mark in sentence.marks {
    made.decide(:mark(Mark { ..mark, span: try model_place(mark.span, selected, line, made.line) }))
  }

  for span in sentence.declined {
    made.decide(:decline(model_place(span, selected, line, made.line) else continue))
  }

  for span in sentence.on_purpose {
    made.decide(:set_on_purpose(model_place(span, selected, line, made.line) else continue, true))
  }

  made
}

test "corrections agree with a plain model" (
  hers: [GeneratedSentence; 2],
  drawn: [GeneratedCorrection; 4],
) {
  var project = generated_project(hers)
  for correction in drawn {
    var expected = project.sentences.map(it => it.value)
    selected = correction.selected(expected[1].line)
    texts = expected.map(it => it.line.text)
    made = model_sentence(expected[1], selected, correction.entered().trim(), texts)
    if made is some(sentence) { expected[1] = sentence }
    corrected: Span? = project.correct(1, selected, correction.entered()) catch _ { none }
    expect (corrected is none) == (made is none)
    expect project.sentences.map(it => it.value) == expected
    if corrected is some(span) {
      expect expected[1].line.phrase(span).contains(correction.entered().trim())
    }
  }
}

test "corrected work is saved as it is, and its export comes back as the same file" (
  hers: GeneratedSentence,
  drawn: [GeneratedCorrection; 4],
) {
  // The last sentence is one short correction away from being a repeat.
  var project = generated_project([hers])
  project.add_sentence("new")
  project.add_sentence(",")
  for correction in drawn {
    for at in [0, 2] {
      _ = project.correct(
        at,
        correction.selected(project.sentences[at].line),
        correction.entered(),
      ) catch _ {
        continue
      }
    }
  }

  expect restored_from(json.encode(Saved.of(project))) == project
  file = ExportFile(project, :positions(:utf16), false).contents
  choices = Choices { unit: :utf16, others: Map(), marks_read: true }
  intake = Intake(project.without_sentences(), read_paste(file), choices)
  expect ExportFile(intake.project, :positions(:utf16), false).contents == file
}

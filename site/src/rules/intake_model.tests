// A slow, plain account of bringing work in, from the README's rules.
import json
import ./helpers { GeneratedSentence, Small, WordIndex, generated_project, person }
import ./intake { Choices, Intake }
import ./line { Line }
import ./naming { Choice, other_names }
import ./positions { Unit }
import ./records { read_paste }
import ./sentence { Mark, Sentence }
import ./span { Span }

table GeneratedName | text: Str | means: Str {
  hers              | "Place"   | "Place"
  mapped            | "PER"     | "Person"
  fresh             | "ORG"     | "ORG"
  unwanted          | "LOC"     | ""
  not_allowed       | "a/b"     | ""
}

type Slip = exact | early_end | own_text | wrong_text | other_unit
data GeneratedEntity { from: WordIndex, extra_words: Small, name: GeneratedName, slip: Slip }

// `text` is one of the project's two sentences, or a third.
data GeneratedLine { text: Small, entities: [GeneratedEntity; 4]? }

data Offer { start: Int, end: Int, label: Text, text: Text? }
Offer is json.Json

fn length_in(unit: Unit, text: Str) -> Int {
  match unit {
    :code_points => text.char_list().size
    :utf16 => text.to_utf16().size
    :bytes => text.bytes.size
  }
}

fn positions_of(span: Span, line: Line, unit: Unit) -> (Int, Int) {
  (start, end) = (line.words[span.from].start, line.words[span.to - 1].end)
  (length_in(unit, line.text[..start]), length_in(unit, line.text[..end]))
}

fn offer_of(entity: GeneratedEntity, line: Line, unit: Unit) -> Offer {
  span = Span { from: entity.from, to: min(entity.from + 1 + entity.extra_words, line.words.size) }
  (start, end) = positions_of(span, line, if entity.slip == :other_unit { :utf16 } else { unit })
  Offer {
    start,
    end: if entity.slip == :early_end { end - 1 } else { end },
    label: entity.name.text,
    text: match entity.slip {
      :own_text => line.phrase(span)
      :wrong_text => "new"
      else => none
    },
  }
}

fn words_of(offer: Offer, line: Line, unit: Unit) -> Span? {
  for to in 1..=line.words.size {
    for from in 0..to {
      span = Span { from, to }
      if positions_of(span, line, unit) == (offer.start, offer.end)
          and (offer.text is none or offer.text == line.phrase(span)) {
        return span
      }
    }
  }

  none
}

// An entity is taken if labelling it by hand would add a label, and undo nothing.
fn model_outcome(edit sentence: Sentence, edit names: List<Text>, span: Span?, name: Str) -> Str {
  if name.is_empty() { return "left out" }
  label = (names.find_where(it => it == name) else names.size) + 1
  mark = Mark { span: span else return "left out", label }
  if sentence.marks.has(mark) { return "already there" }
  var tried = sentence
  tried.decide(:mark(mark))
  if (tried.marks, tried.declined, tried.on_purpose)
      != (sentence.marks + [mark], sentence.declined, sentence.on_purpose) {
    return "left out"
  }

  sentence = tried
  names.push_unique(name)
  "taken"
}

test "bringing work in agrees with a plain model" (
  hers: [GeneratedSentence; 2],
  drawn: [GeneratedLine; 4],
  unit: Unit,
  marks_read: Bool,
) {
  base = generated_project(hers)
  texts = base.sentences.map(it => it.line.text) + ["a 🚚 é, b c d"]
  var sentences = base.sentences.map(it => it.value)
  var names: List<Text> = ["Person", "Place", "Product"]
  var pasted = "", outcomes = List<Text>()
  for generated in drawn {
    text = texts[generated.text]
    if not sentences.any(it => it.line.text == text) {
      var fresh = Sentence(text)
      fresh.decide(:set_read(marks_read and generated.entities is not none))
      sentences.push(fresh)
    }

    entities = generated.entities else {
      pasted.add("{text}\n")
      continue
    }

    line = Line(text)
    offers = entities.map(it => offer_of(it, line, unit))
    pasted.add(json.fill(`{"text":?,"entities":?}`, text, offers) + "\n")
    at = sentences.find_where(it => it.line.text == text) else panic("it was just added")
    for i, offer in offers {
      span = words_of(offer, line, unit)
      outcomes.push(model_outcome(edit sentences[at], edit names, span, entities[i].name.means))
    }
  }

  var chosen = Map<Text, Choice>()
  chosen["PER"] = :own(base.labels.get(person))
  chosen["LOC"] = :leave_out
  lines = read_paste(pasted)
  others = other_names(lines, base.labels, chosen)
  intake = Intake(base, lines, Choices { unit, others, marks_read })
  expect intake.project.sentences.map(it => it.value) == sentences
  expect intake.project.labels.all.map(it => Text(it.name)) == names
  expect intake.project.labels.all[..3] == base.labels.all
  expect intake.outcomes
      .flat_map(it => it)
      .map(outcome => match outcome {
        :taken(_) => "taken"
        :already_there(_) => "already there"
        :left_out(_) => "left out"
      })
      .join(",")
    == outcomes.join(",")
}

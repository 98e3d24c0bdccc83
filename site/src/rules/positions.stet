// The export that gives the character positions of each labelled phrase, as a line of JSON.
import json { Json }
import ./labels { Labels }
import ./line { Line }
import ./sentence { Sentence, in_reading_order }
import ./span { Span }

// Programs disagree about how long an emoji is, so the analyst chooses how to count.
pub table Unit | title: Str     | used_by: Str {
  code_points  | "Characters"   | "Python, spaCy"
  utf16        | "UTF-16 units" | "JavaScript, Java, Elasticsearch"
  bytes        | "UTF-8 bytes"  | "Go, Rust"
}

// Positions count from 0, and `end` is just after the phrase.
pub data Entity { start: Int, end: Int, label: Text, text: Text }
pub data Example { text: Text, entities: List<Entity> }
Example is Json

pub fn position_line(sentence: Sentence, labels: Labels, unit: Unit) -> Text {
  claim json.try_decode<Example>(result) == example_of(sentence, labels, unit)

  json.encode(example_of(sentence, labels, unit))
}

fn example_of(sentence: Sentence, labels: Labels, unit: Unit) -> Example {
  claim result.text == sentence.line.text
  claim every entity in result.entities { picks_out(result.text, entity, unit) }

  // It has the labelled phrases and no others, and so no proposals.
  claim result.entities.size == sentence.marks.size
  claim every mark in sentence.marks {
    result.entities.has(entity_of(sentence.line, mark.span, labels.get(mark.label).name, unit))
  }

  claim every entity in result.entities {
    any mark in sentence.marks {
      entity == entity_of(sentence.line, mark.span, labels.get(mark.label).name, unit)
    }
  }

  entities = in_reading_order(sentence.marks)
    .map(mark => entity_of(sentence.line, mark.span, labels.get(mark.label).name, unit))
  Example { text: sentence.line.text, entities }
}

fn entity_of(line: Line, span: Span, label: Str, unit: Unit) -> Entity {
  require span.to <= line.words.size
  claim result.text == line.phrase(span) and result.label == label
  claim result.text == line.text[line.words[span.from].start..line.words[span.to - 1].end]
  claim picks_out(line.text, result, unit)

  before = line.text[..line.start_of(span)]
  phrase = line.phrase(span)
  proof encodes_in_pieces(line.text, before.size, line.end_of(span))
  start = unit.length_of(before)
  Entity { start, end: start + unit.length_of(phrase), label, text: phrase }
}

pub fn Unit.length_of(self, text: Str) -> Int {
  match self {
    :code_points => text.char_count()
    :utf16 => text.utf16_size()
    :bytes => text.size
  }
}

// Whether a program that slices the text at these positions gets exactly the entity's text.
spec fn picks_out(text: Str, entity: Entity, unit: Unit) -> Bool {
  match unit {
    :code_points => utf8_chars(text).slice(entity.start, entity.end) == utf8_chars(entity.text)
    :utf16 => utf16_of_utf8(text).slice(entity.start, entity.end) == utf16_of_utf8(entity.text)
    :bytes => text.slice(entity.start, entity.end) == entity.text
  }
}

// Cutting a text between its characters cuts its code points and UTF-16 units at the same places.
proof fn encodes_in_pieces(text: Str, from: Int, to: Int) {
  require from <= to, text.is_boundary(from), text.is_boundary(to)
  claim utf8_chars(text)
    == utf8_chars(text[..from]) + utf8_chars(text[from..to]) + utf8_chars(text[to..])
  claim utf16_of_utf8(text)
    == utf16_of_utf8(text[..from]) + utf16_of_utf8(text[from..to]) + utf16_of_utf8(text[to..])
  claim utf8_chars(text[..from]).size == text[..from].char_count()
  claim utf8_chars(text[from..to]).size == text[from..to].char_count()

  (before, middle, after) = (text[..from], text[from..to], text[to..])
  utf16_join(middle, after)
  utf16_join(before, text[from..])
}

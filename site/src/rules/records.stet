// Reads a paste, whose lines are plain sentences or records like those of the positions export.
import json
import unicode
import ./line { Line }
import ./sentence_text { ends_line, has_line_ending, has_words, is_too_long, trimmed }

// An entity as it was given, which may or may not fit its text.
pub data Given { start: Int, end: Int, label: Text, text: Text? = none }

// `entities` is none if the record has no such field, and one of them is none if it's malformed.
pub data Record { text: Text, entities: List<Given?>? }

pub type Refusal = not_json | no_text | no_list | no_words | line_ending | record_list | too_long
pub type Content = plain(Text) | record(Record) | refused(Refusal)

// `number` counts from 1, and counts blank lines.
pub data PastedLine { number: Int, content: Content }

// The line's sentence, unless it was refused.
pub fn PastedLine.text(self) -> Str? {
  match @content {
    :plain(text) => text
    :record(record) => record.text
    :refused(_) => none
  }
}

// Whether the line is refused for being a malformed record. Otherwise it's refused as a line, as
// one that's too long is, whether or not it's a record.
pub fn Refusal.is_bad_record(self) -> Bool { self is not :record_list | :too_long }

// Even an empty list says something, which is that the sentence has nothing to label.
pub fn PastedLine.has_entity_list(self) -> Bool {
  @content is :record(record) and record.entities is not none
}

pub fn PastedLine.entities(self) -> [Given?] {
  if @content is :record(record) and record.entities is some(entities) { entities } else { [] }
}

// Plain lines aren't trimmed, so positions in the export also fit the file that they came from.
pub fn read_paste(pasted: Str) -> List<PastedLine> {
  // No sentence that comes in is too long.
  claim every it in result {
    if it.text() is some(text) { is_within_limit(text) }
  }

  // No line with words goes missing, and a plain one is never cut short.
  claim every at, line in lines_of(pasted) {
    if has_words(line) {
      any it in result {
        it.number == at + 1 and if it.content is :plain(text) { text == line }
      }
    }
  }

  var read = List<PastedLine>()
  for at, line in lines_of(pasted) {
    if has_words(line) {
      read.push(PastedLine { number: at + 1, content: read_line(line) })
    }
  }

  read
}

fn read_line(line: Str) -> Content {
  claim if result is :record(record) { is_within_limit(record.text) }
  claim if result is :plain(text) { text == line and is_within_limit(text) }

  // A plain line is refused only if it really is too long.
  claim result is :plain(_)
    or begins_record(line)
    or begins_list(line)
    or (result == :refused(:too_long) and not is_within_limit(line))

  if begins_record(line) { return read_record(line) }
  if begins_list(line) { return :refused(:record_list) }
  if is_too_long(line) { :refused(:too_long) } else { :plain(line) }
}

// This has README.md's number and not `max_words`, so that a slip in the constant fails the proof.
spec fn is_within_limit(text: Str) -> Bool {
  if Line.new(text) returns line { line.words.size <= 2000 }
}

// JSON needn't escape Unicode's separators, and cutting a record or a list of them at one would
// make a sentence of its tail.
fn lines_of(pasted: Str) -> List<Text> {
  var lines = List<Text>()
  for line in pasted.trim_prefix("\u{feff}").replace("\r\n", "\n").replace("\r", "\n").split('\n') {
    parts = unicode.split_where(line, ends_line)
    if parts.size > 1 and (begins_record(line) or begins_list(line)) and parsed(line) is not none {
      lines.push(line)
    } else {
      for part in parts { lines.push(part) }
    }
  }

  lines
}

fn begins_record(line: Str) -> Bool {
  rest = trimmed(line).strip_prefix("\{") else return false
  trimmed(rest).starts_with("\"")
}

fn begins_list(line: Str) -> Bool {
  begins_record(trimmed(line).strip_prefix("[") else return false)
}

// A repeated name or deep nesting mustn't cost the record, if it's in a field that's ignored.
fn parsed(line: Str) -> json.Doc? {
  options = json.Options { allow_duplicates: true, keep_deeper_raw: true }
  json.parse_with(trimmed(line), options) catch _ { none }
}

fn read_record(line: Str) -> Content {
  doc = parsed(line) else return :refused(:not_json)
  text = text_field(doc.root(), "text") else return :refused(:no_text)
  if not has_words(text) { return :refused(:no_words) }
  if has_line_ending(text) { return :refused(:line_ending) }
  if is_too_long(text) { return :refused(:too_long) }
  if doc.root().get("entities") is none { return :record(Record { text, entities: none }) }
  items = field(doc.root(), "entities")?.as_list() else return :refused(:no_list)
  :record(Record { text, entities: items.map(read_entity) })
}

fn read_entity(node: json.Node) -> Given? {
  Given {
    start: try whole_field(node, "start"),
    end: try whole_field(node, "end"),
    label: try text_field(node, "label"),
    text: if node.get("text") is none { none } else { try text_field(node, "text") },
  }
}

// This is none for a field that's given twice, since there's no telling which was meant.
fn field(node: json.Node, name: Str) -> json.Node? {
  var count = 0
  for member in try node.as_object() {
    if member.name == name { count += 1 }
  }

  if count == 1 { node.at(name) } else { none }
}

// Half a surrogate pair would be read as U+FFFD, so that text couldn't be kept exactly.
fn text_field(node: json.Node, name: Str) -> Text? {
  value = try field(node, name)
  text = try value.as_text()
  if text.contains("\u{fffd}") and json.has_lone_surrogate(value.json()) { none } else { text }
}

// Some tools write 4 as 4.0.
fn whole_field(node: json.Node, name: Str) -> Int? {
  value = try field(node, name)
  if value.value() is not :number(_) { return none }
  value.decimal(Int.min_value(), Int.max_value(), 0) catch _ { none }
}

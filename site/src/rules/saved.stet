// The form in which a project is kept, in the browser or in a backup. It places phrases by their
// bytes and not by their words, so that a label stays on its text when words are split another way.
import json { Json }
import ./labels { Label, LabelId }
import ./line { Line }
import ./project { Project }
import ./sentence { Decision, Mark, Sentence }
import ./sentence_text { has_words }
import ./span { Span }

pub data Saved { labels: List<Label>, sentences: List<SavedSentence> }
pub Saved is Json

pub data SavedSentence {
  text: Text,
  marks: List<(ByteRange, LabelId)> = [],
  declined: List<ByteRange> = [],
  // The phrases that are on purpose. Saves and backups have always had this name.
  exceptions: List<ByteRange> = [],
  is_read: Bool = false,
}

SavedSentence is Json { omits_defaults = true }

// Where a phrase starts and ends.
pub type ByteRange = (Int, Int)

pub fn Saved.of(project: Project) -> Saved {
  Saved { labels: project.labels.all, sentences: project.sentences.map(it => saved_form(it.value)) }
}

fn saved_form(sentence: Sentence) -> SavedSentence {
  line = sentence.line
  SavedSentence {
    text: line.text,
    marks: sentence.marks.map(mark => (bytes_of(mark.span, line), mark.label)),
    declined: sentence.declined.map(span => bytes_of(span, line)),
    exceptions: sentence.on_purpose.map(span => bytes_of(span, line)),
    is_read: sentence.is_read,
  }
}

pub fn restored_from(text: Str) -> Project? { (try json.try_decode<Saved>(text)).restored() }

// Makes each decision again, so that a file can't get round the rules. It's none if one is broken.
pub fn Saved.restored(self) -> Project? {
  var project = Project()
  for label in @labels {
    if project.labels.has(label.id) { return none }
    project.put_label(label) catch _ { return none }
  }

  // An invisible character was once a word, so a saved sentence or phrase may have no other.
  for saved in @sentences {
    if not has_words(saved.text) { continue }
    if Set.of(saved.marks.map(it => it.0)).size != saved.marks.size { return none }
    at = project.sentences.size
    project.add_sentence(saved.text)
    decisions = try saved.decisions(project.sentences[at].line)
    for decision in decisions {
      project.decide(at, decision)
      if decision is :mark(mark) and not project.sentences[at].marks.has(mark) { return none }
    }
  }

  project
}

fn SavedSentence.decisions(self, line: Line) -> List<Decision>? {
  var made: List<Decision> = [:set_read(@is_read)]
  for bytes in @declined {
    if not is_between_words(bytes, line) { made.push(:decline(try span_of(bytes, line))) }
  }

  for (bytes, label) in @marks {
    if is_between_words(bytes, line) { continue }
    made.push(:mark(Mark { span: try span_of(bytes, line), label }))
  }

  for bytes in @exceptions {
    if is_between_words(bytes, line) { continue }
    made.push(:set_on_purpose(try span_of(bytes, line), true))
  }

  made
}

fn is_between_words(bytes: ByteRange, line: Line) -> Bool {
  (start, end) = bytes
  0 <= start < end <= line.text.size
    and line.words.all(word => word.end <= start or end <= word.start)
}

fn bytes_of(span: Span, line: Line) -> ByteRange { (line.start_of(span), line.end_of(span)) }

fn span_of(bytes: ByteRange, line: Line) -> Span? {
  (start, end) = (current_edge(bytes.0, line), current_edge(bytes.1, line))
  first = try line.words.find_where(word => start < word.end)
  last = try line.words.find_last_where(word => word.start < end)
  has_whole_words =
    0 <= start <= line.words[first].start and line.words[last].end <= end <= line.text.size
  if has_whole_words and first <= last { Span { from: first, to: last + 1 } } else { none }
}

// The first version split "d's" after its apostrophe, and it's now split before. A saved phrase
// that begins or ends there follows suit, or the whole project would be refused.
fn current_edge(saved: Int, line: Line) -> Int {
  word = line.words.first_where(it => it.start < saved < it.end) else return saved
  is_old_edge = word.start > 0
    and ["d'", "l'", "d’", "l’"].any(
      elision => line.text.bytes[word.start - 1..saved] == elision.bytes
    )
  if is_old_edge { word.start } else { saved }
}

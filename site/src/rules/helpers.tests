import json
import ./labels { Label, LabelId }
import ./project { Project }
import ./sentence { Mark }
import ./span { Span }

pub const person = 1
pub const place = 2
pub const product = 3

pub fn words(from: Size, to: Size) -> Span { Span { from, to } }

pub fn mark(from: Size, to: Size, label: LabelId) -> Mark { Mark { span: words(from, to), label } }

// A project with three labels, and these sentences, all unread.
pub fn project_of(texts: [Str]) -> Project {
  var project = Project()
  for label in [
    Label { id: person, name: "Person", shortcut: "p", color: 1 },
    Label { id: place, name: "Place", shortcut: "l", color: 2 },
    Label { id: product, name: "Product", shortcut: "r", color: 3 },
  ] {
    project.put_label(label) catch _ { panic("the labels clash") }
  }

  for text in texts { project.add_sentence(text) }
  project
}

// Generated projects have few words and short sentences, so that their phrases often meet.
pub table GeneratedWord | text: Str {
  plain                 | "new "
  capital               | "NEW\u{a0} "
  accented              | "Zoe\u{308} "
  emoji                 | "👩‍🚀"
  comma                 | ","
}

pub type Small = Int where 0 <= it <= 2
pub type WordIndex = Int where 0 <= it <= 5

// A run of words is labelled, or else declined or passed over, and may be on purpose.
pub data GeneratedDecision {
  from: WordIndex,
  extra_words: Small,
  label: Small?,
  is_declined: Bool,
  is_on_purpose: Bool,
}

pub data GeneratedSentence {
  words: [GeneratedWord; 7],
  decisions: [GeneratedDecision?; 6],
  is_read: Bool,
}

pub fn generated_project(generated: [GeneratedSentence]) -> Project {
  var project = project_of([])
  for at, sentence in generated {
    project.add_sentence(sentence.words.map(word => word.text).join(""))
    project.decide(at, :set_read(sentence.is_read))
    for made in sentence.decisions.filter_map(it => it) {
      span = words(made.from, made.from + 1 + made.extra_words)
      if made.label is some(label) { project.decide(at, :mark(Mark { span, label: label + 1 })) }

      // Neither the page nor a backup can name words beyond the end for these.
      if span.to > sentence.words.size { continue }
      if made.label is none and made.is_declined { project.decide(at, :decline(span)) }
      if made.is_on_purpose { project.decide(at, :set_on_purpose(span, true)) }
    }
  }

  project
}

// Every text that's made of this many pieces.
pub fn texts_of(pieces: [Str], count: Int) -> List<Text> {
  if count == 0 { return [""] }
  texts_of(pieces, count - 1).flat_map(start => pieces.map(piece => "{start}{piece}"))
}

// A line of JSON, whose entities are each a label's name, a start and an end.
pub fn record(text: Str, entities: [(Str, Int, Int)]) -> Text {
  written = entities.map(
    ((label, start, end)) => json.fill(`{"start":?,"end":?,"label":?}`, start, end, label)
  )
  `{"text":` + json.quote(text) + `,"entities":[` + written.join(",") + `]}`
}

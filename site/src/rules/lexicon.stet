// The phrases that have been labelled anywhere in a project, and a way to find them in a text.
import ./labels { LabelId }
import ./line { Line }
import ./project { Project }
import ./sentence { Mark, Sentence }
import ./span { Span }

pub type Lexicon {
  // For each phrase's key, how often it has been given each label.
  votes: Map<Text, Map<LabelId, Int>> = Map(),
  // For each word, the lengths of the phrases that begin with it. Most words have none, so a search
  // takes about one lookup for each word.
  lengths: Map<Text, List<Size>> = Map(),
  // The keys of an outer phrase, and of one that has been labelled inside it.
  nestings: Set<(Text, Text)> = Set(),
}

pub fn Lexicon.new(project: Project) -> Lexicon {
  var lexicon = Lexicon {}
  for sentence in project.sentences {
    for mark in sentence.marks { lexicon.learn(sentence.value, mark) }
  }

  lexicon
}

fn Lexicon.learn(edit self, sentence: Sentence, mark: Mark) {
  key = sentence.line.key(mark.span)

  // An exception says nothing about how the phrase is usually meant.
  vote = if sentence.exceptions.has(mark.span) { 0 } else { 1 }
  @votes.get_or_insert(key, Map()).get_or_insert(mark.label, 0) += vote
  @lengths.get_or_insert(sentence.line.words[mark.span.from].folded, [])
    .push_unique(mark.span.length())
  for outer in sentence.marks {
    if outer.span.surrounds(mark.span) { @nestings.add((sentence.line.key(outer.span), key)) }
  }
}

// Every known phrase in the line, with the label that it's most often given. They may overlap.
pub fn Lexicon.matches(self, line: Line) -> List<Mark> {
  var found = List<Mark>()
  for from, word in line.words {
    lengths = @lengths.get(word.folded) else continue
    for length in lengths {
      span = Span { from, to: from + length }
      if span.to <= line.words.size and @usual_label(line.key(span)) is some(label) {
        found.push(Mark { span, label })
      }
    }
  }

  found
}

// In a tie, the label that comes first in the sentences wins.
fn Lexicon.usual_label(self, key: Str) -> LabelId? {
  votes = try @votes.get(key)
  votes.map((label, count) => (label, count)).min_by(((_, count)) => -count)?.0
}

// Whether these words are only a part of a longer labelled phrase, as "York" is of "New York". They
// count in their own right once they've been labelled inside that phrase somewhere.
pub fn Lexicon.is_mere_part(self, sentence: Sentence, span: Span) -> Bool {
  sentence.marks.any(
    outer => outer.span.surrounds(span)
      and not @nestings.has((sentence.line.key(outer.span), sentence.line.key(span)))
  )
}

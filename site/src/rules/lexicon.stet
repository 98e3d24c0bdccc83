// The phrases that have been labelled anywhere in a project, and a way to find them in a text.
import ./labels { LabelId }
import ./line { Line }
import ./project { Project }
import ./sentence { Mark, Sentence }
import ./span { Span }

pub type Lexicon {
  // For each phrase's key, how often it has been given each label.
  votes: Map<Text, Map<LabelId, Int>> = Map(),
  // The keys of the phrases with a label that isn't on purpose.
  ordinary: Set<Text> = Set(),
  // For each word, the lengths of the phrases that begin with it. Most words have none, so a search
  // takes about one lookup for each word.
  lengths: Map<Text, List<Size>> = Map(),
  // The keys of an outer phrase, and of one that has been labelled inside it.
  nestings: Set<(Text, Text)> = Set(),
}
  claim every _, labels in @votes { labels.size > 0 }

pub fn Lexicon.new(project: Project) -> Lexicon {
  claim result.describes(project)

  var lexicon = Lexicon {}
  for at, sentence in project.sentences {
    for count, mark in sentence.marks {
      invariant lexicon.has_only(project)
      invariant every done in project.sentences[..at] {
        every it in done.marks { lexicon.has_learned(done.value, it) }
      }

      invariant every it in sentence.marks[..count] { lexicon.has_learned(sentence.value, it) }

      lexicon.learn(sentence.value, mark)
    }
  }

  lexicon
}

fn Lexicon.learn(edit self, sentence: Sentence, mark: Mark) {
  proved require sentence.marks.has(mark)
  claim @has_learned(sentence, mark) and @includes(old self)
  claim every key, _ in @votes { (old @votes).has(key) or key == sentence.line.key(mark.span) }
  claim every key in @ordinary {
    (old @ordinary).has(key)
      or (key == sentence.line.key(mark.span) and not sentence.on_purpose.has(mark.span))
  }

  claim every keys in @nestings {
    (old @nestings).has(keys) or has_nesting(sentence, keys.0, keys.1)
  }

  key = sentence.line.key(mark.span)

  // A label that's on purpose says nothing about how the phrase is usually meant.
  vote = if sentence.on_purpose.has(mark.span) { 0 } else { 1 }
  @votes.get_or_insert(key, Map()).get_or_insert(mark.label, 0) += vote
  if vote > 0 { @ordinary.add(key) }
  @lengths.get_or_insert(sentence.line.words[mark.span.from].folded, [])
    .push_unique(mark.span.length())
  for outer in sentence.marks {
    if outer.span.surrounds(mark.span) { @nestings.add((sentence.line.key(outer.span), key)) }
  }
}

// Every known phrase in the line, with the label that it's most often given. They may overlap.
pub fn Lexicon.matches(self, line: Line) -> List<Mark> {
  claim every it in result {
    it.span.to <= line.words.size and @votes.has(line.key(it.span))
  }

  claim every span: Span {
    if @knows(line, span) { has_span(result, span) }
  }

  var found = List<Mark>()
  for from, word in line.words {
    invariant every it: Span {
      if @knows(line, it) and it.from < from { has_span(found, it) }
    }

    lengths = @lengths.get(word.folded) else continue
    for tried, length in lengths {
      invariant every it: Span {
        if @knows(line, it)
            and (it.from < from or (it.from == from and lengths[..tried].has(it.length()))) {
          has_span(found, it)
        }
      }

      span = Span { from, to: from + length }
      if span.to <= line.words.size and @usual_label(line.key(span)) is some(label) {
        found.push(Mark { span, label })
      }
    }
  }

  found
}

// In a tie, the label that comes first in the sentences wins.
fn Lexicon.usual_label(self, key: Str) -> LabelId? {
  votes = try @votes.get(key)
  votes.map((label, count) => (label, count)).min_by(((_, count)) => -count)?.0
}

pub fn Lexicon.is_ordinary(self, key: Text) -> Bool { @ordinary.has(key) }

// Whether these words are only a part of a longer labelled phrase, as "York" is of "New York". They
// count in their own right once they've been labelled inside that phrase somewhere.
pub fn Lexicon.is_mere_part(self, sentence: Sentence, span: Span) -> Bool {
  claim result == @lacks_nesting(sentence, span)

  sentence.marks.any(
    outer => outer.span.surrounds(span)
      and not @nestings.has((sentence.line.key(outer.span), sentence.line.key(span)))
  )
}

// Whether this has all of the project's labelled phrases and nestings, and no others.
pub spec fn Lexicon.describes(self, project: Project) -> Bool {
  @has_only(project) and every sentence in project.sentences {
    every mark in sentence.marks { @has_learned(sentence.value, mark) }
  }
}

spec fn Lexicon.has_only(self, project: Project) -> Bool {
  (every key, _ in @votes { is_labelled(project, key) })
    and (every key in @ordinary { has_ordinary_label(project, key) })
    and every keys in @nestings { is_nested(project, keys.0, keys.1) }
}

spec fn Lexicon.has_learned(self, sentence: Sentence, mark: Mark) -> Bool {
  @knows(sentence.line, mark.span)
    and (sentence.on_purpose.has(mark.span) or @ordinary.has(sentence.line.key(mark.span)))
    and every outer in sentence.marks {
      if outer.span.surrounds(mark.span) {
        @nestings.has((sentence.line.key(outer.span), sentence.line.key(mark.span)))
      }
    }
}

pub spec fn Lexicon.knows(self, line: Line, span: Span) -> Bool {
  span.to <= line.words.size
    and @votes.has(line.key(span))
    and @has_length(line.words[span.from].folded, span.length())
}

spec fn Lexicon.has_length(self, word: Text, length: Size) -> Bool {
  @lengths.get(word) is some(lengths) and lengths.has(length)
}

spec fn Lexicon.includes(self, other: Lexicon) -> Bool {
  (every key, _ in other.votes { @votes.has(key) })
    and (every key in other.ordinary { @ordinary.has(key) })
    and (every word, lengths in other.lengths {
      every length in lengths { @has_length(word, length) }
    })
    and (every keys in other.nestings { @nestings.has(keys) })
}

spec fn is_labelled(project: Project, key: Text) -> Bool {
  any sentence in project.sentences {
    any mark in sentence.marks { sentence.line.key(mark.span) == key }
  }
}

// Whether this phrase has a label somewhere that isn't on purpose.
pub spec fn has_ordinary_label(project: Project, key: Text) -> Bool {
  any sentence in project.sentences {
    any mark in sentence.marks {
      sentence.line.key(mark.span) == key and not sentence.on_purpose.has(mark.span)
    }
  }
}

pub spec fn is_nested(project: Project, outer_key: Text, inner_key: Text) -> Bool {
  any sentence in project.sentences { has_nesting(sentence.value, outer_key, inner_key) }
}

spec fn has_nesting(sentence: Sentence, outer_key: Text, inner_key: Text) -> Bool {
  any outer in sentence.marks {
    any inner in sentence.marks {
      outer.span.surrounds(inner.span)
        and sentence.line.key(outer.span) == outer_key
        and sentence.line.key(inner.span) == inner_key
    }
  }
}

spec fn has_span(marks: [Mark], span: Span) -> Bool {
  any mark in marks { mark.span == span }
}

// Whether these are, word for word, a phrase that's labelled somewhere.
pub spec fn repeats_a_phrase(span: Span, line: Line, project: Project) -> Bool {
  span.to <= line.words.size and any other in project.sentences {
    any mark in other.marks {
      other.line.words[mark.span.from..mark.span.to].map(word => word.folded)
        == line.words[span.from..span.to].map(word => word.folded)
    }
  }
}

// Whether these words are inside a labelled phrase, and have never been labelled inside that
// phrase.
pub spec fn is_only_a_part(span: Span, sentence: Sentence, project: Project) -> Bool {
  any outer in sentence.marks {
    outer.span != span
      and outer.span.from <= span.from
      and span.to <= outer.span.to
      and not is_nested(project, sentence.line.key(outer.span), sentence.line.key(span))
  }
}

pub spec fn Lexicon.lacks_nesting(self, sentence: Sentence, span: Span) -> Bool {
  any outer in sentence.marks {
    outer.span.surrounds(span)
      and not @nestings.has((sentence.line.key(outer.span), sentence.line.key(span)))
  }
}

// What the lexicon says about a sentence is what a search of the whole project would.
pub proof fn Lexicon.agrees_with(self, project: Project, sentence: Sentence) {
  require @describes(project)
  claim every key: Text { @is_ordinary(key) == has_ordinary_label(project, key) }
  claim every span: Span {
    @lacks_nesting(sentence, span) == is_only_a_part(span, sentence, project)
  }

  claim every span: Span {
    if repeats_a_phrase(span, sentence.line, project) { @knows(sentence.line, span) }
  }
}

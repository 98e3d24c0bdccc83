// What a sentence's tags have to be, spelled out apart from the code that writes them, and the
// proofs of what they tell a reader.
import ./labels { Labels }
import ./sentence { Mark, Sentence }
import ./tags { Nesting }

pub spec fn spelled_tags(sentence: Sentence, labels: Labels, nesting: Nesting) -> [u8] {
  range_list(0, sentence.line.words.size)
    .flat_map(word => spelled_line(sentence, labels, nesting, word))
}

pub spec fn spelled_line(sentence: Sentence, labels: Labels, nesting: Nesting, word: Int) -> [u8] {
  bytes = sentence.line.words.get(word) else return []
  text = sentence.line.text[bytes.start..bytes.end]
  text + "\t" + spelled_tag(phrases_over(sentence, nesting, word), word, labels) + "\n"
}

pub spec fn spelled_tag(phrases: [Mark], word: Int, labels: Labels) -> [u8] {
  if phrases.is_empty() { return "O" }
  phrases.map(mark => spelled_part(mark, word, labels)).join("|")
}

spec fn spelled_part(mark: Mark, word: Int, labels: Labels) -> [u8] {
  label = labels.all.first_where(it => it.id == mark.label) else return []
  (if word == mark.span.from { "B-" } else { "I-" }) + label.name.replace(" ", "_")
}

// The phrases that a word's tag names, in the order that it names them.
spec fn phrases_over(sentence: Sentence, nesting: Nesting, word: Int) -> [Mark] {
  ordered_phrases(sentence, nesting).filter(mark => mark.span.has(word))
}

pub spec fn ordered_phrases(sentence: Sentence, nesting: Nesting) -> [Mark] {
  sentence.marks
    .filter(mark => is_tagged(mark, sentence, nesting))
    .sorted_by(mark => mark.span.order())
}

pub spec fn is_tagged(mark: Mark, sentence: Sentence, nesting: Nesting) -> Bool {
  nesting == :joined or every other in sentence.marks { not other.span.surrounds(mark.span) }
}

// A tag names labelled phrases that hold its word, each once, from the outside in.
pub proof fn tags_name_their_phrases(sentence: Sentence, nesting: Nesting, word: Int) {
  spec named = phrases_over(sentence, nesting, word)
  claim every mark in named {
    sentence.marks.has(mark) and mark.span.from <= word < mark.span.to
  }

  claim every inner in 0..named.size {
    every outer in 0..inner { named[outer].span.surrounds(named[inner].span) }
  }

  // "Every level" names them all, and "Outermost only" names the one that holds the others.
  claim every mark in sentence.marks {
    if mark.span.from <= word < mark.span.to {
      match nesting {
        :joined => named.has(mark)
        :outermost => named.size == 1 and named[0].span.contains(mark.span)
      }
    }
  }

  tagged_in_order(sentence, nesting)
  prove is_nested_in_order(named)
  prove every mark in named {
    is_tagged(mark, sentence, nesting) and sentence.marks.has(mark)
  }

  prove if nesting == :outermost and named.size > 1 { named[0].span.surrounds(named[1].span) }
  prove every mark in sentence.marks {
    any outer in sentence.marks {
      is_tagged(outer, sentence, nesting) and outer.span.contains(mark.span)
    }
  } by {
    has_outermost(sentence, mark)
  }
}

// An I continues the phrase that has the same place in the tag before it, so a reader can tell
// where each phrase ends, even among others with the same label.
pub proof fn phrases_keep_their_level(sentence: Sentence, nesting: Nesting, word: Size) {
  claim every level, mark in phrases_over(sentence, nesting, word) {
    word == mark.span.from or phrases_over(sentence, nesting, word - 1).get(level) == mark
  }

  levels_are_kept(ordered_phrases(sentence, nesting), word)
}

spec fn is_nested_in_order(marks: [Mark]) -> Bool {
  every later in 0..marks.size {
    every earlier in 0..later {
      marks[earlier].span.surrounds(marks[later].span)
        or marks[earlier].span.to <= marks[later].span.from
    }
  }
}

proof fn tagged_in_order(sentence: Sentence, nesting: Nesting) {
  claim is_nested_in_order(ordered_phrases(sentence, nesting))
}

proof fn has_outermost(sentence: Sentence, mark: Mark) {
  require sentence.marks.has(mark)
  claim any outer in sentence.marks {
    is_tagged(outer, sentence, :outermost) and outer.span.contains(mark.span)
  }

  decreases sentence.line.words.size - mark.span.length()

  if sentence.marks.first_where(it => it.span.surrounds(mark.span)) is some(outer) {
    has_outermost(sentence, outer)
  }
}

proof fn levels_are_kept(marks: [Mark], word: Size) {
  require is_nested_in_order(marks)
  claim every level, mark in marks.filter(it => it.span.has(word)) {
    word == mark.span.from or marks.filter(it => it.span.has(word - 1)).get(level) == mark
  }

  if marks.size > 0 { levels_are_kept(marks[1..], word) }
}

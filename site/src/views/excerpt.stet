// A run of a sentence's words, with those that have a label tinted in its color.
import ../rules/sentence { Mark, Sentence }
import ../state/workspace

pub view Excerpt(sentence: Sentence, from: Size, to: Size) {
  for at in from..to {
    space = if sentence.line.has_space_after(at) and at + 1 < to { " " } else { "" }
    if innermost_mark(sentence, at) is some(mark) {
      label = workspace.project.labels.get(mark.label)
      goes_on = sentence.marks.any(it => it.span.has(at) and it.span.has(at + 1))
      <span class="tinted ink-{label.color}" title={label.name}>
        {sentence.line.word(at)}
        if goes_on { {space} }
      </span>
      if not goes_on { {space} }
    } else {
      "{sentence.line.word(at)}{space}"
    }
  }
}

fn innermost_mark(sentence: Sentence, word: Int) -> Mark? {
  sentence.marks.filter(mark => mark.span.has(word)).min_by(mark => mark.span.length())
}

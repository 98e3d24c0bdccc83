// Under the open sentence: how its phrases have been treated in other places.
import icons { Icon }
import ../rules/phrase { Occurrence, Phrase, Treatment }
import ../state/editor
import ../state/screens
import ../state/workspace
import ./concordance { Concordance, describe }

pub view Elsewhere() {
  <div class="warnings" aria-live="polite">
    for phrase in workspace.inconsistent {
      here =
        phrase.occurrences.filter(it => it.sentence == editor.sentence_index and it.is_compared())
      for occurrence in here key occurrence.span.from {
        <Warning phrase={phrase} here={occurrence}/>
      }
    }
  </div>
  if selected_phrase() is some(phrase) {
    <article class="sheet" key={phrase.id}>
      <h2 class="phrase">{phrase.text} " " <small>"across your sentences"</small></h2>
      <Concordance phrase={phrase}/>
    </article>
  } else {
    <p class="muted nothing">"Select a labelled or proposed phrase to see where else it occurs."</p>
  }
}

fn selected_phrase() -> Phrase? {
  span = editor.enclosing?.mark.span else editor.selected
  try workspace.survey.phrases.get(editor.sentence.line.key(span))
}

view Warning(phrase: Phrase, here: Occurrence) {
  others = phrase.groups().filter(it => it.is_compared() and it.treatment != here.treatment)
  tallies =
    others.map(it => "{in_words(it.treatment)} {how_often(it.occurrences.size)}").join(" and ")

  <button class="plain disagreement" on.click={screens.show_occurrence(here)}>
    <Icon name={icons.triangle_alert}/>
    <span>
      <strong>{editor.sentence.line.phrase(here.span)}</strong>
      " is {in_words(here.treatment)} here, but {tallies} elsewhere."
    </span>
  </button>
}

fn in_words(treatment: Treatment) -> Text {
  match treatment {
    :unlabelled => "left unlabelled"
    :other_edges => "partly labelled"
    else => "labelled {describe(treatment)}"
  }
}

fn how_often(count: Int) -> Text {
  match count {
    1 => "once"
    2 => "twice"
    else => "{count} times"
  }
}

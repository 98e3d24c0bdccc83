// All the sentences, with how far the analyst has got through them.
import browser
import icons { Icon }
import ../state/cursor
import ../state/editor
import ../state/importing
import ../state/screens
import ../state/search
import ../state/workspace
import ./excerpt { Excerpt }

// From this width the list has a column of its own. The media queries in labelling.css and
// sentence_list.css have to agree.
const two_columns_from_rem = 52

pub view SentenceList() {
  live total = workspace.project.sentences.size
  live read_count = workspace.project.sentences.count(it => it.is_read)

  task follow_open_sentence {
    restart on editor.sentence_index

    // In one column, scrolling the screen would leave the sentence behind. `reveal_row` always does
    // that, and `scroll_to_row` does if the list has no scrolling of its own.
    await next_draw()
    list = document.query_selector("#sentences") else return
    if Window.matches_media("(width >= {two_columns_from_rem}rem)") {
      Window.reveal_row("sentences", "{editor.sentence_index}")
    } else if list.scroll_height > list.client_height {
      Window.scroll_to_row("sentences", "{editor.sentence_index}", 0.0)
    }
  }

  <aside aria-label="Sentences">
    <header class="row">
      <h2>"{@read_count.with_commas()} of {@total.with_commas()} read"</h2>
      <button class="small end" on.click={importing.begin()}>
        <Icon name={icons.plus}/>"Add sentences"
      </button>
    </header>
    <progress aria-label="Sentences read" max={@total} value={@read_count}></progress>
    <input
      id="search"
      type="search"
      aria-label="Find a sentence"
      placeholder="Find a sentence"
      value={search.text}
      on.input={search.set_text(value)}
      on.keydown.enter={if search.found.first() is some(at) { open(at) }}
      on.keydown.escape={
        search.set_text("")
        screens.focus_sentence()
        cursor.reveal_selection()
      }
    />
    if search.found.is_empty() { <p class="muted">"No sentence has those words."</p> }
    <ol id="sentences">
      for at in search.found row_height 60 { <Row at={at}/> }
    </ol>
  </aside>
}

fn open(at: Int) {
  cursor.open(at)
  screens.focus_sentence()
}

// The up and down arrows reach every row, so Tab doesn't have to go through hundreds of them.
view Row(at: Int) {
  sentence = workspace.project.sentences.get(at) else return
  waiting = workspace.survey.proposals[at].size

  <li>
    <button
      class="plain"
      tabindex="-1"
      aria-current={at == editor.sentence_index}
      on.click={open(at)}
    >
      <span class="place">"{at + 1}"</span>
      <span class="sentence" dir="auto">
        <Excerpt sentence={sentence.value} from={0} to={sentence.line.words.size}/>
      </span>
      if sentence.is_read {
        <span class="tick" role="img" aria-label="Has been read"><Icon name={icons.check}/></span>
      } else if waiting > 0 {
        <span class="waiting" title={waiting.with_noun("proposal", "proposals")}>"{waiting}"</span>
      }
    </button>
  </li>
}

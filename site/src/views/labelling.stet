// The screen where sentences are labelled.
import browser
import icons { Icon }
import page
import ../state/cursor
import ../state/importing
import ../state/workspace
import ./elsewhere { Elsewhere }
import ./sentence_list { SentenceList }
import ./stage { Stage }

pub view LabelScreen() {
  if workspace.project.sentences.is_empty() {
    <NoSentences/>
  } else {
    <main class="desk">
      <div class="bench">
        if importing.is_sample { <SampleNote/> }
        <Stage/>
        <KeepSelectionInSight/>
        <Elsewhere/>
      </div>
      <SentenceList/>
    </main>
  }
}

view KeepSelectionInSight() {
  task scroll_to_selection {
    restart on cursor.reveal_count

    // By then the focus has moved, and the words have made room for their brackets' names.
    _ = await Window.next_frame()
    selection = cursor.current.selection
    (anchor, head) = ("#word-{selection.anchor}", "#word-{selection.head}")
    if is_in_sight("{anchor} .text") and is_in_sight("{head} .text") { return }

    // Each of these scrolls as little as it can, so where they can't all fit, the later ones win.
    // A word's box has its brackets too.
    for part in [".stage", anchor, head, "{anchor} .text", "{head} .text"] {
      document.query_selector(part)?.scroll_into_view(block: :nearest)
    }
  }
}

// In one column it's the screen that scrolls, and in two it's the bench.
fn is_in_sight(selector: Str) -> Bool {
  box = page.rect(selector) else return false
  [".screen", ".bench"].all(
    it => page.rect(it) is some(frame)
      and frame.y <= box.y
      and box.y + box.height <= frame.y + frame.height
  )
}

view SampleNote() {
  <p class="muted">
    "This is a sample to try. Dashed phrases are proposals, and Space accepts one. When you’re ready, "
    <button class="link" on.click={importing.begin()}>"paste your own sentences"</button>
    "."
  </p>
}

view NoSentences() {
  <main class="column">
    <div class="empty sheet">
      <Icon name={icons.clipboard_paste}/>
      <h2>"No sentences yet"</h2>
      <p>"Paste some anywhere on this page, one on each line."</p>
      <button class="primary" on.click={importing.begin()}>"Add sentences"</button>
    </div>
  </main>
}

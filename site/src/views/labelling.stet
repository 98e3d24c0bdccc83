// The screen where sentences are labelled.
import icons { Icon }
import ../state/importing
import ../state/workspace
import ./elsewhere { Elsewhere }
import ./sentence_list { SentenceList }
import ./stage { Stage }

pub view LabelScreen() {
  if workspace.project.sentences.is_empty() {
    <NoSentences/>
  } else {
    <main class="desk">
      <div class="bench">
        if importing.is_sample { <SampleNote/> }
        <Stage/>
        <Elsewhere/>
      </div>
      <SentenceList/>
    </main>
  }
}

view SampleNote() {
  <p class="muted">
    "This is a sample to try. Dashed phrases are proposals, and Space accepts one. When you’re ready, "
    <button class="link" on.click={importing.begin()}>"paste your own sentences"</button>
    "."
  </p>
}

view NoSentences() {
  <main class="column">
    <div class="empty sheet">
      <Icon name={icons.clipboard_paste}/>
      <h2>"No sentences yet"</h2>
      <p>"Paste some anywhere on this page, one on each line."</p>
      <button class="primary" on.click={importing.begin()}>"Add sentences"</button>
    </div>
  </main>
}

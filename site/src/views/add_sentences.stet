// The dialog that takes pasted sentences, or a text file of them.
import uploads
import widgets/dialog
import ../state/importing
import ../state/screens
import ../state/workspace
import ./paste_report { PasteReport }

pub view AddSentences() {
  counts = importing.preview.counts
  has_report = importing.preview.has_records or not importing.preview.omissions.is_empty()

  <dialog.Dialog class="roomy" aria-label="New sentences" on.close={screens.close_dialog()}>
    <form class.has-report={has_report} on.submit={importing.finish()}>
      <h2>"Add sentences"</h2>
      <uploads.DropZone on.files={for file in value { importing.read_file(file) }}>
        <label>
          "One sentence on each line"
          <textarea
            autofocus
            spellcheck="false"
            value={importing.draft}
            on.input={importing.set_draft(value)}
          ></textarea>
        </label>
      </uploads.DropZone>
      <p class="muted tally">
        if counts.repeats > 0 {
          "{counts.repeats.with_noun("repeat", "repeats")} will be skipped."
        } else {
          "Paste them here, or drop a text file. They never leave this browser."
        }
        if importing.lines.is_empty() { " This also takes the positions export, with its labels." }
      </p>
      <ReplaceChoice/>
      if has_report { <PasteReport/> }
      <footer>
        <uploads.FileButton
          class="ghost"
          accept=".txt,.jsonl,text/plain"
          on.files={for file in value { importing.read_file(file) }}
        >
          "Choose a file"
        </uploads.FileButton>
        <button type="button" on.click={importing.cancel()}>"Cancel"</button>
        <button class="primary" disabled={importing.preview.first_changed is none}>
          if counts.new_sentences == 0 and counts.taken > 0 {
            "Add {counts.taken.with_noun("entity", "entities")}"
          } else {
            "Add {counts.new_sentences.with_noun("sentence", "sentences")}"
          }
        </button>
      </footer>
    </form>
  </dialog.Dialog>
}

view ReplaceChoice() {
  count = workspace.project.sentences.size

  if count == 0 { return }
  <label>
    <input
      type="checkbox"
      checked={importing.replaces}
      on.change={importing.set_replaces(checked)}
    />
    if importing.is_sample {
      "Replace the sample"
    } else {
      "Replace my {count.with_noun("sentence", "sentences")}"
    }
  </label>
}

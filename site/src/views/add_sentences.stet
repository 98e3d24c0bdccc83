// The dialog that takes pasted sentences, or a text file of them.
import uploads
import widgets/dialog
import ../rules/project { lines_with_words }
import ../state/importing
import ../state/screens
import ../state/workspace

pub view AddSentences() {
  live new_count = importing.new_lines.size
  live repeat_count = lines_with_words(importing.draft).size - @new_count

  <dialog.Dialog class="roomy" aria-label="New sentences" on.close={screens.close_dialog()}>
    <form on.submit={importing.finish()}>
      <h2>"Add sentences"</h2>
      <uploads.DropZone on.files={for file in value { importing.read_file(file) }}>
        <label>
          "One sentence on each line"
          <textarea
            autofocus
            spellcheck="false"
            value={importing.draft}
            on.input={importing.set_draft(value)}
          ></textarea>
        </label>
      </uploads.DropZone>
      <p class="muted tally">
        if @repeat_count > 0 {
          "{@repeat_count.with_noun("repeat", "repeats")} will be skipped."
        } else {
          "Paste them here, or drop a text file. They never leave this browser."
        }
      </p>
      <ReplaceChoice/>
      <footer>
        <uploads.FileButton
          class="ghost"
          accept=".txt,text/plain"
          on.files={for file in value { importing.read_file(file) }}
        >
          "Choose a file"
        </uploads.FileButton>
        <button type="button" on.click={importing.cancel()}>"Cancel"</button>
        <button class="primary" disabled={@new_count == 0}>
          "Add {@new_count.with_noun("sentence", "sentences")}"
        </button>
      </footer>
    </form>
  </dialog.Dialog>
}

view ReplaceChoice() {
  count = workspace.project.sentences.size

  if count == 0 { return }
  <label>
    <input
      type="checkbox"
      checked={importing.replaces}
      on.change={importing.set_replaces(checked)}
    />
    if importing.is_sample {
      "Replace the sample"
    } else {
      "Replace my {count.with_noun("sentence", "sentences")}"
    }
  </label>
}

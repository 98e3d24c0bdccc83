// The dialog in which the selected words are corrected. It's modal, so no key in it labels, and
// only another tab can change the sentence or the selection under it.
import browser
import widgets/dialog
import widgets/toasts
import ../rules/project { CorrectionRefusal }
import ../rules/sentence_text { limit_wording }
import ../state/editor
import ../state/screens
import ../state/workspace

pub view Correction() {
  var opened_on = workspace.project
  var entered: Text = editor.sentence.line.phrase(editor.selected)
  var problem = ""

  task lapse {
    run while workspace.project != @opened_on

    toasts.show("Nothing was corrected, since another tab has changed your work.", kind: :warning)
    screens.close_dialog()
  }

  fn submit() {
    editor.correct(@entered) catch refusal {
      @problem = explained(refusal)
      Window.focus("corrected")
      return
    }

    screens.close_dialog()
  }

  <dialog.Dialog aria-label="Correction" on.close={screens.close_dialog()}>
    <form on.submit={submit()} on.input={@problem = ""}>
      <label>
        "Correct the selected words"
        <input
          id="corrected"
          autofocus
          autocapitalize="off"
          autocomplete="off"
          spellcheck="false"
          dir="auto"
          value={edit @entered}
          on.mount={element.select()}
        />
      </label>
      if not @problem.is_empty() { <p class="danger problem" role="alert">{@problem}</p> }
      <footer>
        <button type="button" on.click={screens.close_dialog()}>"Cancel"</button>
        <button class="primary">"Save correction"</button>
      </footer>
    </form>
  </dialog.Dialog>
}

fn explained(refusal: CorrectionRefusal) -> Text {
  match refusal {
    :no_words => "A correction needs at least one word. To drop a word, select its neighbour too."
    :line_ending => "A sentence can’t have a line ending in it."
    :splits(mark) => "The label on {editor.quoted(mark.span)} begins or ends between two of the selected words. Select fewer, or take it off first."
    :runs_into(mark) => "This would join two words, so the label on {editor.quoted(mark.span)} would begin or end inside one. Take it off first."
    :repeats(twin) =>
      "Sentence {twin + 1} already has exactly that text. You could delete one of the two."
    :too_long => "This would make the sentence too long. It can have {limit_wording}."
  }
}

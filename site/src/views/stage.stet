// The card that holds the open sentence, with a button for each of the main keys.
import icons { Icon }
import widgets/shortcuts { KeyCaps, Keys }
import ../state/commands { Action }
import ../state/editor
import ../state/screens
import ../state/workspace
import ./words { Words }

pub view Stage() {
  <section class="sheet stage" aria-label="Open sentence">
    <header class="row">
      <h2>"Sentence {editor.sentence_index + 1} of {workspace.project.sentences.size}"</h2>
      <label class="end">
        <input
          type="checkbox"
          checked={editor.sentence.is_read}
          on.change={
            editor.set_read(checked)
            screens.focus_sentence()
          }
        />
        "Read"
      </label>
      <KeyButton title="Correct" does={:open(:correction)} keys="f2" class="ghost small"/>
      <button
        class="ghost icon small"
        aria-label="Delete this sentence"
        data-tip="Delete this sentence"
        on.click={commands.hear_click(:delete_sentence, event)}
      >
        <Icon name={icons.trash}/>
      </button>
    </header>
    <div id="sentence" tabindex="0" role="application" aria-label={editor.sentence.line.text}>
      <Words line={editor.sentence.line} brackets={editor.brackets}/>
    </div>
    <p class="sr-only" aria-live="polite">
      "Selected: {editor.sentence.line.phrase(editor.selected)}"
    </p>
    <Guidance/>
    <div class="row label-keys">
      for label in workspace.project.labels.all {
        <button
          class="label-key ink-{label.color}"
          aria-label="Label as {label.name}"
          aria-pressed={editor.sentence.label_of(editor.selected) == label.id}
          on.click={commands.run(:label(label.id))}
        >
          <kbd class="inked">{label.shortcut}</kbd>
          {label.name}
        </button>
      }
      <button class="ghost" on.click={screens.open_dialog(:labels)}>
        <Icon name={icons.tags}/>
        if workspace.project.labels.all.is_empty() { "Add a label" } else { "Edit labels" }
      </button>
    </div>
    <Decisions/>
  </section>
}

view Guidance() {
  <p class="guidance" class.danger={editor.notice?.is_refusal == true} role="status">
    if editor.notice is some(notice) {
      {notice.text}
    } else {
      <KeyCaps keys="left"/>
      <KeyCaps keys="right"/>
      " move by word. Hold Shift to select several, and then press a label’s key."
    }
  </p>
}

view Decisions() {
  has_proposals = not editor.proposals.is_empty()
  removal = if editor.enclosing?.is_proposal == true { "Decline" } else { "Remove" }

  <footer class="row">
    <KeyButton
      title="Accept"
      does={:accept}
      keys="space"
      class="ghost"
      disabled={not has_proposals}
    />
    <KeyButton
      title="Accept all"
      does={:accept_all}
      keys="shift+space"
      class="ghost"
      disabled={not has_proposals}
    />
    <KeyButton
      title={removal}
      does={:remove}
      keys="backspace"
      class="ghost"
      disabled={editor.enclosing is none}
    />
    <KeyButton title="Done, next" does={:finish} keys="enter" class="primary end"/>
  </footer>
}

view KeyButton(title: Str, does: Action, keys: Keys, ...button) {
  <button aria-label={title} on.click={commands.hear_click(does, event)} ...>
    {title}
    <span class="wide-only"><KeyCaps keys={keys}/></span>
  </button>
}

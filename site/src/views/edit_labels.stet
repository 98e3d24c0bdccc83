// The dialog in which labels are added, changed and deleted.
import icons { Icon }
import unicode
import widgets/dialog
import ../rules/labels { Color, Label, LabelId, LabelKey, LabelName, color_count, max_name_length }
import ../state/label_set
import ../state/screens
import ../state/workspace

pub view EditLabels() {
  var edited_id: LabelId? = none

  live edited: Label? = workspace.project.labels.all.first_where(label => label.id == @edited_id)

  <dialog.Dialog aria-label="Labels" on.close={screens.close_dialog()}>
    <header class="row">
      <h2>"Labels"</h2>
      <button class="end" on.click={screens.close_dialog()}>"Close"</button>
    </header>
    <ul>
      for label in workspace.project.labels.all {
        <LabelRow label={label} on.pick={@edited_id = label.id}/>
      }
    </ul>
    <LabelForm
      key={(@edited, workspace.project.labels.all.size)}
      edited={@edited}
      on.done={@edited_id = none}
    />
  </dialog.Dialog>
}

view LabelRow(label: Label, on.pick) {
  <li class="row ink-{label.color}">
    <kbd class="inked">{label.shortcut}</kbd>
    <strong>{label.name}</strong>
    <small class="end">{workspace.project.uses_of(label.id).with_noun("phrase", "phrases")}</small>
    <button class="ghost icon small" aria-label="Edit {label.name}" on.click={on.pick()}>
      <Icon name={icons.pencil}/>
    </button>
    <button
      class="ghost icon small"
      aria-label="Delete {label.name}"
      on.click={label_set.delete(label)}
    >
      <Icon name={icons.trash}/>
    </button>
  </li>
}

// This adds a label, unless it's given one to edit.
view LabelForm(edited: Label?, on.done) {
  var name: Text = edited?.name else ""
  var typed_key: Text = edited?.shortcut else ""
  var color: Color = edited?.color else workspace.project.labels.rarest_color()
  var problem = ""

  live suggested_key: Text = workspace.project.labels.free_key_for(@name) else ""

  fn submit() {
    valid_name = LabelName.of(unicode.trim(@name)) else {
      @problem = "A name needs 1 to {max_name_length} letters, digits, spaces or hyphens."
      return
    }

    shortcut = LabelKey.of(
      if @typed_key.is_empty() { @suggested_key } else { @typed_key.lower_ascii() }
    ) else {
      @problem = "A key is one letter from A to Z, or one digit."
      return
    }

    id = edited?.id else workspace.project.labels.unused_id()
    label_set.put(Label { id, name: valid_name, shortcut, color: @color }) catch clash {
      @problem = match clash {
        :name_taken(owner) => "There’s already a label called {owner}."
        :key_taken(owner) => "{owner} already has that key."
      }

      return
    }

    on.done()
  }

  <form on.submit={submit()} on.input={@problem = ""}>
    <div class="fields">
      <label>
        "Name" <input autofocus autocomplete="off" placeholder="Organisation" value={edit @name}/>
      </label>
      <label>
        "Key"
        <input
          maxlength="1"
          autocomplete="off"
          placeholder={@suggested_key}
          value={edit @typed_key}
        />
      </label>
    </div>
    <div class="row" role="radiogroup" aria-label="Colour">
      for choice in 1..=color_count {
        <input
          type="radio"
          name="color"
          class="swatch ink-{choice}"
          aria-label="Colour {choice}"
          checked={@color == choice}
          on.change={@color = choice}
        />
      }
    </div>
    if not @problem.is_empty() { <p class="danger problem" role="alert">{@problem}</p> }
    <footer>
      if edited is none {
        <button class="primary">"Add label"</button>
      } else {
        <button type="button" on.click={on.done()}>"Cancel"</button>
        <button class="primary">"Save label"</button>
      }
    </footer>
  </form>
}

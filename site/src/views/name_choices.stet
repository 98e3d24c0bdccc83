// Asks what to do with each name in a paste that none of her labels has.
import ../rules/naming { Choice, Meaning, OtherName, allowed_name, meaning_of }
import ../state/importing
import ../state/workspace

pub view NameChoices() {
  <fieldset>
    <legend>"Names that aren’t your labels"</legend>
    <ul>
      for tag in importing.others.keys() row_height 48 { <NameRow tag={tag}/> }
    </ul>
  </fieldset>
}

view NameRow(tag: Text) {
  other = importing.others.get(tag) else return
  meaning = meaning_of(other.name, importing.others, importing.preview.labels())

  <li>
    <div>
      <bdi>{other.name}</bdi>
      <small class="muted">{note(other, meaning)}</small>
    </div>
    <select
      aria-label="Label for {other.name}"
      value={option_for(if meaning is :left_out(_) { :leave_out } else { other.choice })}
      on.change={importing.choose_label(tag, choice_for(value))}
    >
      <option
        value="new"
        disabled={allowed_name(other.name) is none or meaning == :left_out(:no_key)}
      >
        "A new label"
      </option>
      for label in workspace.project.labels.all {
        <option value={option_for(:own(label))}>{label.name}</option>
      }
      <option value="out">"Leave it out"</option>
    </select>
  </li>
}

fn option_for(choice: Choice) -> Text {
  match choice {
    :new_label => "new"
    :own(label) => "label {label.id}"
    :leave_out => "out"
  }
}

fn choice_for(option: Str) -> Choice {
  own = workspace.project.labels.all.first_where(label => option_for(:own(label)) == option)
  if own is some(label) { :own(label) } else if option == "new" { :new_label } else { :leave_out }
}

fn note(other: OtherName, meaning: Meaning) -> Text {
  if other.choice != :new_label { return "" }
  match meaning {
    :label(label) if importing.preview.labels().has(label.id) => "Its key will be {label.shortcut}."
    :label(_) => "None of its entities is taken, so it won’t be made."
    :left_out(:no_key) => "No key is left for a new label."
    :left_out(_) => "A label can’t have this name."
  }
}

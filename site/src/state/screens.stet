// Which screen is showing, and which dialog is over it.
import ../rules/phrase { Occurrence }
import ../rules/selection { Selection }
import ./cursor
import ./workspace

pub table Screen | title: Str {
  label          | "Label"
  consistency    | "Consistency"
  phrases        | "Phrases"
  export         | "Export"
}

pub type Dialog = add_sentences | correction | labels | help | palette

pub var current = Screen.label
pub var dialog: Dialog? = none

pub live is_editing = @current == :label and not workspace.project.sentences.is_empty()

// After a click on a control, Space, Enter and the arrows should go back to the sentence.
pub fn focus_sentence() {
  if @is_editing and @dialog is none { Window.focus("sentence") }
}

pub fn focus_search() {
  @current = :label
  Window.focus("search")
}

pub fn show(screen: Screen) { @current = screen }

pub fn show_occurrence(occurrence: Occurrence) {
  @current = :label
  cursor.open(occurrence.sentence)
  cursor.select(Selection.over(occurrence.span))
  focus_sentence()
}

pub fn open_dialog(wanted: Dialog) { @dialog = wanted }

pub fn close_dialog() {
  @dialog = none
  focus_sentence()
}

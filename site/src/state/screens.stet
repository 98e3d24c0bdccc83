// Which screen is showing.
import ../rules/phrase { Occurrence }
import ../rules/selection { Selection }
import ./workspace

pub table Screen | title: Str {
  label          | "Label"
  consistency    | "Consistency"
  export         | "Export"
}

pub var current = Screen.label

pub live is_editing = @current == :label and not workspace.project.sentences.is_empty()

// After a click on a control, Space, Enter and the arrows should go back to the sentence.
pub fn focus_sentence() {
  if @is_editing { Window.focus("sentence") }
}

pub fn show(screen: Screen) { @current = screen }

pub fn show_occurrence(occurrence: Occurrence) {
  @current = :label
  workspace.open(occurrence.sentence)
  workspace.select(Selection.over(occurrence.span))
  focus_sentence()
}

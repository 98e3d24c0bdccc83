// Which screen is showing.
import ../rules/phrase { Occurrence }
import ../rules/selection { Selection }
import ./workspace

pub table Screen | title: Str {
  label          | "Label"
  consistency    | "Consistency"
}

pub var current = Screen.label

pub fn show(screen: Screen) { @current = screen }

pub fn show_occurrence(occurrence: Occurrence) {
  @current = :label
  workspace.open(occurrence.sentence)
  workspace.select(Selection.over(occurrence.span))
  Window.focus("sentence")
}

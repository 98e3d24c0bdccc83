// Sentences on their way into the project.
import widgets/toasts
import ../rules/project { Project }
import ../rules/sample { has_sample_sentences }
import ./screens
import ./workspace

// This outlasts the dialog, so that a stray Escape doesn't lose a long paste.
pub var draft = ""

// The tick for replacing is given for one project, and comes off if another tab changes that.
var to_replace: Project? = none
pub live replaces = @to_replace == workspace.project

// The project that the draft would be added to.
live base = if @replaces { workspace.project.without_sentences() } else { workspace.project }

pub live new_lines = @base.new_lines(@draft)
pub live is_sample = has_sample_sentences(workspace.project)

pub fn begin() {
  set_replaces(@is_sample)
  screens.open_dialog(:add_sentences)
}

pub fn set_draft(text: Str) { @draft = text }

pub fn set_replaces(is_wanted: Bool) {
  @to_replace = if is_wanted { workspace.project } else { none }
}

pub fn add_to_draft(text: Str) {
  lines = text.trim_prefix("\u{feff}")
  @draft = if @draft.is_empty() { lines } else { "{@draft}\n{lines}" }
}

pub action read_file(file: File) {
  queue if running

  if await Files.read_text(file) is some(text) {
    add_to_draft(text)
  } else {
    toasts.show("That file couldn’t be read as UTF-8 text.", kind: :error)
  }
}

// A file that's still being read is stopped too, or its text would be there the next time.
pub fn cancel() {
  read_file.stop()
  @draft = ""
  screens.close_dialog()
}

pub fn finish() {
  if @new_lines.is_empty() { return }
  var project = @base
  first_new = project.sentences.size
  for line in @new_lines { project.add_sentence(line) }
  workspace.commit(project)
  workspace.open(first_new)
  @draft = ""
  screens.show(:label)
  screens.close_dialog()
}

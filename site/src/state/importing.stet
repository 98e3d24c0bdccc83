// Sentences on their way into the project.
import widgets/toasts
import ../rules/fitting { likeliest_unit }
import ../rules/intake { Choices }
import ../rules/naming { Choice, other_names }
import ../rules/positions { Unit }
import ../rules/preview { Preview }
import ../rules/project { Project }
import ../rules/records { read_paste }
import ../rules/sample { has_sample_sentences }
import ./cursor
import ./screens
import ./workspace

// This outlasts the dialog, so that a stray Escape doesn't lose a long paste.
pub var draft = ""

// Her choices about the draft's records last as long as it does.
pub var chosen_unit: Unit? = none
pub var marks_read = true
var chosen_labels = Map<Text, Choice>()

// The tick for replacing is given for one project, and comes off if another tab changes that.
var to_replace: Project? = none
pub live replaces = @to_replace == workspace.project

// The project that the draft would be added to.
live base = if @replaces { workspace.project.without_sentences() } else { workspace.project }

pub live lines = read_paste(@draft)
pub live unit = @chosen_unit else likeliest_unit(@lines)
pub live others = other_names(@lines, @base.labels, @chosen_labels)

pub live preview =
  Preview(@base, @lines, Choices { unit: @unit, others: @others, marks_read: @marks_read })

pub live is_sample = has_sample_sentences(workspace.project)

pub fn begin() {
  set_replaces(@is_sample)
  screens.open_dialog(:add_sentences)
}

pub fn set_draft(text: Str) { @draft = text }

pub fn choose_unit(wanted: Unit) { @chosen_unit = wanted }

pub fn choose_label(tag: Str, choice: Choice) { @chosen_labels[tag] = choice }

pub fn set_marks_read(is_wanted: Bool) { @marks_read = is_wanted }

pub fn set_replaces(is_wanted: Bool) {
  @to_replace = if is_wanted { workspace.project } else { none }
}

pub fn add_to_draft(text: Str) {
  added = text.trim_prefix("\u{feff}")
  @draft = if @draft.is_empty() { added } else { "{@draft}\n{added}" }
}

pub action read_file(file: File) {
  queue if running

  if await Files.read_text(file) is some(text) {
    add_to_draft(text)
  } else {
    toasts.show("That file couldn’t be read as UTF-8 text.", kind: :error)
  }
}

// A file that's still being read is stopped too, or its text would be there the next time.
pub fn cancel() {
  read_file.stop()
  forget_draft()
  screens.close_dialog()
}

pub fn finish() {
  first_changed = @preview.first_changed else return
  workspace.commit(@preview.added())
  forget_draft()
  cursor.open(first_changed)
  screens.show(:label)
  screens.close_dialog()
}

fn forget_draft() {
  @draft = ""
  @chosen_unit = none
  @marks_read = true
  @chosen_labels = Map()
}

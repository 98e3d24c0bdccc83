// The project that's open, the analyst's place in it, and what she can undo.
import extra/undo
import ../rules/project { Project }
import ../rules/sample { sample_project }
import ../rules/selection { Selection }
import ../rules/survey { Survey }
import ./saving { browser_save }

pub data Cursor { sentence: Size = 0, selection: Selection = Selection {} }

// Undo and Redo go back to where a change was made, so that she can see what they did. A change to
// the selected words leaves others in their place, which are `reworded`.
data Version { project: Project, made_at: Cursor = Cursor {}, reworded: Selection? = none }

live save = browser_save(on.outside_change: start_over(value))

var version = Version { project: @save.load() }
var history = undo.History<Version>.new(max_steps: 200)
var wanted_cursor = Cursor {}

// How often the selection has been asked into sight. The cursor can't tell that, since she may have
// scrolled away and then pressed a key that leaves it where it is.
pub var reveal_count = 0

pub live project = @version.project
pub live survey = Survey(@project)
pub live inconsistent = @survey.inconsistent()
pub live cursor = @wanted_cursor.kept_within(@project)
pub live can_undo = @history.can_undo()
pub live can_redo = @history.can_redo()
pub live save_problem = @save.problem
pub live refused_saves = @save.refused
pub live is_untouched_sample = @project == sample_project()

// Undo starts over, or it would erase what the other tab did.
fn start_over(take theirs: Project) {
  @version = Version { project: theirs }
  @history.clear()
}

// The sentence that a cursor was in may since have been deleted or replaced.
fn Cursor.kept_within(self, project: Project) -> Cursor {
  if project.sentences.is_empty() { return Cursor {} }
  sentence = min(@sentence, project.sentences.size - 1)
  fits = @selection.span().to <= project.sentences[sentence].line.words.size
  Cursor { sentence, selection: if fits { @selection } else { Selection {} } }
}

task start_at_first_unread { open_first_unread() }

pub fn open_first_unread() {
  open(@project.sentences.find_where(it => not it.is_read) else 0)
}

// Goes to a sentence, and selects its first proposal if it has one.
pub fn open(sentence: Int) {
  proposals = @survey.proposals.get(sentence) else return
  selection = proposals.first().map(it => Selection.over(it.span)) else Selection {}
  go_to(Cursor { sentence, selection })
}

pub fn select(selection: Selection) { go_to(Cursor { ..@cursor, selection }) }

// This never scrolls, which would move other words under the pointer.
pub fn select_by_pointer(selection: Selection) { @wanted_cursor = Cursor { ..@cursor, selection } }

fn go_to(wanted: Cursor) {
  @wanted_cursor = wanted
  reveal_selection()
}

pub fn reveal_selection() { @reveal_count += 1 }

// Every change to the project comes through here, and is one step for Undo.
pub fn commit(take changed: Project, reworded: Selection? = none) {
  if changed == @project { return }
  next = Version { project: changed, made_at: @cursor, reworded }
  @history.record(replace(edit @version, next))
  @save.write(@project)
}

pub fn undo_change() {
  made_at = @version.made_at
  if not @history.undo(edit @version) { return }
  go_to(made_at)
  @save.write(@project)
}

pub fn redo_change() {
  if not @history.redo(edit @version) { return }
  go_to(Cursor { ..@version.made_at, selection: @version.reworded else @version.made_at.selection })
  @save.write(@project)
}

// The project that's open, and what she can undo.
import extra/undo
import ../rules/project { Project }
import ../rules/sample { sample_project }
import ../rules/selection { Selection }
import ../rules/survey { Survey }
import ./cursor { Cursor }
import ./saving { browser_save }

// Undoing or redoing the change that made a version moves the cursor, so that she can see what was
// done.
data Version { project: Project, undo_at: Cursor = Cursor {}, redo_at: Cursor = Cursor {} }

live save = browser_save(on.outside_change: start_over(value))
pub live save_problem = @save.problem
pub live refused_saves = @save.refused

var version = Version { project: @save.load() }
var history = undo.History<Version>.new(max_steps: 200)
pub live can_undo = @history.can_undo()
pub live can_redo = @history.can_redo()

pub live project = @version.project
pub live survey = Survey(@project)
pub live inconsistent = @survey.inconsistent()
pub live is_untouched_sample = @project == sample_project()

// Undo starts over, or it would erase what the other tab did.
fn start_over(take theirs: Project) {
  @version = Version { project: theirs }
  @history.clear()
}

// Every change to the project comes through one of these two, and is one step for Undo.
pub fn commit(take changed: Project) { record(changed, cursor.current) }

// This is for a change that leaves other words where the selected ones were.
pub fn commit_and_select(take changed: Project, selection: Selection) {
  after = Cursor { ..cursor.current, selection }
  record(changed, after)
  cursor.go_to(after)
}

fn record(take changed: Project, after: Cursor) {
  if changed == @project { return }
  next = Version { project: changed, undo_at: cursor.current, redo_at: after }
  @history.record(replace(edit @version, next))
  @save.write(@project)
}

pub fn undo_change() {
  undo_at = @version.undo_at
  if not @history.undo(edit @version) { return }
  cursor.go_to(undo_at)
  @save.write(@project)
}

pub fn redo_change() {
  if not @history.redo(edit @version) { return }
  cursor.go_to(@version.redo_at)
  @save.write(@project)
}

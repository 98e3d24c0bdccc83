// The project that's open, and what she can undo.
import extra/undo
import ../rules/project { Project }
import ../rules/sample { sample_project }
import ../rules/selection { Selection }
import ../rules/survey { Survey }
import ./cursor { Cursor }
import ./saving { browser_save }

// Undo and Redo go back to where a change was made, so that she can see what they did. A change to
// the selected words leaves others in their place, which are `reworded`.
data Version { project: Project, made_at: Cursor = Cursor {}, reworded: Selection? = none }

live save = browser_save(on.outside_change: start_over(value))

var version = Version { project: @save.load() }
var history = undo.History<Version>.new(max_steps: 200)

pub live project = @version.project
pub live survey = Survey(@project)
pub live inconsistent = @survey.inconsistent()
pub live can_undo = @history.can_undo()
pub live can_redo = @history.can_redo()
pub live save_problem = @save.problem
pub live refused_saves = @save.refused
pub live is_untouched_sample = @project == sample_project()

// Undo starts over, or it would erase what the other tab did.
fn start_over(take theirs: Project) {
  @version = Version { project: theirs }
  @history.clear()
}

// Every change to the project comes through here, and is one step for Undo.
pub fn commit(take changed: Project, reworded: Selection? = none) {
  if changed == @project { return }
  next = Version { project: changed, made_at: cursor.current, reworded }
  @history.record(replace(edit @version, next))
  @save.write(@project)
}

pub fn undo_change() {
  made_at = @version.made_at
  if not @history.undo(edit @version) { return }
  cursor.go_to(made_at)
  @save.write(@project)
}

pub fn redo_change() {
  if not @history.redo(edit @version) { return }
  cursor.go_to(Cursor {
    ..@version.made_at,
    selection: @version.reworded else @version.made_at.selection,
  })

  @save.write(@project)
}

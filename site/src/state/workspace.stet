// The project that's open, the analyst's place in it, and what she can undo.
import json
import router
import storage
import tab
import extra/undo
import ../rules/project { Project }
import ../rules/sample { sample_project }
import ../rules/saved { Saved }
import ../rules/selection { Selection }
import ../rules/survey { Survey }

pub data Cursor { sentence: Size = 0, selection: Selection = Selection {} }

// Undo and Redo go back to where a change was made, so that she can see what they did. A change to
// the selected words leaves others in their place, which are `reworded`.
data Version { project: Project, made_at: Cursor = Cursor {}, reworded: Selection? = none }

const storage_key = "project"

// Unlike the usual area, :unsent keeps the last minute's work if the browser crashes.
live store = storage.slot(
  storage_key,
  Saved.of(sample_project()),
  from_text: read_saved,
  area: :unsent,
  shows_notice: false,
  on.outside_change: take_outside_change(),
)

// The slot reports only the changes that it can read.
live other_tabs = storage.watch(storage_key, on.outside_change: catch_up())

var version = stored_version()
var history = undo.History<Version>.new(max_steps: 200)
var wanted_cursor = Cursor {}

// How often the selection has been asked into sight. The cursor can't tell that, since she may have
// scrolled away and then pressed a key that leaves it where it is.
pub var reveal_count = 0

// The save that this tab's project grew from, which is the only one that it may write over.
var known_save = stored_text()

// Whether this tab and another have each made changes that the other lacks. It lasts until a
// reload.
pub var has_diverged = false

// The saves that couldn't be read, exactly as they were stored, with the latest first.
pub var refused_saves = find_refused_saves()

pub live project = @version.project
pub live survey = Survey(@project)
pub live inconsistent = @survey.inconsistent()
pub live cursor = @wanted_cursor.kept_within(@project)
pub live can_undo = @history.can_undo()
pub live can_redo = @history.can_redo()
pub live has_save_failed = @store.has_failed
pub live is_save_unreadable = @store.is_unreadable
pub live is_untouched_sample = @project == sample_project()

// The slot keeps a copy of any text that this refuses, so a damaged save isn't written over.
fn read_saved(text: Str) -> Saved? {
  saved = try json.try_decode<Saved>(text)
  if saved.restored() is none { none } else { saved }
}

fn stored_version() -> Version {
  Version { project: @store.value.restored() else panic("read_saved let a damaged save through") }
}

// Undo starts over, or it would erase what the other tab did.
fn take_outside_change() {
  if @has_diverged { return }
  @version = stored_version()
  @known_save = stored_text()
  @history.clear()
}

// A tab that's frozen, or kept for the Back button, doesn't hear what other tabs save.
task catch_up_on_waking {
  run while tab.visible

  catch_up()
}

fn catch_up() {
  @store.read_again()
  @refused_saves = find_refused_saves()
}

task guard_unsaved_work {
  run while @has_save_failed or @has_diverged

  await router.ask_before_leaving("Your latest work isn’t saved. Leave anyway?")
}

fn save() {
  if stored_text() is some(text) and text != @known_save { @has_diverged = true }
  if @has_diverged { return }
  @store.set(Saved.of(@project))
  @known_save = stored_text()
}

fn stored_text() -> Text? { Storage.get(:unsent, storage_key) }

// The slot leaves a refused text where it is until the next save. It then sets it aside under
// "project.unread", or if that's taken, under "project.unread.2" and so on.
fn find_refused_saves() -> List<Text> {
  keys = Storage.keys(:unsent).filter(key => key.starts_with("{storage_key}.unread"))
  var texts = List<Text>()
  if @store.is_unreadable and stored_text() is some(text) { texts.push(text) }
  for key in reverse keys.sorted_by(it => (it.size, it[..])) {
    if Storage.get(:unsent, key) is some(text) { texts.push_unique(text) }
  }

  texts
}

// The sentence that a cursor was in may since have been deleted or replaced.
fn Cursor.kept_within(self, project: Project) -> Cursor {
  if project.sentences.is_empty() { return Cursor {} }
  sentence = min(@sentence, project.sentences.size - 1)
  fits = @selection.span().to <= project.sentences[sentence].line.words.size
  Cursor { sentence, selection: if fits { @selection } else { Selection {} } }
}

task start_at_first_unread { open_first_unread() }

pub fn open_first_unread() {
  open(@project.sentences.find_where(it => not it.is_read) else 0)
}

// Goes to a sentence, and selects its first proposal if it has one.
pub fn open(sentence: Int) {
  proposals = @survey.proposals.get(sentence) else return
  selection = proposals.first().map(it => Selection.over(it.span)) else Selection {}
  go_to(Cursor { sentence, selection })
}

pub fn select(selection: Selection) { go_to(Cursor { ..@cursor, selection }) }

// This never scrolls, which would move other words under the pointer.
pub fn select_by_pointer(selection: Selection) { @wanted_cursor = Cursor { ..@cursor, selection } }

fn go_to(wanted: Cursor) {
  @wanted_cursor = wanted
  reveal_selection()
}

pub fn reveal_selection() { @reveal_count += 1 }

// Every change to the project comes through here, and is one step for Undo.
pub fn commit(take changed: Project, reworded: Selection? = none) {
  if changed == @project { return }
  next = Version { project: changed, made_at: @cursor, reworded }
  @history.record(replace(edit @version, next))
  save()
}

pub fn undo_change() {
  made_at = @version.made_at
  if not @history.undo(edit @version) { return }
  go_to(made_at)
  save()
}

pub fn redo_change() {
  if not @history.redo(edit @version) { return }
  go_to(Cursor { ..@version.made_at, selection: @version.reworded else @version.made_at.selection })
  save()
}

// The project's save in the browser, which every tab shares.
//
// A tab may write only over the save that its own project grew from, or where there's none. It
// takes up what another tab saves as soon as it hears of it, unless its own last write failed. If
// it finds some other save there when it comes to write, the two have diverged, and it neither
// writes nor takes up anything until a reload.
import json
import router
import storage
import tab
import ../rules/project { Project }
import ../rules/sample { sample_project }
import ../rules/saved { Saved }

pub type SaveProblem =
  // The save has changed since this tab last saw it, and this tab has changes too.
  | diverged
  // The browser wouldn't store the latest change.
  | failed
  // The save is damaged.
  | unreadable

const storage_key = "project"

// `on.outside_change` is given the project that another tab has saved.
pub helper browser_save(on.outside_change: Project) {
  // Unlike the usual area, :unsent keeps the last minute's work if the browser crashes.
  live slot = storage.slot(
    storage_key,
    Saved.of(sample_project()),
    from_text: read_saved,
    area: :unsent,
    shows_notice: false,
    on.outside_change: take_outside_change(),
  )

  // The slot reports only the changes that it can read.
  live other_tabs = storage.watch(storage_key, on.outside_change: catch_up())

  // The save that this tab's project grew from.
  var known_text = stored_text()
  var has_diverged = false

  // The saves that couldn't be read, exactly as they were stored, with the latest first.
  pub var refused = find_refused(@slot.is_unreadable)

  // Several can hold at once, and the worst for her work comes first. A tab that has diverged will
  // never save it, one whose write failed may yet, and with just a damaged save no write has gone
  // wrong.
  pub live problem: SaveProblem? = if @has_diverged {
    :diverged
  } else if @slot.has_failed {
    :failed
  } else if @slot.is_unreadable {
    :unreadable
  } else {
    none
  }

  // This is the sample if there's no save that can be read.
  pub fn load() -> Project {
    @slot.value.restored() else panic("read_saved let a damaged save through")
  }

  pub fn write(project: Project) {
    if stored_text() is some(text) and text != @known_text { @has_diverged = true }
    if @has_diverged { return }
    @slot.set(Saved.of(project))
    @known_text = stored_text()
  }

  fn take_outside_change() {
    if @has_diverged { return }
    on.outside_change(load())
    @known_text = stored_text()
  }

  fn catch_up() {
    @slot.read_again()
    @refused = find_refused(@slot.is_unreadable)
  }

  // A tab that's frozen, or kept for the Back button, doesn't hear what other tabs save.
  task catch_up_on_waking {
    run while tab.visible

    catch_up()
  }

  task guard_unsaved_work {
    run while @problem is some(:diverged | :failed)

    await router.ask_before_leaving("Your latest work isn’t saved. Leave anyway?")
  }
}

fn stored_text() -> Text? { Storage.get(:unsent, storage_key) }

// The slot keeps a copy of any text that this refuses, so a damaged save isn't written over.
fn read_saved(text: Str) -> Saved? {
  saved = try json.try_decode<Saved>(text)
  if saved.restored() is none { none } else { saved }
}

// The slot leaves a refused text where it is until the next save. It then sets it aside under
// "project.unread", or if that's taken, under "project.unread.2" and so on.
fn find_refused(is_stored_one_refused: Bool) -> List<Text> {
  keys = Storage.keys(:unsent).filter(key => key.starts_with("{storage_key}.unread"))
  var texts = List<Text>()
  if is_stored_one_refused and stored_text() is some(text) { texts.push(text) }
  for key in reverse keys.sorted_by(it => (it.size, it[..])) {
    if Storage.get(:unsent, key) is some(text) { texts.push_unique(text) }
  }

  texts
}

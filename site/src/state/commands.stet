// Everything that a key can do. The same list feeds the keys, the palette and the help sheet.
import page
import widgets/shortcuts { Command, Keys }
import ../rules/labels { LabelId, LabelKey }
import ../rules/selection { Step }
import ./cursor
import ./editor
import ./importing
import ./screens { Dialog, Screen }
import ./search
import ./workspace

pub type Action =
  | label(LabelId)
  | move(Step)
  | extend(Step)
  | next_phrase
  | previous_phrase
  | next_sentence
  | previous_sentence
  | accept
  | accept_all
  | remove
  | finish
  | delete_sentence
  | undo
  | redo
  | search
  | add_sentences
  | open(Dialog)
  | show(Screen)

// These decide one thing and leave the next in its place, so a held key or a double click would
// decide about something that nobody has looked at.
fn Action.moves_on(self) -> Bool {
  self is :accept | :accept_all | :remove | :finish | :delete_sentence
}

const editing = [
  command(:move(:forward), "Next word", "right"),
  command(:move(:back), "Previous word", "left"),
  command(:extend(:forward), "Select forwards", "shift+right"),
  command(:extend(:back), "Select backwards", "shift+left"),
  command(:move(:first), "First word", "home"),
  command(:move(:last), "Last word", "end"),
  command(:extend(:first), "Select to the start", "shift+home"),
  command(:extend(:last), "Select to the end", "shift+end"),
  command(:next_phrase, "Next phrase", "."),
  command(:previous_phrase, "Previous phrase", ","),
  command(:accept, "Accept the proposal", "space"),
  command(:accept_all, "Accept all in this sentence", "shift+space"),
  command(:remove, "Remove or decline", "backspace"),
  command(:open(:correction), "Correct the selected words", "f2"),
  command(:finish, "Mark as read, and go on", "enter"),
  command(:next_sentence, "Next sentence", "down"),
  command(:previous_sentence, "Previous sentence", "up"),
  command(:delete_sentence, "Delete this sentence", ""),
]

const anywhere = [
  command(:undo, "Undo", "mod+z"),
  command(:redo, "Redo", "mod+shift+z"),
  command(:search, "Find a sentence", "/"),
  command(:add_sentences, "Add sentences", "="),
  command(:open(:labels), "Edit labels", ";"),
  command(:open(:palette), "Find a command", "mod+k"),
  command(:open(:help), "Show the keys", "?"),
] + Screen.all.map(screen => command(:show(screen), "Go to {screen.title}", ""))

fn command(id: Action, label: Str, keys: Keys) -> Command<Action> { Command { id, label, keys } }

var listener = shortcuts.Listener()

live labelling = workspace.project.labels.all.map(
  label => command(:label(label.id), "Label as {label.name}", label.shortcut)
)

pub live all: List<Command<Action>> = @labelling + editing + anywhere
pub live available: List<Command<Action>> = if screens.is_editing { @all } else { anywhere }

pub fn hear(event: KeyEvent) {
  if is_for_focused_control(event) { return }
  wanted = @listener.press(as_meant(event), @available) else return
  if event.repeat and wanted.moves_on() { return }
  run(wanted)

  // A key that leaves the selection alone may still act on it, or add a bracket that moves it.
  if not anywhere.any(it => it.id == wanted) { cursor.reveal_selection() }
}

pub fn hear_click(wanted: Action, event: PointerEvent) {
  if event.click_count > 1 and wanted.moves_on() { screens.focus_sentence() } else { run(wanted) }
}

// Text that's pasted outside a field is taken to be new sentences.
pub fn hear_paste(event: TextEvent) {
  if screens.dialog is not none or event.text.is_blank() or event.in_text_field { return }
  event.prevent_default()
  importing.add_to_draft(event.text)
  importing.begin()
}

fn has_focus(selector: Str) -> Bool { page.rect(":is({selector}):focus") is not none }

fn is_for_focused_control(event: KeyEvent) -> Bool {
  match event.key {
    "Enter" | " " => has_focus("button, input")
    "ArrowLeft" | "ArrowRight" | "Home" | "End" => has_focus("[role=tab]")
    else => false
  }
}

fn as_meant(event: KeyEvent) -> KeyEvent {
  if event.ctrl or event.meta or event.alt { return event }

  // Shift is often still down from selecting when a label's key is pressed.
  if label_key(event) is some(key) { return KeyEvent { ..event, key, shift: false } }

  match event.key {
    "Delete" => KeyEvent { ..event, key: "Backspace" }
    "ArrowLeft" if is_right_to_left() => KeyEvent { ..event, key: "ArrowRight" }
    "ArrowRight" if is_right_to_left() => KeyEvent { ..event, key: "ArrowLeft" }
    else => event
  }
}

// Shift turns a digit into a sign. That's left alone if it's a shortcut, as Shift+7 is the only way
// to type "/" on a German keyboard.
fn label_key(event: KeyEvent) -> LabelKey? {
  if LabelKey.of(event.key.lower_ascii()) is some(key) { return key }
  if not event.shift or (editing + anywhere).any(it => it.keys == event.key) { return none }
  LabelKey.of(try event.code.strip_prefix("Digit"))
}

fn is_right_to_left() -> Bool { page.rect(".words:dir(rtl)") is not none }

pub fn run(wanted: Action) {
  match wanted {
    :label(id) => editor.label_selection(id)
    :move(step) => editor.move(step)
    :extend(step) => editor.extend(step)
    :next_phrase => editor.select_next_phrase()
    :previous_phrase => editor.select_previous_phrase()
    :next_sentence => search.open_next()
    :previous_sentence => search.open_previous()
    :accept => editor.accept_proposal()
    :accept_all => editor.accept_all_proposals()
    :remove => editor.remove_phrase()
    :finish => editor.finish_sentence()
    :delete_sentence => editor.delete_sentence()
    :undo => workspace.undo_change()
    :redo => workspace.redo_change()
    :search => return screens.focus_search()
    :add_sentences => importing.begin()
    :open(dialog) => screens.open_dialog(dialog)
    :show(screen) => screens.show(screen)
  }

  screens.focus_sentence()
}

// Which sentence is open, and which of its words are selected.
import ../rules/project { Project }
import ../rules/selection { Selection }
import ./workspace

pub data Cursor { sentence: Size = 0, selection: Selection = Selection {} }

var wanted = Cursor {}
pub live current = @wanted.kept_within(workspace.project)

// The sentence that a cursor was in may since have been deleted or replaced.
fn Cursor.kept_within(self, project: Project) -> Cursor {
  if project.sentences.is_empty() { return Cursor {} }
  sentence = min(@sentence, project.sentences.size - 1)
  fits = @selection.span().to <= project.sentences[sentence].line.words.size
  Cursor { sentence, selection: if fits { @selection } else { Selection {} } }
}

task start_at_first_unread { open_first_unread() }

pub fn open_first_unread() {
  open(workspace.project.sentences.find_where(it => not it.is_read) else 0)
}

// Goes to a sentence, and selects its first proposal if it has one.
pub fn open(sentence: Int) {
  proposals = workspace.survey.proposals.get(sentence) else return
  selection = proposals.first().map(it => Selection.over(it.span)) else Selection {}
  go_to(Cursor { sentence, selection })
}

pub fn select(selection: Selection) { go_to(Cursor { ..@current, selection }) }

// This never scrolls, which would move other words under the pointer.
pub fn select_by_pointer(selection: Selection) { @wanted = Cursor { ..@current, selection } }

pub fn go_to(target: Cursor) {
  @wanted = target
  reveal_selection()
}

// How often the selection has been asked into sight. The cursor can't tell that, since she may have
// scrolled away and then pressed a key that leaves it where it is.
pub var reveal_count = 0

pub fn reveal_selection() { @reveal_count += 1 }

// What's typed in "Find a sentence", and the sentences that it finds.
import text_search
import ./cursor
import ./editor
import ./screens
import ./workspace

pub var text = ""

// Their indexes in the project, in order. With no search, that's all of them.
pub live found = List
  .filled_by(workspace.project.sentences.size, at => at)
  .filter(
    at => @text.is_blank()
      or text_search.contains(workspace.project.sentences[at].line.text, @text.trim())
  )

// A search lasts only while its field is on the screen.
task end_search {
  run while not screens.is_editing

  @text = ""
}

pub fn set_text(typed: Str) { @text = typed }

pub fn open_next() {
  if @found.first_where(at => at > editor.sentence_index) is some(next) { cursor.open(next) }
}

pub fn open_previous() {
  if @found.last_where(at => at < editor.sentence_index) is some(previous) { cursor.open(previous) }
}

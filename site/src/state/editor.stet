// What the keys do to the sentence that's open.
import ../rules/brackets { Bracket, lay_out }
import ../rules/labels { LabelId }
import ../rules/selection { Selection, Step }
import ../rules/sentence { Decision, Mark, Sentence }
import ../rules/span { Span }
import ./cursor { Cursor }
import ./workspace

pub data Notice { text: Text, is_refusal: Bool }

// The latest notice, with the cursor and the sentence as they were when it was given.
var said: (Notice, Cursor, Sentence)? = none

pub live sentence_index = cursor.current.sentence
pub live selected = cursor.current.selection.span()

// Nothing draws or edits the blank sentence, which stands in while the project is empty.
pub live sentence = workspace.project.sentences.get(@sentence_index)?.value else Sentence("")
pub live proposals: List<Mark> = workspace.survey.proposals.get(@sentence_index) else []
pub live brackets = lay_out(@sentence.marks, @proposals)

// The shortest labelled or proposed phrase that holds the selection.
pub live enclosing: Bracket? =
  @brackets.filter(it => it.mark.span.contains(@selected)).min_by(it => it.mark.span.length())

// A notice goes as soon as anything moves or changes, since it may no longer be true.
pub live notice: Notice? = match @said {
  some((given, at, sentence)) if at == cursor.current and sentence == @sentence => given
  else => none
}

pub fn move(step: Step) {
  cursor.select(cursor.current.selection.moved(step, @sentence.line.words.size))
}

pub fn extend(step: Step) {
  cursor.select(cursor.current.selection.extended(step, @sentence.line.words.size))
}

pub fn select_next_phrase() {
  cursor.select(cursor.current.selection.next_of(@brackets.map(it => it.mark.span)))
}

pub fn select_previous_phrase() {
  cursor.select(cursor.current.selection.previous_of(@brackets.map(it => it.mark.span)))
}

fn select_next_proposal() {
  cursor.select(cursor.current.selection.next_of(@proposals.map(it => it.span)))
}

pub fn label_selection(label: LabelId) {
  if @sentence.crossed_by(@selected) is some(other) {
    return refuse(
      "{quoted(@selected)} would partly overlap {quoted(other.span)}. Select all of that, or stay inside it."
    )
  }

  mark = Mark { span: @selected, label }
  decide([:mark(mark)])
  say("Labelled {described(mark)}.")
}

// With no proposal selected, this only moves to one, so that none is accepted unseen.
pub fn accept_proposal() {
  if @proposals.is_empty() { return refuse("Nothing is proposed in this sentence.") }
  proposal =
    @proposals.first_where(it => it.span.contains(@selected)) else return select_next_proposal()
  decide([:mark(proposal)])
  select_next_proposal()
  say("Accepted {described(proposal)}.")
}

pub fn accept_all_proposals() {
  count = @proposals.size
  if count == 0 { return refuse("Nothing is proposed in this sentence.") }
  decide(@proposals.map(proposal => Decision.mark(proposal)))
  select_next_proposal()
  say("Accepted {count.with_noun("proposal", "proposals")}.")
}

pub fn remove_phrase() {
  bracket = @enclosing else return refuse("Select a labelled or proposed phrase first.")
  decide([:decline(bracket.mark.span)])
  if bracket.is_proposal {
    select_next_proposal()
    say("Declined {described(bracket.mark)}.")
  } else {
    say("Took the label off {quoted(bracket.mark.span)}.")
  }
}

pub fn finish_sentence() {
  (number, passed_over) = (@sentence_index + 1, @proposals.size)
  set_read(true)
  next = workspace.project.next_unread(@sentence_index)
    else return say("Every sentence has been read. Check Consistency, and then export.")

  cursor.open(next)
  if passed_over > 0 {
    say(
      "Sentence {number} is read, with {passed_over.with_noun("proposal", "proposals")} not accepted."
    )
  }
}

// A refusal is left to the caller, which shows it beside what she typed.
pub fn correct(entered: Str) {
  was = quoted(@selected)
  var project = workspace.project
  corrected = project.correct(@sentence_index, @selected, entered)
  if project == workspace.project { return }
  workspace.commit_and_select(project, Selection.over(corrected))
  say("Corrected {was} to {quoted(corrected)}.")
}

pub fn delete_sentence() {
  deleted = @sentence_index
  var project = workspace.project
  project.remove_sentence(deleted)
  workspace.commit(project)
  cursor.open(@sentence_index)
  say("Deleted sentence {deleted + 1}. Undo brings it back.")
}

pub fn set_read(is_read: Bool) { decide([:set_read(is_read)]) }

fn decide(decisions: [Decision]) {
  var project = workspace.project
  for decision in decisions { project.decide(@sentence_index, decision) }
  workspace.commit(project)
}

fn say(text: Str, is_refusal: Bool = false) {
  @said = (Notice { text, is_refusal }, cursor.current, @sentence)
}

fn refuse(text: Str) { say(text, is_refusal: true) }

pub fn quoted(span: Span) -> Text { "“{@sentence.line.phrase(span)}”" }

fn described(mark: Mark) -> Text {
  "{quoted(mark.span)} as {workspace.project.labels.get(mark.label).name}"
}

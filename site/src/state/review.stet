// Decisions about a phrase that reach many sentences at once. Each is one step for Undo.
import widgets/toasts
import ../rules/labels { LabelId }
import ../rules/phrase { Group, Phrase }
import ../rules/sentence { Mark }
import ./workspace

pub fn treat_alike(phrase: Phrase, label: LabelId?) {
  var project = workspace.project
  counts = phrase.treat_alike(edit project, label)
  workspace.commit(project)

  done = "Changed “{phrase.text}” in {counts.changed.with_noun("place", "places")}."
  if counts.blocked == 0 {
    toasts.show(done, kind: :success)
  } else {
    toasts.show(
      "{done} Left {counts.blocked} that would partly overlap another label.",
      kind: :warning,
      duration: 10s,
    )
  }
}

pub fn set_on_purpose(group: Group, is_on_purpose: Bool) {
  var project = workspace.project
  for it in group.occurrences {
    project.decide(it.sentence, :set_on_purpose(it.span, is_on_purpose))
  }

  workspace.commit(project)
}

pub fn accept(group: Group) {
  :proposed(label) = group.treatment else return
  var project = workspace.project
  for it in group.occurrences {
    project.decide(it.sentence, :mark(Mark { span: it.span, label }))
  }

  workspace.commit(project)
}

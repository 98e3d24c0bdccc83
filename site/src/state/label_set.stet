// Changes to the project's labels.
import ../rules/labels { Label }
import ./asking { confirm_loss }
import ./workspace

pub fn put(label: Label) {
  var project = workspace.project
  project.put_label(label)
  workspace.commit(project)
}

pub action delete(label: Label) {
  skip if running

  count = workspace.project.uses_of(label.id)
  detail = "{count.with_noun("phrase", "phrases")} will lose this label."
  if count > 0 and not await confirm_loss("Delete {label.name}?", detail, "Delete") { return }

  var project = workspace.project
  project.remove_label(label.id)
  workspace.commit(project)
}

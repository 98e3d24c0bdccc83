// Changes to the project's labels.
import widgets/dialog
import ../rules/labels { Label }
import ./workspace

pub fn put(label: Label) {
  var project = workspace.project
  project.put_label(label)
  workspace.commit(project)
}

pub action delete(label: Label) {
  skip if running

  count = workspace.project.uses_of(label.id)
  detail = "{count.with_noun("phrase", "phrases")} will lose this label."
  if count > 0
      and not await dialog.confirm(
        "Delete {label.name}?",
        detail: detail,
        accept: "Delete",
        is_destructive: true,
      ) {
    return
  }

  var project = workspace.project
  project.remove_label(label.id)
  workspace.commit(project)
}

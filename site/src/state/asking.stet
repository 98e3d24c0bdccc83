// Asks before work is thrown away.
import widgets/dialog
import widgets/toasts
import ./workspace

// A yes only covers the project as it was when she was asked.
pub fn confirm_loss(question: Text, detail: Text, accept: Text) -> Bool {
  asked_about = copy workspace.project
  if not await dialog.confirm(question, detail: detail, accept: accept, is_destructive: true) {
    return false
  }

  if workspace.project == asked_about { return true }
  toasts.show("Nothing was done, since another tab has just changed your work.", kind: :warning)
  false
}

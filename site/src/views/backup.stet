// Takes the whole project out of the browser as a file, and brings it back.
import browser
import json
import uploads
import widgets/toasts
import ../rules/saved { Saved, restored_from }
import ../state/asking { confirm_loss }
import ../state/cursor
import ../state/screens
import ../state/workspace

pub view Backup() {
  <section class="sheet row">
    <hgroup>
      <h3>"Backup"</h3>
      <p>"Your work is saved only in this browser. A backup has all of it, to keep or to move."</p>
    </hgroup>
    <button class="end" on.click={download()}>"Download a backup"</button>
    for age in 0..workspace.refused_saves.size { <RefusedSaveButton age={age}/> }
    <uploads.FileButton
      accept=".json"
      multiple={false}
      on.files={for file in value { restore(file) }}
    >
      "Restore a backup"
    </uploads.FileButton>
  </section>
}

// The latest one's age is 0.
pub view RefusedSaveButton(age: Int = 0) {
  text = workspace.refused_saves.get(age) else return

  <button
    on.click={
      Files.download(File([text], "labeller-refused-save.txt"))
      screens.focus_sentence()
    }
  >
    if age == 0 { "Download the refused save" } else { "Download older refused save {age}" }
  </button>
}

fn download() {
  Files.download(File([json.encode(Saved.of(workspace.project))], "labeller-backup.json"))
}

action restore(file: File) {
  skip if running

  text = await Files.read_text(file)
  project = restored_from(text else "")
    else return toasts.show("That isn’t a backup from this page, or it’s damaged.", kind: :error)

  detail = "It has {project.sentences.size.with_noun("sentence", "sentences")}, and replaces the sentences and labels here."
  if await confirm_loss("Restore this backup?", detail, "Restore") {
    workspace.commit(project)
    cursor.open_first_unread()
  }
}

import widgets/tooltips
import ./state/commands
import ./state/workspace
import ./views/labelling { LabelScreen }
import ./views/top_bar { TopBar }

view Page() {
  <div class="app" on.keydown={commands.hear(event)}>
    <TopBar/>
    <SaveWarning/>
    <div class="screen"><LabelScreen/></div>
    <tooltips.Tooltips/>
  </div>
}

view SaveWarning() {
  if workspace.has_save_failed {
    <p class="alert danger" role="alert">
      "This browser couldn’t save your latest work. Download a backup from Export before you leave."
    </p>
  } else if workspace.is_save_unreadable {
    <p class="alert warning" role="alert">
      "Your saved work couldn’t be read, so this is the sample."
    </p>
  }
}

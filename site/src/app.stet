import widgets/dialog
import widgets/shortcuts
import widgets/tabs
import widgets/toasts
import widgets/tooltips
import ./state/commands
import ./state/screens
import ./state/workspace
import ./views/add_sentences { AddSentences }
import ./views/backup { RefusedSaveButton }
import ./views/consistency { ConsistencyScreen }
import ./views/correction { Correction }
import ./views/edit_labels { EditLabels }
import ./views/exporting { ExportScreen }
import ./views/help { Help }
import ./views/labelling { LabelScreen }
import ./views/phrases { PhrasesScreen }
import ./views/top_bar { TopBar }

view Page() {
  <div class="app" on.keydown={commands.hear(event)} on.paste={commands.hear_paste(event)}>
    <TopBar/>
    <SaveWarning/>
    <tabs.Panel id="screens" class="screen" key={screens.current}>
      match screens.current {
        :label => <LabelScreen/>
        :consistency => <ConsistencyScreen/>
        :phrases => <PhrasesScreen/>
        :export => <ExportScreen/>
      }
    </tabs.Panel>
    match screens.dialog {
      some(:add_sentences) => <AddSentences/>
      some(:correction) => <Correction/>
      some(:labels) => <EditLabels/>
      some(:help) => <Help/>
      some(:palette) => <shortcuts.Palette
        commands={commands.available}
        on.run={commands.run(value)}
        on.close={screens.close_dialog()}
      />
      none => {}
    }
    <dialog.ConfirmDialog/>
    <toasts.ToastList/>
    <tooltips.Tooltips/>
  </div>
}

view SaveWarning() {
  match workspace.save_problem {
    some(:diverged) => <p class="alert danger" role="alert">
      "Another tab has saved different work, so this one has stopped saving. Download a backup from Export if you need what’s here, and then reload."
    </p>
    some(:failed) => <p class="alert danger" role="alert">
      "This browser couldn’t save your latest work. Download a backup from Export before you leave."
    </p>
    some(:unreadable) => <p class="alert warning row" role="alert">
      if workspace.is_untouched_sample {
        "Your saved work couldn’t be read, so this is the sample."
      } else {
        "The save in this browser couldn’t be read, but your work is still on the screen. Download a backup from Export before you go on."
      }
      <RefusedSaveButton/>
    </p>
    none => {}
  }
}

import widgets/tooltips
import ./state/commands
import ./views/labelling { LabelScreen }
import ./views/top_bar { TopBar }

view Page() {
  <div class="app" on.keydown={commands.hear(event)}>
    <TopBar/>
    <div class="screen"><LabelScreen/></div>
    <tooltips.Tooltips/>
  </div>
}

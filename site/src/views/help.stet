// The dialog that lists the keys.
import widgets/dialog
import widgets/shortcuts
import ../state/commands
import ../state/screens

pub view Help() {
  keyed = commands.all.filter(command => not command.keys.is_empty())
  half = keyed.size.ceil_div(2)

  <dialog.Dialog class="roomy" aria-label="Keyboard shortcuts" on.close={screens.close_dialog()}>
    <header class="row">
      <h2>"Keyboard shortcuts"</h2>
      <button class="end" on.click={screens.close_dialog()}>"Close"</button>
    </header>
    <div class="lists">
      <shortcuts.Sheet commands={keyed[..half]}/>
      <shortcuts.Sheet commands={keyed[half..]}/>
    </div>
  </dialog.Dialog>
}

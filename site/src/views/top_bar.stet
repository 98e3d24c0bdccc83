// The bar along the top of every screen.
import icons { Icon }
import ../state/commands
import ../state/workspace

pub view TopBar() {
  <header>
    <h1><img src="/icon.svg" alt="" width="26" height="26"/>"Consistent Entity Labeller"</h1>
    <div class="tools">
      <button
        class="ghost icon"
        aria-label="Undo"
        data-tip="Undo"
        disabled={not workspace.can_undo}
        on.click={commands.run(:undo)}
      >
        <Icon name={icons.undo_2}/>
      </button>
      <button
        class="ghost icon"
        aria-label="Redo"
        data-tip="Redo"
        disabled={not workspace.can_redo}
        on.click={commands.run(:redo)}
      >
        <Icon name={icons.redo_2}/>
      </button>
    </div>
  </header>
}

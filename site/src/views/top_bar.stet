// The bar along the top of every screen.
import icons { Icon }
import widgets/tabs
import ../state/commands
import ../state/screens { Screen }
import ../state/workspace

pub view TopBar() {
  <header>
    <h1><img src="/icon.svg" alt="" width="26" height="26"/>"Consistent Entity Labeller"</h1>
    <tabs.Tabs
      id="screens"
      aria-label="Screens"
      items={Screen.all}
      selected={screens.current}
      on.select={screens.show(value)}
      on.pointerup={
        // A clicked tab would keep the arrow keys. A frame from now, its screen has been drawn.
        _ = await Window.next_frame()
        screens.focus_sentence()
      }
    >
      view label(screen) {
        {screen.title}
        if screen == :consistency and not workspace.inconsistent.is_empty() {
          " " <span class="badge warning">"{workspace.inconsistent.size}"</span>
        }
      }
    </tabs.Tabs>
    <div class="tools">
      <Tool title="Undo" does={:undo} disabled={not workspace.can_undo}>
        <Icon name={icons.undo_2}/>
      </Tool>
      <Tool title="Redo" does={:redo} disabled={not workspace.can_redo}>
        <Icon name={icons.redo_2}/>
      </Tool>
      <Tool title="Show the keys" does={:open(:help)}><Icon name={icons.keyboard}/></Tool>
    </div>
  </header>
}

view Tool(title: Str, does: commands.Action, children: view(), ...button) {
  <button class="ghost icon" aria-label={title} data-tip={title} on.click={commands.run(does)} ...>
    children()
  </button>
}

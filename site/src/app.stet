import ./state/commands
import ./views/stage { Stage }

view Page() {
  <main on.keydown={commands.hear(event)}><Stage/></main>
}

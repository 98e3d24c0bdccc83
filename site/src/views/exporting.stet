// The screen that chooses an export's format, previews it, and hands it over.
import browser
import icons { Icon }
import extra/code_view
import widgets/toasts
import ../rules/export_file { ExportFile, Format }
import ../rules/positions { Unit }
import ../rules/tags { Nesting }
import ../state/workspace
import ./backup { Backup }

var format = Format.positions(:code_points)
var only_read = false

pub view ExportScreen() {
  live file = ExportFile(workspace.project, @format, @only_read)

  <main class="column">
    <section class="sheet options" aria-label="Format">
      <fieldset>
        <legend>"Character positions"</legend>
        <p class="muted">
          "A line of JSON for each sentence. Positions count from 0, and the end is just after the phrase."
        </p>
        for unit in Unit.all {
          <FormatChoice choice={:positions(unit)} title={unit.title} hint={unit.used_by}/>
        }
      </fieldset>
      <fieldset>
        <legend>"One tag per word"</legend>
        <p class="muted">"B begins a phrase, I continues it, and O is outside."</p>
        for nesting in Nesting.all {
          <FormatChoice choice={:tags(nesting)} title={nesting.title} hint={nesting.example}/>
        }
      </fieldset>
      <label><input type="checkbox" checked={edit @only_read}/>"Leave out unread sentences"</label>
    </section>
    <section class="sheet result" aria-label="Preview">
      <Summary file={@file}/>
      <ul class="caveats">
        for caveat in caveats(@file) { <li>{caveat}</li> }
      </ul>
      if @file.sentence_count == 0 {
        <p class="empty">"There’s nothing to export yet."</p>
      } else {
        <div class="preview">
          <code_view.Lines
            text={@file.contents}
            language={if @format is :tags(_) { "text" } else { "json" }}
            wrap={true}
          />
        </div>
      }
    </section>
    <div class="whole-row"><Backup/></div>
  </main>
}

view FormatChoice(choice: Format, title: Str, hint: Str) {
  <label>
    <input
      type="radio"
      name="format"
      aria-label={title}
      checked={@format == choice}
      on.change={@format = choice}
    />
    <span>{title} <small>{hint}</small></span>
  </label>
}

view Summary(file: ExportFile) {
  phrases = file.phrase_count.with_noun("phrase", "phrases")

  <header class="row">
    <h2>"{phrases} in {file.sentence_count.with_noun("sentence", "sentences")}"</h2>
    <button class="end" disabled={file.sentence_count == 0} on.click={copy_out(file.contents)}>
      "Copy"
    </button>
    <button
      class="primary"
      disabled={file.sentence_count == 0}
      on.click={Files.download(File([file.contents], file.name))}
    >
      <Icon name={icons.download}/>"Download"
    </button>
  </header>
}

// What someone would want to know before relying on this file.
fn caveats(file: ExportFile) -> List<Text> {
  proposals = workspace.survey.proposals.sum(it => it.size)
  unread = if @only_read { 0 } else { workspace.project.sentences.count(it => not it.is_read) }
  counted: List<(Int, Str, Str)> = [
    (proposals, "proposal", "left out until accepted"),
    (unread, "unread sentence", "included, and may be missing labels"),
    (workspace.inconsistent.size, "phrase", "still treated in more than one way"),
    (file.nested_left_out, "nested phrase", "left out of these tags"),
  ]

  counted
    .filter(it => it.0 > 0)
    .map(((count, noun, state)) => "{count.with_noun("{noun} is", "{noun}s are")} {state}.")
}

action copy_out(contents: Text) {
  skip if running

  if await Clipboard.write(contents) {
    toasts.show("Copied.", kind: :success)
  } else {
    toasts.show("This browser wouldn’t copy it. Use Download instead.", kind: :error)
  }
}

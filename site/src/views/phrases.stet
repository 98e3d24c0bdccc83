// The screen that lists every known phrase, beside the contexts of the one that's chosen.
import fields
import extra/data_table
import ../rules/phrase { Phrase }
import ../state/workspace
import ./concordance { Concordance, describe }

data Entry { id: Text, phrase: Text, labels: Text, labelled: Int, proposed: Int }
Entry is fields.Fields

fn entry_for(phrase: Phrase) -> Entry {
  labelled = phrase.occurrences.filter(it => it.treatment is :labelled(_))
  var names = labelled.map(it => describe(it.treatment)).sorted()
  names.dedup()
  Entry {
    id: phrase.id,
    phrase: phrase.text,
    labels: names.join(", "),
    labelled: labelled.size,
    proposed: phrase.occurrences.count(it => it.treatment is :proposed(_)),
  }
}

pub view PhrasesScreen() {
  var chosen_id: Text? = none

  live columns = [
    data_table.column("phrase", "Phrase"),
    data_table.column("labels", "Labels"),
    data_table.column("labelled", "Labelled", numeric: true, searchable: false),
    data_table.column("proposed", "Proposed", numeric: true, searchable: false),
  ]
  live entries = workspace.survey.phrases.map((_, phrase) => entry_for(phrase))
  live table = data_table.table(@entries, entry => entry.id, @columns, default_sort: "-labelled")
  live shown_id = @chosen_id else @table.page.first()?.id else ""

  <main class="column">
    <section class="sheet stack" aria-label="Known phrases">
      <data_table.Search table={@table} label="Find a phrase"/>
      <data_table.Table
        table={@table}
        label="Known phrases"
        empty="The phrases that you label will be listed here."
      >
        view cell(entry, field) {
          if field == "phrase" {
            <button
              class="link row-link"
              aria-current={if entry.id == @shown_id { "true" } else { none }}
              on.click={
                @chosen_id = entry.id
                Window.scroll_into_view("contexts")
              }
            >
              {entry.phrase}
            </button>
          } else {
            {@table.cell_text(entry, field)}
          }
        }
      </data_table.Table>
      <data_table.Footer table={@table}/>
    </section>
    if workspace.survey.phrases.get(@shown_id) is some(phrase) {
      <article id="contexts" class="sheet" key={phrase.id}>
        <h3 class="phrase">{phrase.text}</h3>
        <Concordance phrase={phrase}/>
      </article>
    }
  </main>
}

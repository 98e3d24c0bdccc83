import ./rules/brackets { lay_out }
import ./state/workspace
import ./views/words { Words }

view Page() {
  at = workspace.cursor.sentence
  sentence = workspace.project.sentences[at]

  <main class="sheet">
    <Words line={sentence.line} brackets={lay_out(sentence.marks, workspace.survey.proposals[at])}/>
  </main>
}

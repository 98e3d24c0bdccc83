// The screen that lists the phrases which have been treated in more than one way.
import icons { Icon }
import ../state/workspace
import ./concordance { Concordance }

const cards_at_a_time = 20

pub view ConsistencyScreen() {
  var limit = cards_at_a_time

  count = workspace.inconsistent.size

  <main class="column" tabindex="-1">
    if count == 0 {
      <div class="empty sheet">
        <Icon name={icons.check_check}/>
        <h2>"Nothing disagrees"</h2>
        <p>
          "A phrase will show up here if you give it two labels, or label it in one place and pass over it in another."
        </p>
      </div>
    } else {
      <hgroup>
        <h2>"{count.with_noun("phrase is", "phrases are")} treated in more than one way"</h2>
        <p>
          "Use one way everywhere, or say that one differs on purpose. Click a line to open its sentence."
        </p>
      </hgroup>
    }
    for phrase in workspace.inconsistent.first_items(@limit) {
      <article class="sheet">
        <h3 class="phrase">{phrase.text}</h3>
        <Concordance phrase={phrase}/>
      </article>
    }
    if count > @limit {
      <button on.click={@limit += cards_at_a_time}>"Show more phrases"</button>
    }
  </main>
}

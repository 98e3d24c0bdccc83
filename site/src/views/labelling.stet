// The screen where sentences are labelled.
import ./sentence_list { SentenceList }
import ./stage { Stage }

pub view LabelScreen() {
  <main>
    <div class="bench"><Stage/></div>
    <SentenceList/>
  </main>
}

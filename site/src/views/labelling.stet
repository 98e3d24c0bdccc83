// The screen where sentences are labelled.
import ./elsewhere { Elsewhere }
import ./sentence_list { SentenceList }
import ./stage { Stage }

pub view LabelScreen() {
  <main>
    <div class="bench"><Stage/><Elsewhere/></div>
    <SentenceList/>
  </main>
}

// Goes through a whole project, to find its proposals and how each known phrase has been treated.
import ./lexicon { Lexicon }
import ./phrase { Occurrence, Phrase, Treatment, treatment_by }
import ./project { Project }
import ./proposals { are_right_proposals, may_propose, order_is_ignored, propose }
import ./sentence { Mark, Sentence, in_reading_order }
import ./span { Span }

pub data Survey {
  // There's a list for each sentence, in reading order.
  proposals: List<List<Mark>> = [],
  // These are found by Line.key.
  phrases: Map<Text, Phrase> = Map(),
}

pub fn Survey.new(project: Project) -> Survey {
  claim result.proposals.size == project.sentences.size
  claim every at, sentence in project.sentences {
    are_right_proposals(result.proposals[at], sentence.value, project)
  }

  lexicon = Lexicon(project)
  var survey = Survey {}
  for at in 0..project.sentences.size {
    invariant survey.proposals.size == at
    invariant every done in 0..at {
      are_right_proposals(survey.proposals[done], project.sentences[done].value, project)
    }

    survey.add(project, at, lexicon)
  }

  survey
}

fn Survey.add(edit self, project: Project, at: Size, lexicon: Lexicon) {
  proved require at < project.sentences.size and lexicon.describes(project)
  claim @proposals.size == old @proposals.size + 1 and (old @proposals).is_prefix_of(@proposals)
  claim are_right_proposals(@proposals[@proposals.size - 1], project.sentences[at].value, project)

  sentence = project.sentences[at].value
  matches = lexicon.matches(sentence.line)
  proposals = propose(sentence, matches, lexicon)
  proof lexicon.agrees_with(project, sentence)
  prove every it in proposals { may_propose(it.span, sentence, project) }
  prove are_right_proposals(proposals, sentence, project)
  for span in matches.map(found => found.span) {
    treatment = treatment_of(sentence, span, proposals, lexicon) else continue
    id = sentence.line.key(span)
    edit phrase = @phrases.get_or_insert(id, Phrase { id, text: sentence.line.phrase(span) })
    is_on_purpose = sentence.on_purpose.has(span) and treatment is not :proposed(_)
    phrase.occurrences.push(Occurrence { sentence: at, span, treatment, is_on_purpose })
  }

  sorted = in_reading_order(proposals)
  proof order_is_ignored(proposals, sorted, sentence, project)
  @proposals.push(sorted)
}

// This is none where the lack of a label says nothing: in a sentence that hasn't been read, or in
// words that belong to a longer phrase.
fn treatment_of(sentence: Sentence, span: Span, proposals: [Mark], lexicon: Lexicon) -> Treatment? {
  if sentence.label_of(span) is some(label) { return :labelled(label) }
  if proposals.first_where(it => it.span == span) is some(proposal) {
    return :proposed(proposal.label)
  }

  is_decided = sentence.is_read or sentence.declined.has(span)
  if not is_decided or lexicon.is_mere_part(sentence, span) { return none }
  treatment_by(sentence.marks, span)
}

pub fn Survey.inconsistent(self) -> List<Phrase> {
  claim result == @phrases.values().filter(phrase => phrase.is_inconsistent())

  var found = List<Phrase>()
  for _, phrase in @phrases {
    if phrase.is_inconsistent() { found.push(phrase) }
  }

  found
}

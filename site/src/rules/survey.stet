// Goes through a whole project, to find its proposals and how each known phrase has been treated.
import ./lexicon { Lexicon }
import ./phrase { Occurrence, Phrase, Treatment }
import ./project { Project }
import ./proposals { propose }
import ./sentence { Mark, Sentence, in_reading_order }
import ./span { Span }

pub data Survey {
  // There's a list for each sentence, in reading order.
  proposals: List<List<Mark>> = [],
  // These are found by Line.key.
  phrases: Map<Text, Phrase> = Map(),
}

pub fn Survey.new(project: Project) -> Survey {
  lexicon = Lexicon(project)
  var survey = Survey {}
  for at, sentence in project.sentences { survey.add(at, sentence.value, lexicon) }
  survey
}

fn Survey.add(edit self, at: Size, sentence: Sentence, lexicon: Lexicon) {
  matches = lexicon.matches(sentence.line)
  proposals = propose(sentence, matches, lexicon)
  for span in matches.map(found => found.span) {
    treatment = treatment_of(sentence, span, proposals, lexicon) else continue
    id = sentence.line.key(span)
    edit phrase = @phrases.get_or_insert(id, Phrase { id, text: sentence.line.phrase(span) })
    is_exception = sentence.exceptions.has(span) and treatment is not :proposed(_)
    phrase.occurrences.push(Occurrence { sentence: at, span, treatment, is_exception })
  }

  @proposals.push(in_reading_order(proposals))
}

// This is none where the lack of a label says nothing: in a sentence that hasn't been read, or in
// words that belong to a longer phrase.
fn treatment_of(sentence: Sentence, span: Span, proposals: [Mark], lexicon: Lexicon) -> Treatment? {
  if sentence.label_of(span) is some(label) { return :labelled(label) }
  if proposals.first_where(it => it.span == span) is some(proposal) {
    return :proposed(proposal.label)
  }

  is_decided = sentence.is_read or sentence.declined.has(span)
  if not is_decided or lexicon.is_mere_part(sentence, span) { return none }

  is_split = sentence.marks.any(mark => mark.span.overlaps(span) and not mark.span.contains(span))
  if is_split { :other_edges } else { :unlabelled }
}

pub fn Survey.inconsistent(self) -> List<Phrase> {
  var found = List<Phrase>()
  for _, phrase in @phrases {
    if phrase.is_inconsistent() { found.push(phrase) }
  }

  found
}

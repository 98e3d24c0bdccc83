// Which known phrases to propose in a sentence.
import ./lexicon { Lexicon, has_ordinary_label, is_only_a_part, repeats_a_phrase }
import ./project { Project }
import ./sentence { Mark, Sentence }
import ./span { Span }

// `matches` has the known phrases that the lexicon found in this sentence.
pub fn propose(sentence: Sentence, matches: [Mark], lexicon: Lexicon) -> List<Mark> {
  claim if sentence.is_read { result.is_empty() }

  // A phrase that could be proposed only ever gives way to one that's at least as long.
  claim every found in matches {
    sentence.is_read
      or not sentence.can_mark(found.span)
      or sentence.declined.has(found.span)
      or sentence.label_of(found.span) is not none
      or lexicon.lacks_nesting(sentence, found.span)
      or not lexicon.is_ordinary(sentence.line.key(found.span))
      or is_accounted_for(found, result)
  }

  // Accepting a proposal never undoes a decision, and is never refused.
  claim every proposal in result {
    matches.has(proposal)
      and sentence.can_mark(proposal.span)
      and sentence.label_of(proposal.span) is none
      and not sentence.declined.has(proposal.span)
      and not lexicon.lacks_nesting(sentence, proposal.span)
      and lexicon.is_ordinary(sentence.line.key(proposal.span))
  }

  claim are_apart(result)

  // A phrase that can't be proposed drops out first, so that it's in no other's way.
  longest_first(matches.filter(found => is_open(sentence, found.span, lexicon)))
}

// What a sentence's proposals have to be, in terms of the project alone.
pub spec fn are_right_proposals(proposals: [Mark], sentence: Sentence, project: Project) -> Bool {
  are_apart(proposals)
    and (every it in proposals { may_propose(it.span, sentence, project) })
    and every found: Mark {
      if may_propose(found.span, sentence, project)
          and repeats_a_phrase(found.span, sentence.line, project) {
        is_accounted_for(found, proposals)
      }
    }
}

pub spec fn may_propose(span: Span, sentence: Sentence, project: Project) -> Bool {
  not sentence.is_read
    and span.to <= sentence.line.words.size
    and not sentence.declined.has(span)
    and (every mark in sentence.marks { mark.span != span and not mark.span.crosses(span) })
    and not is_only_a_part(span, sentence, project)
    and has_ordinary_label(project, sentence.line.key(span))
}

// Whether these words are still open for a proposal: the analyst has yet to decide about them, and
// their phrase has a label somewhere that isn't on purpose.
fn is_open(sentence: Sentence, span: Span, lexicon: Lexicon) -> Bool {
  not sentence.is_read
    and sentence.can_mark(span)
    and sentence.label_of(span) is none
    and not sentence.declined.has(span)
    and not lexicon.is_mere_part(sentence, span)
    and lexicon.is_ordinary(sentence.line.key(span))
}

// Length wins over position, so a short phrase can't block a longer one by beginning before it.
fn longest_first(candidates: [Mark]) -> List<Mark> {
  claim every chosen in result { candidates.has(chosen) }
  claim every candidate in candidates { is_accounted_for(candidate, result) }
  claim are_apart(result)

  var chosen = List<Mark>()
  queue = candidates.sorted_by(candidate => -candidate.span.length())
  for at, candidate in queue {
    // Whatever blocks a candidate came before it in the queue, and so is no shorter.
    invariant every earlier in chosen { queue[..at].has(earlier) }

    if not chosen.any(other => other.span.overlaps(candidate.span)) { chosen.push(candidate) }
  }

  chosen
}

// Whether the candidate, or a rival for its words that's no shorter, is among those chosen.
spec fn is_accounted_for(candidate: Mark, chosen: [Mark]) -> Bool {
  any rival in chosen {
    rival.span.overlaps(candidate.span)
      and rival.span.to - rival.span.from >= candidate.span.to - candidate.span.from
  }
}

spec fn are_apart(marks: [Mark]) -> Bool {
  every i, a in marks {
    every j, b in marks { i == j or not a.span.overlaps(b.span) }
  }
}

pub proof fn order_is_ignored(
  proposals: [Mark],
  sorted: [Mark],
  sentence: Sentence,
  project: Project,
) {
  require are_right_proposals(proposals, sentence, project), is_permutation(sorted, proposals)
  claim are_right_proposals(sorted, sentence, project)
}

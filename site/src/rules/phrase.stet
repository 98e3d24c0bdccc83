// One phrase, the places where it occurs, and whether it has been treated alike in all of them.
import ./labels { LabelId }
import ./project { Project }
import ./sentence { Mark }
import ./span { Span }

pub type Treatment =
  | labelled(LabelId)
  // Some of its words have a label, which begins or ends somewhere else.
  | other_edges
  | unlabelled
  | proposed(LabelId)

// How a sentence's labelled phrases treat these words.
pub fn treatment_by(marks: [Mark], span: Span) -> Treatment {
  if marks.first_where(mark => mark.span == span) is some(mark) { return :labelled(mark.label) }
  is_split = marks.any(mark => mark.span.overlaps(span) and not mark.span.contains(span))
  if is_split { :other_edges } else { :unlabelled }
}

// `sentence` is an index in the project's list.
pub data Occurrence {
  sentence: Size,
  span: Span,
  treatment: Treatment,
  is_on_purpose: Bool = false,
}

// `text` is the phrase as it's first written.
pub data Phrase { key id: Text, text: Text, occurrences: List<Occurrence> = [] }

// The occurrences of a phrase that were treated alike.
pub data Group { treatment: Treatment, is_on_purpose: Bool, occurrences: List<Occurrence> }

// A proposal hasn't been decided, and what's on purpose is meant to differ.
pub fn Occurrence.is_compared(self) -> Bool {
  not @is_on_purpose and @treatment is not :proposed(_)
}

pub fn Phrase.is_inconsistent(self) -> Bool {
  claim result == any a in @occurrences {
    any b in @occurrences {
      a.is_compared() and b.is_compared() and a.treatment != b.treatment
    }
  }

  first = @occurrences.first_where(it => it.is_compared()) else return false
  @occurrences.any(it => it.is_compared() and it.treatment != first.treatment)
}

// The groups that are compared come first, with the largest at the top.
pub fn Phrase.groups(self) -> List<Group> {
  alike = @occurrences.group_by(it => (it.treatment, it.is_on_purpose))
  groups =
    alike.map((way, occurrences) => Group { treatment: way.0, is_on_purpose: way.1, occurrences })
  groups.sorted_by(group => (not group.is_compared(), -group.occurrences.size))
}

pub fn Group.is_compared(self) -> Bool { @occurrences.all(it => it.is_compared()) }

// `blocked` counts the places where the label would have partly overlapped another.
pub data PlaceCounts { changed: Int = 0, blocked: Int = 0 }

// Gives the phrase this label, or none, wherever it's compared. What's on purpose stays as it is,
// and proposals go on waiting to be accepted.
pub fn Phrase.treat_alike(self, edit project: Project, label: LabelId?) -> PlaceCounts {
  claim @spares_the_rest(old project, project, label)

  // No place is skipped, so long as the label is one of the project's.
  spec is_possible = if label is some(id) { (old project).labels.has(id) } else { true }
  claim if is_possible {
    every place in @occurrences { place.is_settled(project, label) }
  }

  var counts = PlaceCounts {}
  for done, it in @occurrences {
    invariant @spares_the_rest(old project, project, label)
    invariant identical(project.labels, (old project).labels)
    invariant if is_possible {
      every place in @occurrences[..done] { place.is_settled(project, label) }
    }

    if not it.is_compared() or project.sentences[it.sentence].label_of(it.span) == label {
      continue
    }

    if not project.sentences[it.sentence].can_mark(it.span) {
      counts.blocked += 1
      continue
    }

    counts.changed += 1
    match label {
      some(id) => project.decide(it.sentence, :mark(Mark { span: it.span, label: id }))
      none => project.decide(it.sentence, :decline(it.span))
    }
  }

  counts
}

// A compared place has the label, unless that would partly overlap another. With no label to give,
// it has none, whatever is around it.
spec fn Occurrence.is_settled(self, project: Project, label: LabelId?) -> Bool {
  if @is_on_purpose or @treatment is :proposed(_) { return true }
  sentence = project.sentences.get(@sentence) else return false
  match label {
    some(id) => sentence.marks.has(Mark { span: @span, label: id }) or not sentence.can_mark(@span)
    none => every mark in sentence.marks { mark.span != @span }
  }
}

// A label is only gained or lost where the phrase is compared, and the one gained is the one
// chosen.
spec fn Phrase.spares_the_rest(self, before: Project, after: Project, label: LabelId?) -> Bool {
  after.sentences.size == before.sentences.size and every at, sentence in before.sentences {
    (every mark in sentence.marks {
      after.sentences[at].marks.has(mark) or @is_compared_at(at, mark.span)
    })
      and (every mark in after.sentences[at].marks {
        sentence.marks.has(mark) or (label == mark.label and @is_compared_at(at, mark.span))
      })
  }
}

spec fn Phrase.is_compared_at(self, sentence: Int, span: Span) -> Bool {
  any it in @occurrences {
    it.sentence == sentence and it.span == span and it.is_compared()
  }
}

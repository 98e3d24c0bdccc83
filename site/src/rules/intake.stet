// What a paste would make of a project, and what would become of each of its entities.
import ./fitting { Misfit, Ruler, is_placed_at }
import ./naming { OtherName, Unnamed, meaning_of }
import ./positions { Unit }
import ./project { Project }
import ./records { Given, PastedLine }
import ./sentence { Mark, Obstacle, Sentence, follows }
import ./span { Span }

// `sentence` is an index in the project's list.
pub data Placed { sentence: Size, mark: Mark }

pub type Reason = malformed | misfit(Misfit) | unnamed(Unnamed) | blocked(Placed, Obstacle)
pub type Outcome = taken(Placed) | already_there(Placed) | left_out(Reason)

pub data Choices { unit: Unit, others: Map<Text, OtherName>, marks_read: Bool }

pub data Intake {
  project: Project,
  // There's a list for each line, with an outcome for each of its entities.
  outcomes: List<List<Outcome>>,
}

pub fn Intake.new(base: Project, lines: [PastedLine], choices: Choices) -> Intake {
  // None of her labels, sentences or decisions is changed or removed.
  claim keeps(base, result.project)

  // Each entity is a label on exactly the words that it picks out, or is reported as left out.
  claim result.outcomes.size == lines.size
  claim every at, line in lines {
    accounts_for(result.outcomes[at], line, result.project, choices.unit)
  }

  // No other label appears.
  claim every placed: Placed {
    if has(result.project, placed) {
      has(base, placed) or any outcomes in result.outcomes { outcomes.has(:taken(placed)) }
    }
  }

  var project = base, outcomes = List<List<Outcome>>()
  var indexes = Map<Text, Size>()
  for at, sentence in reverse base.sentences {
    invariant are_indexes_in(indexes, base)

    indexes[sentence.line.text] = at
  }

  for count, line in lines {
    invariant keeps(base, project) and are_indexes_in(indexes, project)
    invariant outcomes.size == count
    invariant every at, done in lines[..count] {
      accounts_for(outcomes[at], done, project, choices.unit)
    }

    invariant every placed: Placed {
      if has(project, placed) {
        has(base, placed) or any done in outcomes { done.has(:taken(placed)) }
      }
    }

    text = line.text() else {
      outcomes.push([])
      continue
    }

    if not indexes.has(text) {
      indexes[text] = project.sentences.size
      project.add_sentence(text)
      if line.has_entity_list() and choices.marks_read {
        project.decide(indexes[text], :set_read(true))
      }
    }

    outcomes.push(bring_all(edit project, indexes[text], line.entities(), choices))
  }

  Intake { project, outcomes }
}

fn bring_all(
  edit project: Project,
  at: Size,
  entities: [Given?],
  choices: Choices,
) -> List<Outcome> {
  proved require at < project.sentences.size
  claim keeps(old project, project) and result.size == entities.size
  claim every nth, entity in entities { is_true_of(result[nth], entity, at, project, choices.unit) }
  claim every placed: Placed {
    has(project, placed) == (has(old project, placed) or result.has(:taken(placed)))
  }

  ruler = Ruler(project.sentences[at].line, choices.unit)
  var outcomes = List<Outcome>()
  for entity in entities {
    outcomes.push(bring(edit project, at, entity, ruler, choices.others))
  }

  outcomes
}

fn bring(
  edit project: Project,
  at: Size,
  entity: Given?,
  ruler: Ruler,
  others: Map<Text, OtherName>,
) -> Outcome {
  proved require at < project.sentences.size and identical(ruler.line, project.sentences[at].line)
  claim keeps(old project, project) and is_true_of(result, entity, at, project, ruler.unit)
  claim every placed: Placed {
    has(project, placed) == (has(old project, placed) or result == :taken(placed))
  }

  // One that fits, has a label and undoes nothing is never turned away.
  claim if entity is some(given)
      and ruler.fit(given) is :fits(span)
      and meaning_of(given.label, others, (old project).labels) is :label(label) {
    (result is :taken(_))
      == ((old project).sentences[at].meet(Mark { span, label: label.id }) is :free)
  }

  // A label is made only for an entity that's taken.
  claim result is :taken(_) or identical(project, old project)

  given = entity else return :left_out(:malformed)
  span = match ruler.fit(given) {
    :fits(words) => words
    :misfit(why) => return :left_out(:misfit(why))
  }

  label = match meaning_of(given.label, others, project.labels) {
    :label(meant) => meant
    :left_out(why) => return :left_out(:unnamed(why))
  }

  placed = Placed { sentence: at, mark: Mark { span, label: label.id } }
  match project.sentences[at].meet(placed.mark) {
    :already_there => return :already_there(placed)
    :blocked(why) => return :left_out(:blocked(placed, why))
    :free => {}
  }

  if not project.labels.has(label.id) {
    project.put_label(label) catch _ { panic("a new label's name and key were free") }
  }

  spec before = project.sentences[at].value
  project.decide(at, :mark(placed.mark))
  proof free_label_undoes_nothing(before, placed.mark, project.sentences[at].value)
  :taken(placed)
}

// This is the hard part of `keeps`, which is slow to prove without it.
proof fn free_label_undoes_nothing(before: Sentence, mark: Mark, after: Sentence) {
  require before.meet(mark) is :free, mark.span.to <= before.line.words.size
  require follows(before, :mark(mark), after)
  claim only_gains(before, after)
}

spec fn has(project: Project, placed: Placed) -> Bool {
  placed.sentence < project.sentences.size
    and project.sentences[placed.sentence].marks.has(placed.mark)
}

spec fn keeps(before: Project, after: Project) -> Bool {
  (every label in before.labels.all { after.labels.all.has(label) })
    and before.sentences.size <= after.sentences.size
    and every at, sentence in before.sentences {
      only_gains(sentence.value, after.sentences[at].value)
    }
}

spec fn only_gains(before: Sentence, after: Sentence) -> Bool {
  identical(after.line, before.line)
    and after.is_read == before.is_read
    and (every mark in before.marks { after.marks.has(mark) })
    and (every span: Span { after.declined.has(span) == before.declined.has(span) })
    and (every span: Span { after.on_purpose.has(span) == before.on_purpose.has(span) })
}

spec fn accounts_for(outcomes: [Outcome], line: PastedLine, project: Project, unit: Unit) -> Bool {
  outcomes.size == line.entities().size and every nth, entity in line.entities() {
    match outcomes[nth] {
      :taken(placed) | :already_there(placed) => is_true_of(
        outcomes[nth],
        entity,
        placed.sentence,
        project,
        unit,
      ) and line.text() == project.sentences[placed.sentence].line.text
      :left_out(_) => true
    }
  }
}

spec fn is_true_of(
  outcome: Outcome,
  entity: Given?,
  at: Size,
  project: Project,
  unit: Unit,
) -> Bool {
  match outcome {
    :taken(placed) | :already_there(placed) => placed.sentence == at
      and has(project, placed)
      and entity is some(given)
      and is_placed_at(given, placed.mark.span, project.sentences[at].line, unit)
    :left_out(_) => true
  }
}

spec fn are_indexes_in(indexes: Map<Text, Size>, project: Project) -> Bool {
  every text, at in indexes {
    at < project.sentences.size and project.sentences[at].line.text == text
  }
}

// What a paste would make of a project, and what would become of each of its entities.
import ./fitting { Misfit, Ruler, is_placed_at }
import ./naming { OtherName, Unnamed, meaning_of }
import ./positions { Unit }
import ./project { Project }
import ./records { Given, PastedLine }
import ./sentence { Mark, Obstacle, Sentence }

// `sentence` is a place in the project's list.
pub data Placed { sentence: Size, mark: Mark }

pub type Reason = malformed | misfit(Misfit) | unnamed(Unnamed) | blocked(Placed, Obstacle)
pub type Outcome = taken(Placed) | already_there(Placed) | left_out(Reason)

pub data Choices { unit: Unit, others: Map<Text, OtherName>, marks_read: Bool }

pub data Intake {
  project: Project,
  // There's a list for each line, with an outcome for each of its entities.
  outcomes: List<List<Outcome>>,
  // The plain sentences that are skipped, since their text is there already.
  repeat_count: Int,
}

pub fn Intake.new(base: Project, lines: [PastedLine], choices: Choices) -> Intake {
  var project = base, outcomes = List<List<Outcome>>(), repeat_count = 0
  var places = Map<Text, Size>()
  for at, sentence in reverse base.sentences { places[sentence.line.text] = at }

  for line in lines {
    text = line.text() else {
      outcomes.push([])
      continue
    }

    if not places.has(text) {
      places[text] = project.sentences.size
      project.add_sentence(text)
      if line.is_labelled() and choices.marks_read { project.decide(places[text], :set_read(true)) }
    } else if not line.is_labelled() {
      repeat_count += 1
    }

    outcomes.push(bring_all(edit project, places[text], line.entities(), choices))
  }

  Intake { project, outcomes, repeat_count }
}

fn bring_all(
  edit project: Project,
  at: Size,
  entities: [Given?],
  choices: Choices,
) -> List<Outcome> {
  ruler = Ruler(project.sentences[at].line, choices.unit)
  var outcomes = List<Outcome>()
  for entity in entities {
    outcomes.push(bring(edit project, at, entity, ruler, choices.others))
  }

  outcomes
}

fn bring(
  edit project: Project,
  at: Size,
  entity: Given?,
  ruler: Ruler,
  others: Map<Text, OtherName>,
) -> Outcome {
  given = entity else return :left_out(:malformed)
  span = match ruler.fit(given) {
    :fits(words) => words
    :misfit(why) => return :left_out(:misfit(why))
  }

  label = match meaning_of(given.label, others, project.labels) {
    :label(meant) => meant
    :left_out(why) => return :left_out(:unnamed(why))
  }

  placed = Placed { sentence: at, mark: Mark { span, label: label.id } }
  match project.sentences[at].meet(placed.mark) {
    :already_there => return :already_there(placed)
    :blocked(why) => return :left_out(:blocked(placed, why))
    :free => {}
  }

  if not project.labels.has(label.id) {
    project.put_label(label) catch _ { panic("a new label's name and key were free") }
  }

  project.decide(at, :mark(placed.mark))
  :taken(placed)
}

pub data Counts {
  new_sentences: Int,
  // The places of her own sentences that gain labels, in the order of the paste.
  gaining: List<Size>,
  taken: Int,
  already_there: Int,
  left_out: Int,
}

pub fn Intake.counts(self, base: Project) -> Counts {
  var gaining = Set<Size>()
  for outcomes in @outcomes {
    for outcome in outcomes {
      if outcome is :taken(placed) and placed.sentence < base.sentences.size {
        gaining.add(placed.sentence)
      }
    }
  }

  Counts {
    new_sentences: @project.sentences.size - base.sentences.size,
    gaining: gaining.keys(),
    taken: @outcomes.sum(line => line.count(it => it is :taken(_))),
    already_there: @outcomes.sum(line => line.count(it => it is :already_there(_))),
    left_out: @outcomes.sum(line => line.count(it => it is :left_out(_))),
  }
}

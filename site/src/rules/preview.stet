// The one account of a paste that Add sentences gives, before it's added.
//
// It's worked out again at every key, and an Intake is slow, since it finds each sentence's words.
// So lines are counted by their text alone, and a paste with no records has no Intake until it's
// added.
import ./intake { Choices, Intake, Outcome, Placed, Reason }
import ./labels { Labels }
import ./line { Line }
import ./project { Project }
import ./records { Given, PastedLine, Refusal }

pub data Counts {
  new_sentences: Int = 0,
  // The lines that are skipped, since their text is there already and they list no entities.
  repeats: Int = 0,
  // Her own sentences that gain labels.
  gaining: Int = 0,
  // The rest count entities.
  taken: Int = 0,
  already_there: Int = 0,
  left_out: Int = 0,
}

// `nth` counts a record's entities from 0.
pub type Omitted = line(Refusal) | entity(nth: Int, given: Given?, why: Reason)
pub data Omission { line_number: Int, what: Omitted }

pub type Preview {
  pub readonly has_records: Bool,
  pub readonly counts: Counts,
  // Each refused line and each entity that's left out, in the order of the paste.
  pub readonly omissions: List<Omission>,
  // The index of the first new sentence, or else of the first to gain a label. It's none if the
  // paste would change nothing.
  pub readonly first_changed: Size?,
  // This has the paste in it, unless that's `put_off`.
  project: Project,
  put_off: (List<PastedLine>, Choices)?,
}

pub fn Preview.new(base: Project, lines: [PastedLine], choices: Choices) -> Preview {
  has_records = lines.any(is_reported_as_record)
  Intake { project, outcomes } = if has_records {
    Intake(base, lines, choices)
  } else {
    Intake { project: base, outcomes: [] }
  }

  (new_sentences, repeats) = count_texts(lines, base)
  gaining = gaining_sentences(outcomes, base)
  Preview {
    has_records,
    counts: Counts {
      new_sentences,
      repeats,
      gaining: gaining.size,
      taken: outcomes.sum(line => line.count(it => it is :taken(_))),
      already_there: outcomes.sum(line => line.count(it => it is :already_there(_))),
      left_out: outcomes.sum(line => line.count(it => it is :left_out(_))),
    },
    omissions: omissions_in(lines, outcomes),
    first_changed: if new_sentences > 0 { base.sentences.size } else { gaining.first() },
    project,
    put_off: if has_records { none } else { (lines, choices) },
  }
}

// The project with the paste added.
pub fn Preview.added(self) -> Project {
  (lines, choices) = @put_off else return @project
  Intake(@project, lines, choices).project
}

// Hers, and those that the paste would make.
pub fn Preview.labels(self) -> read Labels { @project.labels }

pub fn Preview.line_of(self, placed: Placed) -> read Line {
  @project.sentences[placed.sentence].line
}

pub fn Preview.refusals(self) -> List<Refusal> {
  @omissions.filter_map(it => if it.what is :line(why) { why } else { none })
}

fn is_reported_as_record(line: PastedLine) -> Bool {
  match line.content {
    :plain(_) => false
    :record(_) => true
    :refused(why) => why.is_bad_record()
  }
}

// The new sentences, and the repeats.
fn count_texts(lines: [PastedLine], base: Project) -> (Int, Int) {
  var seen = Set.of(base.sentences.map(sentence => sentence.line.text))
  var new_sentences = 0, repeats = 0
  for line in lines {
    if seen.add(line.text() else continue) {
      new_sentences += 1
    } else if not line.has_entity_list() {
      repeats += 1
    }
  }

  (new_sentences, repeats)
}

// Their indexes, in the order of the paste.
fn gaining_sentences(outcomes: [List<Outcome>], base: Project) -> List<Size> {
  var gaining = Set<Size>()
  for line in outcomes {
    for outcome in line {
      if outcome is :taken(placed) and placed.sentence < base.sentences.size {
        gaining.add(placed.sentence)
      }
    }
  }

  gaining.keys()
}

fn omissions_in(lines: [PastedLine], outcomes: [List<Outcome>]) -> List<Omission> {
  var omissions = List<Omission>()
  for at, line in lines {
    if line.content is :refused(why) {
      omissions.push(Omission { line_number: line.number, what: :line(why) })
    }

    for nth, given in line.entities() {
      :left_out(why) = outcomes[at][nth] else continue
      omissions.push(Omission { line_number: line.number, what: :entity(nth, given, why) })
    }
  }

  omissions
}

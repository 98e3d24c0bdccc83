// A slow, plain model of what's proposed and what's inconsistent, written from README.md. It uses
// none of the functions that Survey does, not even those on spans, so that no slip is in both.
import ./helpers { GeneratedSentence, Small, generated_project, mark, words }
import ./labels { LabelId }
import ./phrase { Occurrence, Treatment }
import ./project { Project }
import ./survey { Survey }

// Any run of words in a sentence, with what has been decided about it.
data Run {
  sentence: Size,
  from: Size,
  to: Size,
  text: Text,
  label: LabelId?,
  is_read: Bool,
  is_declined: Bool,
  is_on_purpose: Bool,
}

fn Run.length(self) -> Int { @to - @from }

fn Run.shared_words(self, other: Run) -> Int {
  if @sentence != other.sentence { return 0 }
  max(min(@to, other.to) - max(@from, other.from), 0)
}

fn Run.is_inside(self, other: Run) -> Bool {
  @shared_words(other) == @length() and @length() < other.length()
}

// `known` has each run whose text is labelled somewhere, from left to right. `labelled` goes by
// sentence, and then by when each was labelled.
data Model { known: List<Run>, labelled: List<Run> }

fn Model.new(project: Project) -> Model {
  var runs = List<Run>(), labelled = List<Run>()
  for at, sentence in project.sentences {
    for from in 0..sentence.line.words.size {
      for to in (from + 1)..=sentence.line.words.size { runs.push(run_at(project, at, from, to)) }
    }

    for it in sentence.marks { labelled.push(run_at(project, at, it.span.from, it.span.to)) }
  }

  Model { known: runs.filter(run => labelled.any(it => it.text == run.text)), labelled }
}

fn run_at(project: Project, at: Size, from: Size, to: Size) -> Run {
  sentence = project.sentences[at]
  Run {
    sentence: at,
    from,
    to,
    text: sentence.line.words[from..to]
      .map(it => sentence.line.text[it.start..it.end].lower_ascii())
      .join(" "),
    label: sentence.marks.first_where(it => it.span == words(from, to))?.label,
    is_read: sentence.is_read,
    is_declined: sentence.declined.has(words(from, to)),
    is_on_purpose: sentence.on_purpose.has(words(from, to)),
  }
}

fn Model.usual_label(self, run: Run) -> LabelId {
  uses = @labelled.filter(it => it.text == run.text)
  ranked = uses.sorted_by(use => -uses.count(it => it.label == use.label and not it.is_on_purpose))
  ranked[0].label else panic("a labelled run has no label")
}

fn Model.is_mere_part(self, run: Run) -> Bool {
  @labelled.any(outer => run.is_inside(outer) and not @is_ever_nested(run.text, outer.text))
}

fn Model.is_ever_nested(self, inner: Str, outer: Str) -> Bool {
  @labelled.any(a => a.text == inner and @labelled.any(b => b.text == outer and a.is_inside(b)))
}

fn Model.crosses_a_label(self, run: Run) -> Bool {
  @labelled.any(it => 0 < run.shared_words(it) < min(run.length(), it.length()))
}

fn Model.may_propose(self, run: Run) -> Bool {
  is_decided = run.is_read or run.is_declined or run.label is not none
  is_only_on_purpose = @labelled.filter(it => it.text == run.text).all(it => it.is_on_purpose)
  not is_decided and not is_only_on_purpose and not @crosses_a_label(run) and not @is_mere_part(run)
}

fn Model.proposed(self) -> List<Run> {
  var waiting = @known.filter(run => @may_propose(run)), chosen = List<Run>()
  while waiting.min_by(run => (-run.length(), run.from)) is some(best) {
    chosen.push(best)
    waiting = waiting.filter(run => run.shared_words(best) == 0)
  }

  chosen.sorted_by(run => run.from)
}

fn Model.treatment(self, run: Run, proposed: [Run]) -> Treatment? {
  if run.label is some(label) { return :labelled(label) }
  if proposed.has(run) { return :proposed(@usual_label(run)) }
  if not (run.is_read or run.is_declined) or @is_mere_part(run) { return none }
  if @labelled.any(it => 0 < run.shared_words(it) < run.length()) {
    :other_edges
  } else {
    :unlabelled
  }
}

// The occurrences of each known phrase.
fn Model.phrases(self) -> List<List<Occurrence>> {
  proposed = @proposed()
  var phrases = Map<Text, List<Occurrence>>()
  for run in @known {
    treatment = @treatment(run, proposed) else continue
    is_on_purpose = run.is_on_purpose and not proposed.has(run)
    span = words(run.from, run.to)
    phrases.get_or_insert(run.text, [])
      .push(Occurrence { sentence: run.sentence, span, treatment, is_on_purpose })
  }

  phrases.values()
}

fn disagree(occurrences: [Occurrence]) -> Bool {
  compared = occurrences.filter(it => not it.is_on_purpose and it.treatment is not :proposed(_))
  Set.of(compared.map(it => it.treatment)).size > 1
}

// No rule says which comes first of two phrases that begin at one word.
fn by_first_place(phrases: [List<Occurrence>]) -> List<List<Occurrence>> {
  phrases.sorted_by(it => (it[0].sentence, it[0].span.from, it[0].span.to))
}

test "the proposals are the model's" (generated: [GeneratedSentence; 4]) {
  project = generated_project(generated)
  model = Model(project)
  proposed = model.proposed()
  expect Survey(project).proposals == List.filled_by(
    generated.size,
    at => proposed
      .filter(run => run.sentence == at)
      .map(run => mark(run.from, run.to, model.usual_label(run))),
  )
}

test "the known phrases and the inconsistent ones are the model's" (
  generated: [GeneratedSentence; 4],
) {
  project = generated_project(generated)
  (survey, expected) = (Survey(project), Model(project).phrases())
  expect by_first_place(survey.phrases.values().map(it => it.occurrences)) == expected
  expect by_first_place(survey.inconsistent().map(it => it.occurrences))
    == expected.filter(it => disagree(it))
}

// The places are found afresh, so this also covers any that the survey missed, or that settling
// made.
test "once a phrase is settled, the model finds no compared place that was skipped" (
  generated: [GeneratedSentence; 3],
  chosen: Small?,
) {
  (before, label) = (generated_project(generated), chosen.map(it => it + 1))
  for phrase in Survey(before).inconsistent() {
    var after = copy before
    counts = phrase.treat_alike(edit after, label)
    model = Model(after)
    proposed = model.proposed()
    first = phrase.occurrences[0]
    text = run_at(before, first.sentence, first.span.from, first.span.to).text
    for run in model.known.filter(it => it.text == text and not it.is_on_purpose) {
      if model.treatment(run, proposed) is none | some(:proposed(_)) { continue }
      expect run.label == label or (label is not none and model.crosses_a_label(run))
    }

    places = Model(before).known.filter(it => it.text == text)
    expect counts.changed
      == places.count(it => it.label != run_at(after, it.sentence, it.from, it.to).label)
  }
}

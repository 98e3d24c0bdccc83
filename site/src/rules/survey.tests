import ./helpers {
  GeneratedSentence, generated_project, mark, person, place, product, project_of, words,
}
import ./phrase { PlaceCounts }

fn phrase_in(project: Project, key: Str) -> Phrase {
  Survey(project).phrases.get(key) else panic("the phrase isn't known")
}

fn treatments(project: Project, key: Str) -> List<Treatment> {
  phrase_in(project, key).occurrences.map(it => it.treatment)
}

fn flagged(project: Project) -> List<Text> { Survey(project).inconsistent().map(it => it.text) }

test "a missing label counts once the sentence is read, or the proposal is declined" {
  var project = project_of(["Oslo", "to oslo"])
  project.decide(0, :mark(mark(0, 1, place)))
  expect treatments(project, "oslo") == [:labelled(place), :proposed(place)]
  expect flagged(project).is_empty()
  project.decide(1, each(:set_read(true), :decline(words(1, 2))))
  expect treatments(project, "oslo") == [:labelled(place), :unlabelled]
  expect flagged(project) == ["Oslo"]
}

test "two labels disagree even within a sentence, until one is on purpose" {
  var project = project_of(["Jordan in Jordan"])
  project.decide(0, :mark(mark(0, 1, person)))
  project.decide(0, :mark(mark(2, 3, place)))
  expect flagged(project) == ["Jordan"]
  project.decide(0, :set_on_purpose(words(0, 1), true))
  expect flagged(project).is_empty()
}

test "a part of a longer phrase is compared only if it's sometimes labelled there" {
  var project = project_of(["York", "New York", "to New York"])
  for at, made in [mark(0, 1, place), mark(0, 2, place), mark(1, 3, place)] {
    project.decide(at, :mark(made))
    project.decide(at, :set_read(true))
  }

  expect flagged(project).is_empty()
  project.decide(1, :mark(mark(1, 2, place)))
  expect treatments(project, "york") == [:labelled(place), :labelled(place), :unlabelled]
}

test "treating a phrase alike spares what's on purpose or proposed, and labels that it would cross" {
  var project = project_of(["Ada King", "Ada King.", "Ada King Street", "Ada King!", "Ada King?"])
  for at, made in [mark(0, 2, person), mark(0, 2, place), mark(1, 3, place), mark(0, 2, product)] {
    project.decide(at, :mark(made))
    project.decide(at, :set_read(true))
  }

  project.decide(3, :set_on_purpose(words(0, 2), true))
  phrase = phrase_in(project, "ada king")
  expect phrase.treat_alike(edit project, person) == PlaceCounts { changed: 1, blocked: 1 }
  expect treatments(project, "ada king")
    == [:labelled(person), :labelled(person), :other_edges, :labelled(product), :proposed(person)]
}

test "every label and every proposal is listed once" (generated: [GeneratedSentence; 3]) {
  project = generated_project(generated)
  survey = Survey(project)
  listed =
    survey.phrases.values().flat_map(phrase => phrase.groups().flat_map(it => it.occurrences))
  expect listed.count(it => it.treatment is :labelled(_))
    == project.sentences.sum(it => it.marks.size)
  expect listed.count(it => it.treatment is :proposed(_)) == survey.proposals.sum(it => it.size)
}

test "a phrase with an apostrophe disagrees with itself in another case" {
  (first, second, listed) = each(
    ("D'Angelo", "d’angelo", "D'Angelo"),
    ("Vitamin D's uses", "vitamin d's uses", "Vitamin D"),
    ("Model L", "model l' review", "Model L"),
  )

  var project = project_of([first, second])
  project.decide(0, :mark(mark(0, 2, person)))
  project.decide(1, :mark(mark(0, 2, product)))
  expect flagged(project) == [listed]
}

test "a phrase that loses its label is no longer on purpose, and is pointed out again" {
  var project = project_of(["Jordan in Jordan", "Ada"])
  project.decide(0, :set_read(true))
  project.decide(0, :mark(mark(0, 1, person)))
  project.decide(0, :mark(mark(2, 3, place)))
  project.decide(1, :mark(mark(0, 1, product)))
  for at in 0..2 { project.decide(at, :set_on_purpose(words(0, 1), true)) }
  project.remove_label(person)
  expect flagged(project) == ["Jordan"]
  expect project.sentences[1].on_purpose == [words(0, 1)]
}

test "a phrase that was partly labelled on purpose is pointed out once it has no label" {
  var project = project_of(["Ada King", "Ada King wrote"])
  project.decide(0, :mark(mark(0, 2, person)))
  project.decide(1, :mark(mark(0, 1, product)))
  project.decide(1, :set_read(true))
  project.decide(1, :set_on_purpose(words(0, 2), true))
  expect flagged(project).is_empty()
  project.decide(1, each(:decline(words(0, 1)), :drop_label(product)))
  expect flagged(project) == ["Ada King"]
}

test "a name is proposed even if it was pasted with a soft hyphen or a direction mark" {
  var project = project_of(["New York", each("Ne\u{ad}w York", "\u{200e}New\u{200e} York")])
  project.decide(0, :mark(mark(0, 2, place)))
  expect Survey(project).proposals[1] == [mark(0, 2, place)]
}

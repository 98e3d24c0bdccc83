import json
import ./helpers { project_of }
import ./records { read_paste }

const job = Label { id: 9, name: "Job title", shortcut: "j", color: 4 }

fn her_labels() -> Labels {
  var labels = project_of([]).labels
  labels.put(job) catch _ { panic("the labels clash") }
  labels
}

fn others_of(
  names: [Str],
  labels: Labels,
  chosen: Map<Text, Choice> = Map(),
) -> Map<Text, OtherName> {
  lines =
    names.map(it => json.fill(`{"text":"a","entities":[7,{"start":0,"end":1,"label":?}]}`, it))
  other_names(read_paste(lines.join("\n")), labels, chosen)
}

fn meaning(name: Str, labels: Labels, choice: Choice = :new_label) -> Meaning {
  meaning_of(
    name,
    others_of([name], labels, chosen: Map.of([name], it => (tag_of(it), choice))),
    labels,
  )
}

test "a name means her label of exactly that name, with space and underscore alike" {
  expect meaning(each("Job title", "Job_title"), her_labels(), choice: :leave_out) == :label(job)
  names = ["Person", "a b", "person", "Job_title", "a_b", "Job-title", "person"]
  expect others_of(names, her_labels()).values().map(it => it.name)
    == ["a b", "person", "Job-title"]
}

test "another name starts as a new label, with the key that Edit labels would suggest" {
  expect meaning("PER", her_labels())
    == :label(Label { id: 4, name: "PER", shortcut: "e", color: 5 })
}

test "a name starts as left out if it isn't allowed, or the keys have run out" {
  name = each("job/title", "", " ", "Person ", "a|b", "abcdefghijklmnopqrstuvwxy")
  expect meaning(name, her_labels()) == :left_out(:not_allowed)

  var labels = Labels()
  for id in 0..36 {
    labels.put(Label { id, name: "L{id}", shortcut: labels.free_key_for("") else "a", color: 1 })
  }

  expect meaning("PER", labels) == :left_out(:no_key)
}

test "she can give any name one of her own labels, or leave it out" {
  name = each("TITLE", "job/title")
  expect meaning(name, her_labels(), choice: :own(job)) == :label(job)
  expect meaning(name, her_labels(), choice: :leave_out) == :left_out(:not_wanted)
}

test "a choice doesn't pass to the label that takes a deleted one's id" {
  var labels = her_labels()
  labels.remove(job.id)
  labels.put(Label { ..job, name: "Journal" })
  expect meaning("TITLE", labels, choice: :own(job)) == meaning("TITLE", labels)
}

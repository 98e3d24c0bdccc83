test "a name or a key can't be used twice, but a label can keep its own" {
  job = Label { id: 1, name: "Job title", shortcut: "j", color: 1 }
  var labels = Labels()
  labels.put(job)
  expect labels.put(Label { ..job, id: 2, name: "Journal" }) fails Clash.key_taken("Job title")
  expect labels.put(Label {
    id: 2,
    name: "Job_title",
    shortcut: "t",
    color: 2,
  }) fails Clash.name_taken("Job title")

  labels.put(Label { ..job, name: "Job" })
  expect labels.all == [Label { ..job, name: "Job" }]
  expect (labels.unused_id(), labels.rarest_color()) == (2, 2)
}

test "a name can't hold what separates tags" {
  expect LabelName.of(each("", "a|b", "a\tb", "a\nb")) is none
  expect LabelName.of("Lieu-dit É") is not none
}

test "a label can be added after one from a backup that has the highest id" {
  var labels = Labels()
  labels.put(Label { id: Int.max_value(), name: "Job", shortcut: "j", color: 1 })
  expect not labels.has(labels.unused_id())
}

test "there's an unused id whatever ids are taken" (ids: [Int; 3]) {
  var labels = Labels()
  for at, id in ids {
    labels.put(Label { id, name: "L{at}", shortcut: "{at}", color: 1 })
  }

  expect not ids.has(labels.unused_id())
}

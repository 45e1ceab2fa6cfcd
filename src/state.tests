// These tests break each rule on purpose. The mutations never do, so nothing else would notice if a
// rule were weakened or removed.
import ../share/question { Choice }

fn survey_by(researcher_id: Str, stage: Stage = :draft) -> Survey {
  question = SavedQuestion {
    title: "Speeches",
    introduction: "",
    wordings: Pair { a: Private(researcher_id, "Allow?"), b: Private(researcher_id, "Forbid?") },
    choices: [Choice { id: 1, label: "Yes" }, Choice { id: 2, label: "No" }],
  }

  Survey { researcher_id, created_at: Moment.epoch(), question, stage }
}

// Rita has a survey at each stage, and Ann has been given wording A of the one that's started.
fn sample_state() -> State {
  var sample = State {}
  sample.surveys.put("draft", survey_by("rita"))
  sample.surveys.put("open", survey_by("rita", stage: :open))
  sample.surveys.put("started", survey_by("rita", stage: :open))
  sample.assignments.put(("started", "ann"), :a)
  sample
}

// Returns whether the rules let this person make this edit to the sample.
fn is_allowed(user_id: Str, role: Role, make_edit: fn(edit State)) -> Bool {
  before = sample_state()
  var after = copy before, tx = saved_state.fake_tx(user_id, Moment.epoch(), role.rank())
  make_edit(edit after)
  saved_state.run_rules(before, after, edit tx)
  tx.broken_rule is none
}

test "only staff can set someone else's name" {
  expect is_allowed("ann", :participant, db => db.names.put("ann", "Ann"))
  expect not is_allowed("bo", :participant, db => db.names.put("ann", "Ann"))
  expect is_allowed("bo", :researcher, db => db.names.put("ann", "Ann"))
}

test "only a researcher writes a survey, in their own name" {
  expect is_allowed("rita", :researcher, db => db.surveys.put("new", survey_by("rita")))
  expect not is_allowed("ann", :participant, db => db.surveys.put("new", survey_by("ann")))
  expect not is_allowed("sam", :admin, db => db.surveys.put("new", survey_by("rita")))
}

test "only its researcher changes a survey" {
  opened = survey_by("rita", stage: :open)
  expect is_allowed("rita", :participant, db => db.surveys.put("draft", opened))
  expect not is_allowed("sam", :admin, db => db.surveys.put("draft", opened))
  expect not is_allowed("sam", :admin, db => db.surveys.put("draft", survey_by("sam")))
  expect not is_allowed("sam", :admin, db => db.surveys.remove("draft"))
}

test "a survey freezes at its first assignment" {
  var changed = survey_by("rita", stage: :open)
  match each(0..4) {
    0 => changed.question.wordings.a = Private("rita", "Permit?")
    1 => changed.question.wordings.b = Private("rita", "Ban?")
    2 => changed.question.choices[0].label = "Always"
    else => changed.question.title = "Censorship"
  }

  expect is_allowed("rita", :researcher, db => db.surveys.put("open", changed))
  expect not is_allowed("rita", :researcher, db => db.surveys.put("started", changed))
  expect not is_allowed("rita", :researcher, db => db.surveys.remove("started"))
}

test "a participant keeps their wording" {
  expect not is_allowed("ann", :participant, db => db.assignments.put(("started", "ann"), :b))
  expect not is_allowed("ann", :participant, db => db.assignments.remove(("started", "ann")))
}

test "people start for themselves, in someone else's open survey" {
  expect is_allowed("bo", :participant, db => db.assignments.put(("open", "bo"), :a))
  expect not is_allowed("sam", :admin, db => db.assignments.put(("open", "bo"), :a))
  expect not is_allowed("rita", :researcher, db => db.assignments.put(("open", "rita"), :a))
  id = each("draft", "missing")
  expect not is_allowed("bo", :participant, db => db.assignments.put((id, "bo"), :a))
}

test "the two groups never differ by more than one" {
  expect is_allowed("bo", :participant, db => db.assignments.put(("started", "bo"), :b))
  expect not is_allowed("bo", :participant, db => db.assignments.put(("started", "bo"), :a))
}

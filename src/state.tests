// These tests break each rule on purpose. The mutations never do, so nothing else would notice if a
// rule were weakened or removed.
import system
import ../share/question { Choice }
import ../share/tally { ChoiceCount }

fn survey_by(researcher_id: Str, stage: Stage = :draft) -> Survey {
  question = SavedQuestion {
    title: "Speeches",
    introduction: "",
    wordings: Pair { a: Private(researcher_id, "Allow?"), b: Private(researcher_id, "Forbid?") },
    choices: [Choice { id: 1, label: "Yes" }, Choice { id: 2, label: "No" }],
  }

  Survey { researcher_id, created_at: Moment.epoch(), question, stage }
}

fn closed_with(leavers_from_a: Int) -> Survey {
  closed_as(tally_of(yes: (0, 0), no: (0, 0), left: (leavers_from_a, 0)))
}

// Each pair has how many in A, and how many in B.
fn tally_of(yes: (Int, Int), no: (Int, Int), left: (Int, Int)) -> Tally {
  Tally {
    choices: [
      ChoiceCount { id: 1, label: "Yes", people: Pair { a: yes.0, b: yes.1 } },
      ChoiceCount { id: 2, label: "No", people: Pair { a: no.0, b: no.1 } },
    ],
    abandoned: Pair { a: left.0, b: left.1 },
  }
}

fn closed_as(counts: Tally) -> Survey {
  survey_by("rita", stage: :closed(Closing { at: Moment.epoch(), tally: counts }))
}

fn answer_by(person_id: Str, choice_id: Int) -> Private<Answer> {
  Private(person_id, Answer { choice_id })
}

// Rita has a survey at each stage, and Ann has been given wording A in three of them.
fn sample_state() -> State {
  var sample = State {}
  sample.surveys.put("draft", survey_by("rita"))
  sample.surveys.put("open", survey_by("rita", stage: :open))
  sample.surveys.put("started", survey_by("rita", stage: :open))
  sample.assignments.put(("started", "ann"), :a)
  sample.surveys.put("closed", closed_with(leavers_from_a: 1))
  sample.assignments.put(("closed", "ann"), :a)
  sample.surveys.put("answered", survey_by("rita", stage: :open))
  sample.assignments.put(("answered", "ann"), :a)
  sample.answers.put(("answered", "ann"), answer_by("ann", 1))
  sample
}

// Returns whether the rules let this person make this edit to the sample.
fn is_allowed(user_id: Str, role: Role, make_edit: fn(edit State)) -> Bool {
  is_allowed_from(
    sample_state(),
    saved_state.fake_tx(user_id, Moment.epoch(), role.rank()),
    make_edit,
  )
}

fn is_allowed_from(before: State, take tx: saved_state.Tx, make_edit: fn(edit State)) -> Bool {
  var after = copy before
  make_edit(edit after)
  saved_state.run_rules(before, after, edit tx)
  tx.broken_rule is none
}

test "only staff can set someone else's name" {
  expect is_allowed("ann", :participant, db => db.names.put("ann", "Ann"))
  expect not is_allowed("bo", :participant, db => db.names.put("ann", "Ann"))
  expect is_allowed("bo", :researcher, db => db.names.put("ann", "Ann"))
}

test "a new account's address is ASCII, though an older one's needn't be" {
  (email, is_ascii) = each(
    ("eva@xn--mller-kva.example", true),
    ("éva@example.com", false),
    ("eva@müller.example", false),
  )
  var tx = saved_state.fake_tx("sam", Moment.epoch(), Role.admin.rank())
  var before = State {}, id = ""
  with Fs, Disk, FileInfo, FileControl = system.FakeDisk.new() {
    with saved_state.Store = database.open(store_options) {
      id = members.add_account(edit tx, email, members.no_password(), database).id
    }
  }

  is_older = each(false, true)
  if is_older { before.names.put(id, "E") }
  expect is_allowed_from(before, tx, db => db.names.put(id, "Eva")) == (is_ascii or is_older)
}

test "only a researcher writes a survey, in their own name" {
  expect is_allowed("rita", :researcher, db => db.surveys.put("new", survey_by("rita")))
  expect not is_allowed("ann", :participant, db => db.surveys.put("new", survey_by("ann")))
  expect not is_allowed("sam", :admin, db => db.surveys.put("new", survey_by("rita")))
}

test "only its researcher changes a survey" {
  opened = survey_by("rita", stage: :open)
  expect is_allowed("rita", :participant, db => db.surveys.put("draft", opened))
  expect not is_allowed("sam", :admin, db => db.surveys.put("draft", opened))
  expect not is_allowed("sam", :admin, db => db.surveys.put("draft", survey_by("sam")))
  expect not is_allowed("sam", :admin, db => db.surveys.remove("draft"))
}

test "a survey's wordings differ, and so do its choices" {
  var repeating = survey_by("rita")
  match each(0..3) {
    0 => repeating.question.wordings.b = Private("rita", "Allow?")
    1 => repeating.question.choices[1].id = 1
    else => repeating.question.choices[1].label = "Yes"
  }

  expect not may_save("new", repeating) and not may_save("draft", repeating)
}

test "a survey freezes at its first assignment" {
  var changed = survey_by("rita", stage: :open)
  match each(0..6) {
    0 => changed.question.wordings.a = Private("rita", "Permit?")
    1 => changed.question.wordings.b = Private("rita", "Ban?")
    2 => changed.question.choices[0].label = "Always"
    3 => changed.question.plan.places = 20
    4 => changed.question.plan.deadline = noon
    else => changed.question.title = "Censorship"
  }

  expect is_allowed("rita", :researcher, db => db.surveys.put("open", changed))
  expect not is_allowed("rita", :researcher, db => db.surveys.put("started", changed))
  expect not is_allowed("rita", :researcher, db => db.surveys.remove("started"))
}

test "a survey goes from draft to open to closed, and never back" {
  (draft, open, closed) = (survey_by("rita"), survey_by("rita", stage: :open), closed_with(0))
  expect [draft, open, closed].map(next => may_save("new", next)) == [true, false, false]
  expect [draft, open, closed].map(next => may_save("draft", next)) == [true, true, false]
  expect [draft, open, closed].map(next => may_save("open", next)) == [false, true, true]
  expect not may_save("started", draft) and not may_save("closed", draft)
}

fn may_save(id: Str, survey: Survey) -> Bool {
  is_allowed("rita", :researcher, db => db.surveys.put(id, survey))
}

test "a participant keeps their wording" {
  expect not is_allowed("ann", :participant, db => db.assignments.put(("started", "ann"), :b))
  expect not is_allowed("ann", :participant, db => db.assignments.remove(("started", "ann")))
}

test "people start for themselves, in someone else's open survey" {
  expect is_allowed("bo", :participant, db => db.assignments.put(("open", "bo"), :a))
  expect not is_allowed("sam", :admin, db => db.assignments.put(("open", "bo"), :a))
  expect not is_allowed("rita", :researcher, db => db.assignments.put(("open", "rita"), :a))
  id = each("draft", "missing")
  expect not is_allowed("bo", :participant, db => db.assignments.put((id, "bo"), :a))
}

test "the two groups never differ by more than one" {
  expect is_allowed("bo", :participant, db => db.assignments.put(("started", "bo"), :b))
  expect not is_allowed("bo", :participant, db => db.assignments.put(("started", "bo"), :a))
}

test "a survey never has more starters than places" {
  var before = sample_state()
  _ = before.surveys.update("open", survey => { survey.question.plan.places = 20 })
  taken = each(19, 20)
  for i in 0..taken {
    before.assignments.put(("open", "person{i}"), Side.all[i % 2])
  }

  tx = saved_state.fake_tx("bo", Moment.epoch())
  expect is_allowed_from(before, tx, db => db.assignments.put(("open", "bo"), :b)) == (taken == 19)
}

test "an admin may close a survey, but do nothing else to it" {
  var closed = closed_with(leavers_from_a: 0)
  expect is_allowed("sam", :admin, db => db.surveys.put("open", closed))
  expect not is_allowed("sam", :researcher, db => db.surveys.put("open", closed))
  expect not is_allowed("sam", :admin, db => db.surveys.put("draft", closed))
  closed.question.title = "Censorship"
  expect not is_allowed("sam", :admin, db => db.surveys.put("open", closed))
}

test "a closed survey never changes" {
  reopened = survey_by("rita", stage: :open)
  expect not is_allowed("rita", :admin, db => db.surveys.put("closed", reopened))
  expect not is_allowed("rita", :admin, db => db.surveys.remove("closed"))

  // Other rules refuse those two as well, but only this one refuses a new date.
  var redated = closed_with(leavers_from_a: 1)
  if edit redated.stage is :closed(closing) { closing.at += 1h }
  expect not may_save("closed", redated)
}

test "the results add up to those who started" {
  leavers = each(0..3)
  is_accepted =
    is_allowed("rita", :researcher, db => db.surveys.put("started", closed_with(leavers)))
  expect is_accepted == (leavers == 1)
}

test "a survey doesn't close if a saved answer would be left out of its results" {
  var before = sample_state(), tx = saved_state.fake_tx("rita", Moment.epoch())
  before.answers.put(("answered", "ann"), answer_by("ann", 3))
  var after = copy before
  after.surveys.put("answered", closed_with(leavers_from_a: 0))
  saved_state.run_rules(before, after, edit tx)
  expect tx.broken_rule is some(rule) and "{rule}".contains("the results add up")
}

test "each starter is counted under their wording and their answer" {
  // Ann had wording A, and said Yes.
  counts = tally_of(yes: (1, 0), no: (0, 0), left: (0, 0))
  expect may_save("answered", closed_as(counts))

  // Each of these has the right total for both groups.
  var wrong = counts
  match each(0..7) {
    0 => wrong = tally_of(yes: (0, 0), no: (1, 0), left: (0, 0))
    1 => wrong = tally_of(yes: (0, 0), no: (0, 0), left: (1, 0))
    2 => wrong = tally_of(yes: (1, 1), no: (0, 0), left: (0, -1))
    3 => wrong.choices[0].label = "No"
    4 => wrong.choices[1].id = 3
    5 => wrong.choices.reverse()
    else => wrong.choices.truncate(1)
  }

  expect not may_save("answered", closed_as(wrong))
}

test "people answer for themselves, after starting and before closing" {
  (anns, bos) = (answer_by("ann", 2), answer_by("bo", 2))
  expect is_allowed("ann", :participant, db => db.answers.put(("started", "ann"), anns))
  expect not is_allowed("bo", :admin, db => db.answers.put(("started", "ann"), anns))
  expect not is_allowed("ann", :participant, db => db.answers.put(("started", "ann"), bos))
  id = each("open", "closed")
  expect not is_allowed("ann", :participant, db => db.answers.put((id, "ann"), anns))
}

test "an answer is one of its survey's choices" {
  choice_id = each(-1..=3)
  answer = answer_by("ann", choice_id)
  expect is_allowed("ann", :participant, db => db.answers.put(("started", "ann"), answer))
    == (choice_id is 1 | 2)
}

test "an answer is final" {
  another = answer_by("ann", 2)
  expect not is_allowed("ann", :participant, db => db.answers.put(("answered", "ann"), another))
  expect not is_allowed("ann", :participant, db => db.answers.remove(("answered", "ann")))
}

// ## Deadlines

const noon = Moment.epoch() + 12h

fn due_at(deadline: Moment?, take survey: Survey) -> Survey {
  survey.question.plan.deadline = deadline
  survey
}

// Like `is_allowed`, but each of the sample's surveys has its deadline at noon.
fn is_allowed_at(now: Moment, user_id: Str, make_edit: fn(edit State)) -> Bool {
  var before = sample_state()
  for (id, survey) in before.surveys.all().to_list() {
    before.surveys.put(id, due_at(noon, survey))
  }

  is_allowed_from(before, saved_state.fake_tx(user_id, now), make_edit)
}

test "nobody starts or answers from the deadline on" {
  (now, answer) = (noon + each(-1ms, 0ms, 24h), answer_by("ann", 1))
  expect is_allowed_at(now, "bo", db => db.assignments.put(("open", "bo"), :a)) == (now < noon)
  expect is_allowed_at(now, "ann", db => db.answers.put(("started", "ann"), answer)) == (now < noon)
}

test "a survey is opened or edited only while its deadline is ahead" {
  (now, open) = (noon + each(-1ms, 0ms, 24h), survey_by("rita", stage: :open))
  expect is_allowed_at(now, "rita", db => db.surveys.put("draft", due_at(noon, open)))
    == (now < noon)
  for extended in [due_at(noon + 48h, open), due_at(none, open)] {
    expect is_allowed_at(now, "rita", db => db.surveys.put("open", extended)) == (now < noon)
  }

  expect not is_allowed_at(noon - 1h, "rita", db => db.surveys.put("open", due_at(noon - 1h, open)))
  expect is_allowed_at(
    now,
    "rita",
    db => db.surveys.put("draft", due_at(now - 1h, survey_by("rita"))),
  )
}

test "a survey closes by itself only once its deadline has come, and is dated then" {
  (now, at) = (noon + each(-1ms, 0ms, 24h), noon + each(-1ms, 0ms, 24h))
  var closed = due_at(noon, closed_with(leavers_from_a: 0))
  if edit closed.stage is :closed(closing) { closing.at = at }
  expect is_allowed_at(now, "", db => db.surveys.put("open", closed))
    == (now >= noon and at == noon)
  expect is_allowed_at(now, "rita", db => db.surveys.put("open", closed)) == (at == min(now, noon))
}

// ## Handovers

type Colleague = able | participant | disabled | invited | unknown

// Adds such an account, and returns its id.
fn add_colleague(edit tx: saved_state.Tx, colleague: Colleague) -> Text {
  if colleague is :unknown { return "nobody" }
  password = if colleague is :invited {
    members.no_password()
  } else {
    members.hash_password("a-password", database)
  }

  id = members.add_account(edit tx, "ravi@example.com", password, database).id
  role: Role = if colleague is :participant { :participant } else { :researcher }
  members.set_role(edit tx, id, role.rank(), members.allowed_by_app(), database)
  if colleague is :disabled {
    members.disable(edit tx, id, members.allowed_by_app(), database)
  }

  id
}

type Slip = by_admin | reworded | opened | closed | to_starter | forgets_rita | forgets_rosa

// Whether Rita may hand on a survey that she had from Rosa.
fn may_hand_over(colleague: Colleague, slip: Slip?) -> Bool {
  giver_id: Str = if slip is some(:by_admin) { "sam" } else { "rita" }
  var tx = saved_state.fake_tx(giver_id, Moment.epoch(), Role.admin.rank())
  var before = sample_state(), colleague_id = ""
  with Fs, Disk, FileInfo, FileControl = system.FakeDisk.new() {
    with saved_state.Store = database.open(store_options) {
      colleague_id = add_colleague(edit tx, colleague)
    }
  }

  id: Str = match slip {
    some(:reworded | :opened) => "draft"
    some(:closed) => "closed"
    else => "answered"
  }

  _ = before.surveys.update(id, survey => { survey.giver_ids = ["rosa"] })
  var handed = before.surveys.get(id) else panic("it's in the sample")
  handed.researcher_id = colleague_id
  handed.giver_ids.push("rita")
  match slip {
    some(:reworded) => handed.question.wordings.a = Private("rita", "Permit?")
    some(:opened) => handed.stage = :open
    some(:to_starter) => before.assignments.put((id, colleague_id), :b)
    some(:forgets_rita) => handed.giver_ids = ["rosa"]
    some(:forgets_rosa) => handed.giver_ids = ["rita"]
    else => {}
  }

  is_allowed_from(before, tx, db => db.surveys.put(id, handed))
}

test "a survey goes only to a researcher who can sign in" {
  colleague = each(Colleague.all)
  expect may_hand_over(colleague, none) == (colleague is :able)
}

test "a handover is its researcher's doing, changes nothing else, and is remembered" {
  expect not may_hand_over(:able, each(Slip.all))
}

test "someone who has handed a survey over isn't forgotten, and doesn't start it" {
  var before = sample_state()
  _ = before.surveys.update("open", survey => { survey.giver_ids = ["rosa"] })
  ritas = saved_state.fake_tx("rita", Moment.epoch())
  rosas = saved_state.fake_tx("rosa", Moment.epoch())
  forgetful = survey_by("rita", stage: :open)
  expect not is_allowed_from(before, ritas, db => db.surveys.put("open", forgetful))
  expect not is_allowed_from(before, rosas, db => db.assignments.put(("open", "rosa"), :a))
}

// Who may see and do what. Queries and mutations get their rows from these functions, and don't
// test the user themselves.
import calls
import server/backend { User }
import server/members { Members }
import server/private_rows { Private }
import ../share/plan { MainOutcome, Plan }
import ../share/question { Question, Wording }
import ../share/sides { Pair, Side }
import ./roles { Role }
import ./state { Answer, State, Survey }

pub fn is_researcher(user: User) -> Bool { user.role >= Role.researcher.rank() }
pub fn is_admin(user: User) -> Bool { user.role >= Role.admin.rank() }

pub fn check_is_researcher(user: User) {
  if not is_researcher(user) {
    fail calls.forbidden("Only researchers can write surveys. An admin can make you one.")
  }
}

// To anyone but its researcher, a draft looks like a survey that doesn't exist.
pub fn survey(db: State, user: User, id: Str) -> Survey {
  if db.surveys.get(id) is some(saved) and (saved.stage is not :draft or owns(user, saved)) {
    return saved
  }

  fail calls.not_found("There's no such survey. It may have been deleted.")
}

// Every user may know of these. Both lists have the newest first, each with its id.
pub fn open_surveys(db: State) -> List<(Text, Survey)> {
  db.surveys.all_by(it => it.open).reversed().to_list()
}

pub fn closed_surveys(db: State, limit: Int) -> List<(Text, Survey)> {
  db.surveys.all_by(it => it.closed).reversed().limit(limit).to_list()
}

pub fn owns(user: User, saved: Survey) -> Bool { saved.researcher_id == user.id }

pub fn own_surveys(db: State, user: User) -> List<(Text, Survey)> {
  db.surveys.all_with_key(it => it.researcher, user.id).to_list()
}

pub fn own_survey(db: State, user: User, id: Str) -> Survey {
  saved = survey(db, user, id)
  if not owns(user, saved) {
    fail calls.forbidden("Only this survey's researcher can do that.")
  }

  saved
}

// An admin may, so that a survey isn't left open for good when its researcher has gone.
pub fn may_close(user: User, saved: Survey) -> Bool { owns(user, saved) or is_admin(user) }

pub fn survey_to_close(db: State, user: User, id: Str) -> Survey {
  saved = survey(db, user, id)
  if not may_close(user, saved) {
    fail calls.forbidden("Only this survey's researcher or an admin can close it.")
  }

  saved
}

// Every other address gets the same refusal, since the giver may no longer see the list of people.
pub fn colleague_id(accounts: Members, user: User, email: Str) -> Text {
  if accounts.by_name(email.trim()) is some(member)
      and member.id != user.id
      and member.role >= Role.researcher.rank()
      and not (member.disabled or member.invited) {
    return member.id
  }

  fail calls.invalid(
    "That isn't the address of another researcher or admin who can sign in.",
    field: "email",
  )
}

pub fn has_handed_over(user: User, saved: Survey) -> Bool { saved.giver_ids.has(user.id) }

pub fn survey_to_take(db: State, user: User, id: Str, now: Moment) -> Survey {
  saved = survey(db, user, id)
  if owns(user, saved) {
    fail calls.forbidden("You've seen both wordings, so you can't take part in your own survey.")
  }

  if has_handed_over(user, saved) {
    fail calls.forbidden("This survey used to be yours, so you can't take part in it.")
  }

  if saved.has_closed(now) {
    fail calls.invalid("This survey has closed, so it's too late to take part.")
  }

  saved
}

pub fn own_answer(db: State, user: User, id: Str) -> Answer? {
  claim if result is not none { db.answers.row((id, user.id))?.owner == user.id }

  sealed = try db.answers.get((id, user.id))
  sealed.read(private_rows.read_as(user.id))
}

// This is the only way to read a wording. It returns none if the user may not see that one.
pub fn wording(db: State, user: User, id: Str, side: Side) -> Wording? {
  claim (result is not none)
    == (db.surveys.row(id) is some(row)
      and (row.stage is :closed(_)
        or row.researcher_id == user.id
        or db.all_assignments().row((id, user.id)) == side))
  claim if result is some(text) and db.surveys.row(id) is some(row) {
    source = if side is :a { row.question.wordings.a } else { row.question.wordings.b }
    source == Private(source.owner, text)
  }

  saved = try db.surveys.get(id)
  may_see = saved.stage is :closed(_) or owns(user, saved) or db.own_side(user, id) == side
  if not may_see { return none }
  sealed = saved.question.wordings.at(side)
  sealed.read(private_rows.read_as(sealed.owner))
}

// Whatever someone's role, they can't compare the wordings of a survey that they could still
// answer.
pub proof fn nobody_compares_and_answers(db: State, user: User, id: Str, now: Moment) {
  claim if wording(db, user, id, :a) is not none and wording(db, user, id, :b) is not none {
    survey_to_take(db, user, id, now) fails _
  }
}

// This is the only way to read a main outcome. If the user may not see it, there seems to be none.
pub fn main_outcome(db: State, user: User, id: Str) -> MainOutcome? {
  claim (result is not none)
    == (db.surveys.row(id) is some(row)
      and row.question.plan.outcome is not none
      and (row.stage is :closed(_) or row.researcher_id == user.id))
  claim if result is some(outcome) and db.surveys.row(id)?.question.plan.outcome is some(source) {
    source == Private(source.owner, outcome)
  }

  saved = try db.surveys.get(id)
  if saved.stage is not :closed(_) and not owns(user, saved) { return none }
  sealed = try saved.question.plan.outcome
  sealed.read(private_rows.read_as(sealed.owner))
}

pub fn whole_question(db: State, user: User, id: Str) -> Question {
  saved = survey(db, user, id).question
  (some(a), some(b)) = (wording(db, user, id, :a), wording(db, user, id, :b))
    else fail calls.forbidden("You can see both wordings once the survey has closed.")

  Question {
    title: saved.title,
    introduction: saved.introduction,
    wordings: Pair { a, b },
    choices: saved.choices,
    plan: Plan {
      outcome: main_outcome(db, user, id),
      places: saved.plan.places,
      deadline: saved.plan.deadline,
    },
  }
}

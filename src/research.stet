// What a researcher does with their own surveys.
import calls { Edit, Seen }
import server/backend { Tx, User }
import server/members { Member }
import server/private_rows { Private }
import ../share/question { Question }
import ../share/sides { Pair }
import ./access
import ./account
import ./closing
import ./roles { Role }
import ./state { SavedPlan, SavedQuestion, State, Survey }

// A survey as its researcher saw it when they chose to open or delete it.
pub data OwnSurvey { key id: Text, question: Question }

// The editor awaits this, so that nobody fills in a form that they can't save.
export query check_may_write(user: User) { access.check_is_researcher(user) }

// Saves a draft, and returns its id.
export mutation create(user: User, edit db: State, edit tx: Tx, question: Question) -> Text {
  claim if succeeds {
    db.surveys.row(result) is some(saved) and asks(saved, question.without_removed_choices())
  }

  access.check_is_researcher(user)
  asked = to_save(user, question.without_removed_choices())
  survey = Survey { researcher_id: user.id, created_at: tx.now, question: asked }
  id = tx.new_id()
  db.surveys.insert(id, survey)
  id
}

export query question_of(user: User, db: State, id: Text) -> Question {
  _ = access.own_survey(db, user, id)
  access.whole_question(db, user, id)
}

export mutation rewrite(
  user: User,
  edit db: State,
  edit tx: Tx,
  id: Text,
  change: Edit<Question>,
) -> Question {
  claim if succeeds {
    db.surveys.row(id) is some(saved)
      and asks(saved, result)
      and saved.stage == (old db).surveys.row(id)?.stage
  }

  survey = unfrozen_survey(db, user, id)
  check_not_closed(survey, tx.now)
  question = change.over(access.whole_question(db, user, id)).without_removed_choices()
  rewritten = Survey { ..survey, question: to_save(user, question) }
  if rewritten.stage is :open { check_deadline_is_ahead(rewritten, tx.now) }
  db.surveys.put(id, rewritten)
  question
}

export mutation open(user: User, edit db: State, edit tx: Tx, seen: Seen<OwnSurvey>) {
  id = seen.value.id
  survey = access.own_survey(db, user, id)
  check_not_closed(survey, tx.now)
  seen.check_unchanged(OwnSurvey { id, question: access.whole_question(db, user, id) })
  check_deadline_is_ahead(survey, tx.now)
  db.surveys.put(id, Survey { ..survey, stage: :open })
}

// This takes no `Seen`, since the counts on a researcher's screen change for as long as people
// come.
export mutation close(user: User, edit db: State, edit tx: Tx, id: Text) {
  claim succeeds
    == ((old db).surveys.row(id) is some(saved)
      and saved.stage is not :draft
      and (saved.researcher_id == user.id or user.role >= Role.admin.rank()))
  claim if succeeds { db.surveys.row(id)?.stage is some(:closed(_)) }
  claim db.surveys.differs_only_at(old db.surveys, id)

  survey = access.survey_to_close(db, user, id)
  match survey.stage {
    :draft => fail calls.invalid("This survey is still a draft, so there's nothing to close.")
    :open => closing.count_and_close(edit db, id, survey, tx.now)
    :closed(_) => {}
  }
}

export mutation delete(user: User, edit db: State, seen: Seen<OwnSurvey>) {
  id = seen.value.id
  _ = unfrozen_survey(db, user, id)
  seen.check_unchanged(OwnSurvey { id, question: access.whole_question(db, user, id) })
  db.surveys.remove(id)
}

// Returns the name of the colleague who now has it.
export mutation hand_over(user: User, edit db: State, edit tx: Tx, id: Text, email: Text) -> Text {
  spec was = (old db).surveys.row(id)
  spec addressee = (old tx).members.by_name(email.trim())
  claim succeeds
    == (was is some(saved)
      and addressee is some(member)
      and may_give(saved, user, (old tx).now)
      and may_receive(old db, id, user, member))
  claim if succeeds and was is some(saved) and addressee is some(member) {
    db.surveys.row(id) is some(handed)
      and handed == Survey { ..saved, researcher_id: member.id, giver_ids: handed.giver_ids }
  }

  claim if fails { identical(db, old db) }
  claim db.surveys.differs_only_at(old db.surveys, id)
  claim identical(db.answers, old db.answers)
    and identical(db.all_assignments(), (old db).all_assignments())

  // The giver knows both wordings, so an answer of theirs would spoil the study.
  claim if succeeds { access.survey_to_take(db, user, id, tx.now) fails _ }

  var survey = access.own_survey(db, user, id)
  check_not_closed(survey, tx.now)
  colleague_id = access.colleague_id(tx.members, user, email)
  if db.has_started((id, colleague_id)) {
    fail calls.invalid(
      "They've started this survey, so they mustn't see its other wording. Choose someone else.",
      field: "email",
    )
  }

  survey.researcher_id = colleague_id
  if not survey.giver_ids.has(user.id) { survey.giver_ids.push(user.id) }
  db.surveys.put(id, survey)
  account.name_of(db, colleague_id)
}

fn unfrozen_survey(db: State, user: User, id: Str) -> Survey {
  survey = access.own_survey(db, user, id)
  if db.has_participants(id) {
    fail calls.invalid(
      "Someone has started this survey, so it's frozen. It can't be changed or deleted."
    )
  }

  survey
}

fn check_not_closed(survey: Survey, now: Moment) {
  if survey.has_closed(now) {
    fail calls.invalid("This survey has closed, and that's final.")
  }
}

fn check_deadline_is_ahead(survey: Survey, now: Moment) {
  if survey.is_past_deadline(now) {
    fail calls.invalid("The deadline has already passed. Move it ahead, or remove it.")
  }
}

fn to_save(user: User, question: Question) -> SavedQuestion {
  claim if succeeds {
    result.wordings.a != result.wordings.b
      and result.choices.all_distinct(it => it.id)
      and result.choices.all_distinct(it => it.label)
  }

  if question.problem() is some(problem) { fail calls.invalid(problem) }
  Question { title, introduction, wordings, choices, plan } = question
  SavedQuestion {
    title,
    introduction,
    wordings: Pair { a: Private(user.id, wordings.a), b: Private(user.id, wordings.b) },
    choices,
    plan: SavedPlan {
      outcome: plan.outcome.map(it => Private(user.id, it)),
      places: plan.places,
      deadline: plan.deadline,
    },
  }
}

// Whether the survey holds just this question, with each wording on its own side, and any main
// outcome is worth comparing.
spec fn asks(survey: Survey, question: Question) -> Bool {
  saved = survey.question
  saved.title == question.title
    and saved.introduction == question.introduction
    and saved.wordings.a == Private(survey.researcher_id, question.wordings.a)
    and saved.wordings.b == Private(survey.researcher_id, question.wordings.b)
    and saved.choices == question.choices
    and saved.plan.outcome == question.plan.outcome.map(it => Private(survey.researcher_id, it))
    and question.outcome_splits_choices()
    and saved.plan.places == question.plan.places
    and saved.plan.deadline == question.plan.deadline
}

spec fn may_give(survey: Survey, giver: User, now: Moment) -> Bool {
  has_time_left = survey.question.plan.deadline.map(deadline => now < deadline) else true
  survey.researcher_id == giver.id
    and (survey.stage is :draft or (survey.stage is :open and has_time_left))
}

spec fn may_receive(db: State, id: Str, giver: User, member: Member) -> Bool {
  member.id != giver.id
    and member.role >= Role.researcher.rank()
    and not member.disabled
    and not member.invited
    and db.all_assignments().row((id, member.id)) is none
}

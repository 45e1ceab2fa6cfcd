// A survey has one address for everyone. What's there depends on who is asking, and on its stage.
import server/backend { User }
import server/private_rows { Private }
import ../share/plan { MainOutcome, Plan, Uptake }
import ../share/question { Choice, Question, Wording }
import ../share/sides { Pair, Side }
import ../share/tally { Tally }
import ./access
import ./account
import ./state { Answer, Closing, State, Survey }

// `deletable` is the whole question, if this is the reader's own survey and nobody has started it.
pub data SurveyPage {
  title: Text,
  introduction: Text,
  researcher: Text,
  uptake: Uptake?,
  deadline: Moment?,
  deletable: Question?,
  may_close: Bool,
  would_stop_early: Bool,
  content: Content,
}

pub type Content = invitation | handed_over | ballot(Ballot) | progress(Progress) | results(Results)

// What a participant is asked. It doesn't say which side they're on. `chosen_id` is their answer.
pub data Ballot { wording: Text, choices: List<Choice>, chosen_id: Int? }

// What a survey's own researcher sees until it closes. The counts are for both groups together,
// since watching one group's go up would tell them which wording someone got.
pub data Progress {
  question: Question,
  is_draft: Bool,
  is_frozen: Bool,
  started: Int,
  answered: Int,
}

// What everyone sees after closing. `own_part` is none for someone who never started.
pub data Results {
  closed_at: Moment,
  wordings: Pair<Wording>,
  tally: Tally,
  plan: Plan,
  own_part: OwnPart?,
}

pub data OwnPart { side: Side, chosen_id: Int? }

export query survey_page(user: User, db: State, id: Text) -> SurveyPage {
  claim succeeds
    == (db.surveys.row(id) is some(saved)
      and (saved.stage is not :draft or saved.researcher_id == user.id))
  claim if succeeds and db.surveys.row(id) is some(saved) {
    is_due(result.content, user, db, id, saved)
  }

  survey = access.survey(db, user, id)
  may_delete = access.owns(user, survey) and not db.has_participants(id)
  stops = Plan { places: survey.question.plan.places, deadline: survey.question.plan.deadline }
  SurveyPage {
    title: survey.question.title,
    introduction: survey.question.introduction,
    researcher: account.name_of(db, survey.researcher_id),
    uptake: db.uptake(id, survey),
    deadline: survey.question.plan.deadline,
    deletable: if may_delete { access.whole_question(db, user, id) } else { none },
    may_close: survey.stage is :open and access.may_close(user, survey),
    would_stop_early: survey.stage is :open and stops.would_be_cut_short(db.starter_count(id)),
    content: content_for(user, db, id, survey),
  }
}

fn content_for(user: User, db: State, id: Str, survey: Survey) -> Content {
  if survey.stage is :closed(closing) { return :results(results_of(user, db, id, closing)) }
  if access.owns(user, survey) { return :progress(progress_of(user, db, id, survey)) }
  if access.has_handed_over(user, survey) { return :handed_over }
  side = db.own_side(user, id) else return :invitation
  wording = access.wording(db, user, id, side) else panic("people may read their own wording")
  chosen_id = access.own_answer(db, user, id)?.choice_id
  :ballot(Ballot { wording, choices: survey.question.choices, chosen_id })
}

fn progress_of(user: User, db: State, id: Str, survey: Survey) -> Progress {
  Progress {
    question: access.whole_question(db, user, id),
    is_draft: survey.stage is :draft,
    is_frozen: db.has_participants(id),
    started: db.starter_count(id),
    answered: db.answers.count_under(id),
  }
}

fn results_of(user: User, db: State, id: Str, closing: Closing) -> Results {
  chosen_id = access.own_answer(db, user, id)?.choice_id
  question = access.whole_question(db, user, id)
  Results {
    closed_at: closing.at,
    wordings: question.wordings,
    tally: closing.tally,
    plan: question.plan,
    own_part: db.own_side(user, id).map(side => OwnPart { side, chosen_id }),
  }
}

// ## What each person has to be sent
// These read the rows themselves, so that a mistake in access.stet can't change them too.

spec fn is_due(content: Content, user: User, db: State, id: Str, survey: Survey) -> Bool {
  side = db.all_assignments().row((id, user.id))
  answer = db.answers.row((id, user.id))
  if survey.stage is :closed(closing) {
    content is :results(results)
      and results.tally == closing.tally
      and results.closed_at == closing.at
      and is_wording(results.wordings.a, survey, :a)
      and is_wording(results.wordings.b, survey, :b)
      and is_outcome(results.plan.outcome, survey)
      and results.plan.places == survey.question.plan.places
      and results.plan.deadline == survey.question.plan.deadline
      and results.own_part?.side == side
      and if results.own_part is some(own) { is_own_answer(own.chosen_id, user, answer) }
  } else if survey.researcher_id == user.id {
    content is :progress(progress)
      and progress.started == db.all_assignments().count_under(id)
      and progress.answered == db.answers.count_under(id)
  } else if survey.giver_ids.has(user.id) {
    content is :handed_over
  } else if side is some(given) {
    content is :ballot(ballot)
      and (any wording: Wording {
        wording == ballot.wording and is_wording(wording, survey, given)
      })
      and ballot.choices == survey.question.choices
      and is_own_answer(ballot.chosen_id, user, answer)
  } else {
    content is :invitation
  }
}

spec fn is_wording(wording: Wording, survey: Survey, side: Side) -> Bool {
  sealed = if side is :a { survey.question.wordings.a } else { survey.question.wordings.b }
  sealed == Private(sealed.owner, wording)
}

spec fn is_outcome(outcome: MainOutcome?, survey: Survey) -> Bool {
  sealed = survey.question.plan.outcome else return outcome is none
  outcome is some(planned) and sealed == Private(sealed.owner, planned)
}

spec fn is_own_answer(chosen_id: Int?, user: User, sealed: Private<Answer>?) -> Bool {
  choice_id = chosen_id else return sealed?.owner != user.id
  sealed == Private(user.id, Answer { choice_id })
}

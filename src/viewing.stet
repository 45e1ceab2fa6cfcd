// A survey has one address for everyone. What's there depends on who is asking, and on its stage.
import server/backend { User }
import ../share/question { Choice, Question, Wording }
import ../share/sides { Pair, Side }
import ../share/tally { Tally }
import ./access
import ./account
import ./state { Closing, State, Survey }

// `deletable` is the whole question, if this is the reader's own survey and nobody has started it.
pub data SurveyPage {
  title: Text,
  introduction: Text,
  researcher: Text,
  deletable: Question?,
  may_close: Bool,
  content: Content,
}

pub type Content = invitation | ballot(Ballot) | progress(Progress) | results(Results)

// What a participant is asked. It doesn't say which side they're on. `chosen_id` is their answer.
pub data Ballot { wording: Text, choices: List<Choice>, chosen_id: Int? }

// What a survey's own researcher sees until it closes.
pub data Progress {
  question: Question,
  is_draft: Bool,
  is_frozen: Bool,
  started: Pair<Int>,
  answered: Pair<Int>,
}

// What everyone sees after closing. `own_part` is none for someone who never started.
pub data Results { closed_at: Moment, wordings: Pair<Wording>, tally: Tally, own_part: OwnPart? }

pub data OwnPart { side: Side, chosen_id: Int? }

export query survey_page(user: User, db: State, id: Text) -> SurveyPage {
  survey = access.survey(db, user, id)
  may_delete = access.owns(user, survey) and not db.has_participants(id)
  SurveyPage {
    title: survey.question.title,
    introduction: survey.question.introduction,
    researcher: account.name_of(db, survey.researcher_id),
    deletable: if may_delete { access.whole_question(db, user, id) } else { none },
    may_close: survey.stage is :open and access.may_close(user, survey),
    content: content_for(user, db, id, survey),
  }
}

fn content_for(user: User, db: State, id: Str, survey: Survey) -> Content {
  if survey.stage is :closed(closing) { return :results(results_of(user, db, id, closing)) }
  if access.owns(user, survey) { return :progress(progress_of(user, db, id, survey)) }
  side = access.own_side(db, user, id) else return :invitation
  wording = access.wording(db, user, id, side) else panic("people may read their own wording")
  chosen_id = access.own_answer(db, user, id)?.choice_id
  :ballot(Ballot { wording, choices: survey.question.choices, chosen_id })
}

fn progress_of(user: User, db: State, id: Str, survey: Survey) -> Progress {
  Progress {
    question: access.whole_question(db, user, id),
    is_draft: survey.stage is :draft,
    is_frozen: db.has_participants(id),
    started: db.group_sizes(id),
    answered: answered_counts(db, id),
  }
}

fn answered_counts(db: State, id: Str) -> Pair<Int> {
  given = db.answers.all().under(id).keys().filter_map(entry => db.assignments.get(entry))
  sides.pair_by(side => given.count(it => it == side))
}

fn results_of(user: User, db: State, id: Str, closing: Closing) -> Results {
  chosen_id = access.own_answer(db, user, id)?.choice_id
  Results {
    closed_at: closing.at,
    wordings: access.whole_question(db, user, id).wordings,
    tally: closing.tally,
    own_part: access.own_side(db, user, id).map(side => OwnPart { side, chosen_id }),
  }
}

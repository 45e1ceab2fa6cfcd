// Lists of surveys. None has a wording, so nobody reads one by accident.
import fields
import system
import server/backend { User }
import ../share/plan { MainOutcome, Uptake }
import ../share/tally { Tally }
import ./access
import ./account
import ./state { Stage, State, Survey }

// Where the reader stands in an open survey. Those that need them most come first.
pub type Standing = unfinished | not_started | answered | full | handed_over | researcher

pub data OpenSurvey {
  key id: Text,
  title: Text,
  introduction: Text,
  researcher: Text,
  started: Int,
  uptake: Uptake?,
  deadline: Moment?,
  standing: Standing,
}

pub data ClosedSurvey {
  key id: Text,
  title: Text,
  researcher: Text,
  closed_at: Moment,
  tally: Tally,
  outcome: MainOutcome?,
  took_part: Bool,
}

pub type Status = draft | open | closed

pub data OwnListing {
  id: Text,
  title: Text,
  status: Status,
  started: Int,
  answered: Int,
  created_at: Moment,
}

pub OwnListing is fields.Fields

const latest_count = 3

export query open_surveys(user: User, db: State) -> List<OpenSurvey> {
  claim never uses access.wording
  claim never uses access.main_outcome

  newest_first = access.open_surveys(db).map(((id, survey)) => OpenSurvey {
    id,
    title: survey.question.title,
    introduction: survey.question.introduction,
    researcher: account.name_of(db, survey.researcher_id),
    started: db.starter_count(id),
    uptake: db.uptake(id, survey),
    deadline: survey.question.plan.deadline,
    standing: standing_in(user, db, id, survey),
  })

  newest_first.sorted_by(survey => Int(survey.standing))
}

export query latest_results(user: User, db: State) -> List<ClosedSurvey> {
  claim never uses access.wording

  closed_surveys(user, db, latest_count)
}

export query all_results(user: User, db: State) -> List<ClosedSurvey> {
  claim never uses access.wording

  closed_surveys(user, db, system.no_limit)
}

export query own_surveys(user: User, db: State) -> List<OwnListing> {
  claim never uses access.wording

  access.own_surveys(db, user).map(((id, survey)) => OwnListing {
    id,
    title: survey.question.title,
    status: status_at(survey.stage),
    started: db.starter_count(id),
    answered: db.answers.count_under(id),
    created_at: survey.created_at,
  })
}

table status_at(stage: Stage) -> Status {
  :draft     => :draft
  :open      => :open
  :closed(_) => :closed
}

fn standing_in(user: User, db: State, id: Str, survey: Survey) -> Standing {
  if access.owns(user, survey) { return :researcher }
  if access.has_handed_over(user, survey) { return :handed_over }
  if db.own_side(user, id) is none {
    return if db.uptake(id, survey)?.is_full() == true { :full } else { :not_started }
  }

  if access.own_answer(db, user, id) is none { :unfinished } else { :answered }
}

fn closed_surveys(user: User, db: State, limit: Int) -> List<ClosedSurvey> {
  access.closed_surveys(db, limit).map(((id, survey)) => {
    :closed(closing) = survey.stage else panic("only closed surveys are in that index")
    ClosedSurvey {
      id,
      title: survey.question.title,
      researcher: account.name_of(db, survey.researcher_id),
      closed_at: closing.at,
      tally: closing.tally,
      outcome: access.main_outcome(db, user, id),
      took_part: db.own_side(user, id) is not none,
    }
  })
}

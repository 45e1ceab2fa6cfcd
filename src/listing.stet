// Lists of surveys. None has a wording, so nobody reads one by accident.
import server/backend { User }
import ../share/sides
import ../share/tally { Tally }
import ./access
import ./account
import ./state { State, Survey }

// Where the reader stands in an open survey. Those that need them most come first.
pub type Standing = unfinished | not_started | answered | researcher

pub data OpenSurvey {
  key id: Text,
  title: Text,
  introduction: Text,
  researcher: Text,
  started: Int,
  standing: Standing,
}

pub data ClosedSurvey {
  key id: Text,
  title: Text,
  researcher: Text,
  closed_at: Moment,
  tally: Tally,
  took_part: Bool,
}

const latest_count = 3

export query open_surveys(user: User, db: State) -> List<OpenSurvey> {
  newest_first = access.open_surveys(db).map(((id, survey)) => OpenSurvey {
    id,
    title: survey.question.title,
    introduction: survey.question.introduction,
    researcher: account.name_of(db, survey.researcher_id),
    started: sides.total(db.group_sizes(id)),
    standing: standing_in(user, db, id, survey),
  })

  newest_first.sorted_by(survey => Int(survey.standing))
}

export query latest_results(user: User, db: State) -> List<ClosedSurvey> {
  closed_surveys(user, db, latest_count)
}

fn standing_in(user: User, db: State, id: Str, survey: Survey) -> Standing {
  if access.owns(user, survey) { return :researcher }
  if access.own_side(db, user, id) is none { return :not_started }
  if access.own_answer(db, user, id) is none { :unfinished } else { :answered }
}

fn closed_surveys(user: User, db: State, limit: Int) -> List<ClosedSurvey> {
  access.closed_surveys(db, limit).map(((id, survey)) => {
    :closed(closing) = survey.stage else panic("only closed surveys are in that index")
    ClosedSurvey {
      id,
      title: survey.question.title,
      researcher: account.name_of(db, survey.researcher_id),
      closed_at: closing.at,
      tally: closing.tally,
      took_part: access.own_side(db, user, id) is not none,
    }
  })
}

// Proofs that no query gives away a secret. Each asks something, changes the secret, asks again and
// finds the same reply, or the same refusal. Nothing calls this code.
//
// None of these asks access.stet who is an outsider, or a mistake there would excuse itself.
import calls { CallError }
import error
import server/backend { User }
import server/private_rows { Private }
import ../share/plan { MainOutcome }
import ../share/question { Question, Wording }
import ../share/sides { Side }
import ./account { Me }
import ./listing { ClosedSurvey, OpenSurvey, OwnListing }
import ./research
import ./state { Answer, Entry, State }
import ./viewing { SurveyPage }

// Every query that takes the tables, with its arguments. Add a case for each new one.
pub type Query =
  | me
  | open_surveys
  | latest_results
  | all_results
  | own_surveys
  | question_of(id: Text)
  | survey_page(id: Text)

type Reply =
  | me(Me)
  | open(List<OpenSurvey>)
  | closed(List<ClosedSurvey>)
  | own(List<OwnListing>)
  | question(Question)
  | page(SurveyPage)
  | refused(CallError)
  | failed(error.Error)

fn reply_to(query: Query, user: User, db: State) -> Reply {
  run(query, user, db) catch refusal {
    match refusal {
      CallError(reason) => :refused(reason)
      error.Error(reason) => :failed(reason)
    }
  }
}

fn run(query: Query, user: User, db: State) -> Reply {
  match query {
    :me => :me(account.me(user, db))
    :open_surveys => :open(listing.open_surveys(user, db))
    :latest_results => :closed(listing.latest_results(user, db))
    :all_results => :closed(listing.all_results(user, db))
    :own_surveys => :own(listing.own_surveys(user, db))
    :question_of(id) => :question(research.question_of(user, db, id))
    :survey_page(id) => :page(viewing.survey_page(user, db, id))
  }
}

// Nobody can tell what someone else answered, at any stage, beyond the totals saved at closing.
pub fn answers_are_hidden(
  edit db: State,
  user: User,
  query: Query,
  entry: Entry,
  another: Private<Answer>,
) -> ProofOnly<Bool> fails nothing {
  claim result

  if entry.1 == user.id or not db.answers.has(entry) { return proof_only(true) }
  before = reply_to(query, user, db)
  db.answers.put(entry, another)
  after = reply_to(query, user, db)
  proof_only(identical(before, after))
}

// Nobody can tell which wording someone else got.
pub fn sides_are_hidden(
  edit db: State,
  user: User,
  query: Query,
  entry: Entry,
  another: Side,
) -> ProofOnly<Bool> fails nothing {
  claim result

  if entry.1 == user.id or not db.all_assignments().has(entry) { return proof_only(true) }
  before = reply_to(query, user, db)
  db.assign(entry, another)
  after = reply_to(query, user, db)
  proof_only(identical(before, after))
}

// Until closing, nobody but the researcher can tell anything about a wording that they weren't
// given. A proof can't follow the lists' walks of a table that has changed, so listing.stet claims
// instead that they never read a wording.
pub fn wordings_are_hidden(
  edit db: State,
  user: User,
  query: Query,
  id: Text,
  side: Side,
  another: Private<Wording>,
) -> ProofOnly<Bool> fails nothing {
  claim result

  if query is :open_surveys | :latest_results | :all_results | :own_surveys {
    return proof_only(true)
  }

  var survey = db.surveys.get(id) else return proof_only(true)
  is_public = survey.stage is :closed(_)
  if is_public
      or survey.researcher_id == user.id
      or db.all_assignments().get((id, user.id)) == side {
    return proof_only(true)
  }

  before = reply_to(query, user, db)
  if side is :a {
    survey.question.wordings.a = another
  } else {
    survey.question.wordings.b = another
  }

  db.surveys.put(id, survey)
  after = reply_to(query, user, db)
  proof_only(identical(before, after))
}

// Until closing, nobody but the researcher can tell anything about the main outcome, even whether
// there is one. This leaves out the lists too, and access.tests covers those.
pub fn outcomes_are_hidden(
  edit db: State,
  user: User,
  query: Query,
  id: Text,
  another: Private<MainOutcome>?,
) -> ProofOnly<Bool> fails nothing {
  claim result

  if query is :open_surveys | :latest_results | :all_results | :own_surveys {
    return proof_only(true)
  }

  var survey = db.surveys.get(id) else return proof_only(true)
  if survey.stage is :closed(_) or survey.researcher_id == user.id { return proof_only(true) }
  before = reply_to(query, user, db)
  survey.question.plan.outcome = another
  db.surveys.put(id, survey)
  after = reply_to(query, user, db)
  proof_only(identical(before, after))
}

// The rules that every change has to follow. Each says whether one is kept by going from `before`
// to `after`, and `State.rules` puts them to work.
import server/private_rows { Private }
import server/saved_state { Tx }
import ../share/question { Choice }
import ../share/sides { Pair, Side }
import ../share/tally { ChoiceCount, Tally }
import ./mailboxes { mailbox_of }
import ./roles { Role }
import ./state { Answer, Stage, State, Survey }

// ## Accounts

// A new account is known by its new row in `names`. Older accounts may already share a mailbox.
pub fn mailboxes_are_free(before: State, after: State, tx: Tx) -> Bool {
  after.names.all_changes(before.names, (id, was, _) => {
    if was is not none { return true }

    // Only ADMIN_EMAIL adds an admin as themselves, and it may be the last way to get one.
    if id == tx.user_id and tx.role >= Role.admin.rank() { return true }

    newcomer = tx.members.get(id) else return true
    mailbox = mailbox_of(newcomer.name)
    tx.members.list().items.all(other => other.id == id or mailbox_of(other.name) != mailbox)
  })
}

// A browser's email field refuses or rewrites any other address, so its owner couldn't sign in.
pub fn new_addresses_are_ascii(before: State, after: State, tx: Tx) -> Bool {
  after.names.all_changes(before.names, (id, was, _) => {
    was is not none or tx.members.get(id)?.name.is_ascii() != false
  })
}

// ## Surveys

pub fn researchers_write(before: State, after: State, tx: Tx) -> Bool {
  after.surveys.all_changes(before.surveys, (_, was, now) => {
    (none, some(written)) = (was, now) else return true
    written.researcher_id == tx.user_id and tx.role >= Role.researcher.rank()
  })
}

pub fn owners_change(before: State, after: State, tx: Tx) -> Bool {
  after.surveys.all_changes(before.surveys, (_, was, now) => {
    previous = was else return true
    may_close = tx.role >= Role.admin.rank() or not has_time_left(previous, tx)
    previous.researcher_id == tx.user_id or (may_close and is_only_closed(previous, now))
  })
}

fn is_only_closed(previous: Survey, now: Survey?) -> Bool {
  current = now else return false
  previous.stage is :open
    and current.stage is :closed(_)
    and current == Survey { ..previous, stage: current.stage }
}

// An answer would be counted twice if two choices had its id, and then the survey couldn't close.
pub fn alternatives_differ(before: State, after: State) -> Bool {
  after.surveys.all_new_values(
    before.surveys,
    survey => survey.question,
    asked => asked.wordings.a != asked.wordings.b and all_differ(asked.choices),
  )
}

fn all_differ(choices: [Choice]) -> Bool {
  claim result == (choices.all_distinct(it => it.id) and choices.all_distinct(it => it.label))

  for at, choice in choices {
    if choices[..at].any(it => it.id == choice.id or it.label == choice.label) { return false }
  }

  true
}

pub fn questions_freeze(before: State, after: State) -> Bool {
  after.surveys.all_changes(before.surveys, (id, was, now) => {
    previous = was else return true
    not after.has_participants(id) or now?.question == previous.question
  })
}

// A draft is hidden, so going back to one would take their wording from those who had started.
pub fn stages_go_forward(before: State, after: State) -> Bool {
  after.surveys.all_changes(before.surveys, (_, was, now) => {
    current = now else return true
    may_follow(was?.stage, current.stage)
  })
}

table may_follow(previous: Stage?, next: Stage) -> Bool {
  none or some(:draft)            | :draft     => true
  some(:draft) or some(:open)     | :open      => true
  some(:open) or some(:closed(_)) | :closed(_) => true
  _                               | _          => false
}

// `questions_freeze` keeps it from being deleted, unless nobody took part.
pub fn closings_last(before: State, after: State) -> Bool {
  after.surveys.all_changes(before.surveys, (_, was, now) => {
    was?.stage is not some(:closed(_)) or now is none
  })
}

pub fn tallies_add_up(before: State, after: State) -> Bool {
  after.surveys.all_changes(before.surveys, (id, _, now) => {
    some(:closed(closing)) = now?.stage else return true
    closing.tally.started() == after.group_sizes(id)
  })
}

pub fn tallies_are_true(before: State, after: State) -> Bool {
  after.surveys.all_changes(before.surveys, (id, _, now) => {
    survey = now else return true
    :closed(closing) = survey.stage else return true
    agrees_with_recount(closing.tally, survey.question.choices, papers_of(after, id))
  })
}

// One starter's side, and their answer if they gave one.
pub data Paper { side: Side, answer: Private<Answer>? }

pub fn Paper.is_marked(self, choice_id: Int) -> Bool {
  @answer is some(sealed) and is_answer(sealed, choice_id)
}

pub fn papers_of(db: State, survey_id: Str) -> List<Paper> {
  starters = db.all_assignments().all().under(survey_id).to_list()
  starters.map(((entry, side)) => Paper { side, answer: db.answers.get(entry) })
}

// This mustn't share code with closing.stet, or one slip would change both counts.
pub fn agrees_with_recount(counts: Tally, choices: [Choice], papers: [Paper]) -> Bool {
  lines = choices.map(choice => ChoiceCount {
    id: choice.id,
    label: choice.label,
    people: Pair { a: marked(papers, :a, choice.id), b: marked(papers, :b, choice.id) },
  })

  counts.choices == lines
    and counts.abandoned == Pair { a: blank(papers, :a), b: blank(papers, :b) }
}

pub fn marked(papers: [Paper], side: Side, choice_id: Int) -> Int {
  papers.count(it => it.side == side and it.is_marked(choice_id))
}

fn blank(papers: [Paper], side: Side) -> Int {
  papers.count(it => it.side == side and it.answer is none)
}

// ## Handovers

pub fn handovers_change_nothing_else(before: State, after: State, tx: Tx) -> Bool {
  after.surveys.all_changes(before.surveys, (_, was, now) => {
    (some(previous), some(current)) = (was, now) else return true
    if current.researcher_id == previous.researcher_id { return true }
    previous == Survey { ..current, researcher_id: tx.user_id, giver_ids: previous.giver_ids }
  })
}

pub fn colleagues_take_over(before: State, after: State, tx: Tx) -> Bool {
  after.surveys.all_changes(before.surveys, (id, was, now) => {
    (some(previous), some(current)) = (was, now) else return true
    if current.researcher_id == previous.researcher_id { return true }
    colleague = tx.members.get(current.researcher_id) else return false
    colleague.role >= Role.researcher.rank()
      and not colleague.disabled
      and not colleague.invited
      and not after.all_assignments().has((id, current.researcher_id))
  })
}

pub fn givers_are_remembered(before: State, after: State) -> Bool {
  after.surveys.all_changes(before.surveys, (_, was, now) => {
    (some(previous), some(current)) = (was, now) else return true
    if current.researcher_id == previous.researcher_id {
      return current.giver_ids == previous.giver_ids
    }

    current.giver_ids.has(previous.researcher_id)
      and previous.giver_ids.all(id => current.giver_ids.has(id))
  })
}

// ## Deadlines

// This mustn't call `Survey.is_past_deadline`, or one slip would change the code and its rules.
fn has_time_left(survey: Survey, tx: Tx) -> Bool {
  deadline = survey.question.plan.deadline else return true
  tx.now < deadline
}

pub fn edits_are_in_time(before: State, after: State, tx: Tx) -> Bool {
  after.surveys.all_changes(before.surveys, (_, was, now) => {
    current = now else return true
    if was is some(previous) and previous.stage is :open and not has_time_left(previous, tx) {
      return is_only_closed(previous, now)
    }

    current.stage is not :open or has_time_left(current, tx)
  })
}

pub fn closings_are_on_time(before: State, after: State, tx: Tx) -> Bool {
  after.surveys.all_changes(before.surveys, (_, _, now) => {
    survey = now else return true
    :closed(closing) = survey.stage else return true
    if has_time_left(survey, tx) {
      closing.at == tx.now
    } else {
      survey.question.plan.deadline == closing.at
    }
  })
}

pub fn entries_are_in_time(before: State, after: State, tx: Tx) -> Bool {
  after.all_assignments().all_changes(before.all_assignments(), ((id, _), _, _) => {
    after.surveys.get(id) is some(survey) and has_time_left(survey, tx)
  })
    and after.answers.all_changes(before.answers, ((id, _), _, _) => {
      after.surveys.get(id) is some(survey) and has_time_left(survey, tx)
    })
}

// ## Assignments

pub fn assignments_last(before: State, after: State) -> Bool {
  after.all_assignments().all_old_rows(before.all_assignments(), _ => false)
}

pub fn starts_are_proper(before: State, after: State, tx: Tx) -> Bool {
  after.all_assignments().all_changes(before.all_assignments(), ((id, person_id), _, _) => {
    survey = after.surveys.get(id) else return false
    person_id == tx.user_id
      and person_id != survey.researcher_id
      and not survey.giver_ids.has(person_id)
      and survey.stage is :open
  })
}

// Two empty groups are level, so groups that stay level always are.
pub fn groups_stay_level(before: State, after: State) -> Bool {
  after.all_assignments().all_changes(before.all_assignments(), ((id, _), _, _) => {
    is_level(after, id) or not is_level(before, id)
  })
}

fn is_level(db: State, survey_id: Str) -> Bool {
  sizes = db.group_sizes(survey_id)
  -1 <= sizes.a - sizes.b <= 1
}

// `questions_freeze` keeps the places from shrinking under those who have them.
pub fn starters_have_places(before: State, after: State) -> Bool {
  after.all_assignments().all_changes(before.all_assignments(), ((id, _), _, _) => {
    places = after.surveys.get(id)?.question.plan.places else return true
    after.all_assignments().count_under(id) <= places
  })
}

// ## Answers

pub fn answers_are_proper(before: State, after: State, tx: Tx) -> Bool {
  after.answers.all_changes(before.answers, ((id, person_id), _, answer) => {
    person_id == tx.user_id
      and answer?.owner == person_id
      and after.all_assignments().has((id, person_id))
      and after.surveys.get(id)?.stage is some(:open)
  })
}

// This compares the sealed answer with each choice, so the rules needn't be able to read one.
pub fn answers_are_choices(before: State, after: State) -> Bool {
  after.answers.all_changes(before.answers, ((id, _), _, now) => {
    sealed = now else return true
    survey = after.surveys.get(id) else return false
    survey.question.choices.any(choice => is_answer(sealed, choice.id))
  })
}

fn is_answer(sealed: Private<Answer>, choice_id: Int) -> Bool {
  sealed == Private(sealed.owner, Answer { choice_id })
}

pub fn answers_last(before: State, after: State) -> Bool {
  after.answers.all_old_rows(before.answers, _ => false)
}

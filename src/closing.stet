// Closing a survey, which is the one time that its answers are counted.
import server/jobs
import server/private_rows
import server/saved_state { Tx }
import ../share/question { Choice }
import ../share/sides { Pair, Side }
import ../share/tally { ChoiceCount, Tally }
import ./rules { Paper }
import ./state { Closing, database, State, Survey }

// What one person did. `choice_id` is none if they never answered.
data Outcome { side: Side, choice_id: Int? }

// This runs until the server stops, and begins with the deadlines that passed while it was down.
pub fn watch_deadlines() {
  jobs.when_due(database, db => db.surveys.times(it => it.deadline), close_at_deadline)
}

pub fn close_at_deadline(edit db: State, edit tx: Tx, id: Str) {
  spec is_due = (old db).surveys.row(id) is some(saved)
    and saved.stage is :open
    and saved.question.plan.deadline is some(deadline)
    and deadline <= (old tx).now
  claim if is_due { db.surveys.row(id)?.stage is some(:closed(_)) } else { identical(db, old db) }
  claim db.surveys.differs_only_at(old db.surveys, id)

  if db.surveys.get(id) is some(survey)
      and survey.stage is :open
      and survey.is_past_deadline(tx.now) {
    count_and_close(edit db, id, survey, tx.now)
  }
}

// This may read everyone's answers, so main.stet lets only that and `research.close` call it.
pub fn count_and_close(edit db: State, id: Str, survey: Survey, now: Moment) {
  claim db.surveys.row(id)?.stage is some(:closed(saved))
    and saved.at == min(now, survey.question.plan.deadline else now)
    and rules.agrees_with_recount(saved.tally, survey.question.choices, rules.papers_of(db, id))

  outcomes = db.all_assignments().all().under(id).to_list().map(((entry, side)) => {
    sealed = db.answers.get(entry) else return Outcome { side, choice_id: none }
    Outcome { side, choice_id: sealed.read(private_rows.read_as(sealed.owner))?.choice_id }
  })

  // The rules will count these people again, and the edit below leaves their rows alone.
  spec papers = rules.papers_of(db, id)
  proof recount_agrees(survey.question.choices, outcomes, papers)

  at = min(now, survey.question.plan.deadline else now)
  closing = Closing { at, tally: tally_of(survey.question.choices, outcomes) }
  db.surveys.put(id, Survey { ..survey, stage: :closed(closing) })
}

fn tally_of(choices: [Choice], outcomes: [Outcome]) -> Tally {
  Tally {
    choices: choices.map(choice => {
      ChoiceCount {
        id: choice.id,
        label: choice.label,
        people: count_who_gave(outcomes, choice.id),
      }
    }),
    abandoned: count_who_gave(outcomes, none),
  }
}

fn count_who_gave(outcomes: [Outcome], choice_id: Int?) -> Pair<Int> {
  sides.pair_by(side => outcomes.count(it => it.side == side and it.choice_id == choice_id))
}

// If each paper says what its outcome does, the two ways of counting agree.
proof fn recount_agrees(choices: [Choice], outcomes: [Outcome], papers: [Paper]) {
  require are_alike(outcomes, papers)
  claim rules.agrees_with_recount(tally_of(choices, outcomes), choices, papers)

  prove every side: Side {
    every id: Int {
      count_who_gave(outcomes, id).at(side) == rules.marked(papers, side, id)
    }
  }
}

spec fn are_alike(outcomes: [Outcome], papers: [Paper]) -> Bool {
  outcomes.size == papers.size and every i, paper in papers {
    paper.side == outcomes[i].side
      and (paper.answer is none) == (outcomes[i].choice_id is none)
      and every id: Int { paper.is_marked(id) == (outcomes[i].choice_id == id) }
  }
}

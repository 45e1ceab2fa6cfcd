// Closing a survey, which is the one time that its answers are counted.
import server/private_rows
import ../share/question { Choice }
import ../share/sides { Pair, Side }
import ../share/tally { ChoiceCount, Tally }
import ./state { Closing, State, Survey }

// What one person did. `choice_id` is none if they never answered.
data Outcome { side: Side, choice_id: Int? }

// This may read everyone's answers. It returns nothing, so no code can count them without closing.
pub fn count_and_close(edit db: State, id: Str, survey: Survey, now: Moment) {
  outcomes = db.assignments.all().under(id).to_list().map(((entry, side)) => {
    sealed = db.answers.get(entry) else return Outcome { side, choice_id: none }
    Outcome { side, choice_id: sealed.read(private_rows.read_as(sealed.owner))?.choice_id }
  })

  closing = Closing { at: now, tally: tally_of(survey.question.choices, outcomes) }
  db.surveys.put(id, Survey { ..survey, stage: :closed(closing) })
}

fn tally_of(choices: [Choice], outcomes: [Outcome]) -> Tally {
  Tally {
    choices: choices.map(choice => {
      ChoiceCount {
        id: choice.id,
        label: choice.label,
        people: count_who_gave(outcomes, choice.id),
      }
    }),
    abandoned: count_who_gave(outcomes, none),
  }
}

fn count_who_gave(outcomes: [Outcome], choice_id: Int?) -> Pair<Int> {
  sides.pair_by(side => outcomes.count(it => it.side == side and it.choice_id == choice_id))
}

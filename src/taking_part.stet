// What a participant does.
import calls
import server/backend { After, Tx, User }
import server/private_rows { Private }
import ../share/sides { Side }
import ./access
import ./assigning
import ./state { Answer, State }

// A transaction can't draw a random number, so the coin is tossed first, in case there's a tie. The
// groups are counted inside the transaction, which keeps them level when people start together.
export mutation start(_user: User, id: Text) -> After<Start, ()> {
  // The coin is one toss with two equally likely results, one for each wording.
  claim Random.below.calls.size == 1
  claim every Random.below(faces) returned face {
    succeeds and faces == 2 and result.value == Start { survey_id: id, coin: [Side.a, :b][face] }
  }

  After(Start { survey_id: id, coin: if Random.below(2) == 0 { :a } else { :b } })
}

data Start { survey_id: Text, coin: Side }

Start is backend.Change {
  fn save(self, user: User, edit db: State, edit tx: Tx) {
    spec entry = (@survey_id, user.id)
    spec sizes = (old db).group_sizes(@survey_id)
    claim succeeds
      == (may_take_part(old db, user, @survey_id, tx.now)
        and ((old db).all_assignments().row(entry) is not none or has_room(old db, @survey_id)))
    claim if succeeds and (old db).all_assignments().row(entry) is none {
      db.all_assignments().row(entry) is some(given)
        and if sizes.a == sizes.b { given == @coin } else { (given is :a) == (sizes.a < sizes.b) }
    }

    claim db.all_assignments().differs_only_at((old db).all_assignments(), entry)

    survey = access.survey_to_take(db, user, @survey_id, tx.now)

    // They may have pressed Start on another device, and they keep the wording that they got there.
    if db.own_side(user, @survey_id) is not none { return }

    if db.uptake(@survey_id, survey)?.is_full() == true {
      fail calls.invalid("This survey is full. All of its places have been taken.")
    }

    side = assigning.next_side(db.group_sizes(@survey_id), @coin)
    db.assign((@survey_id, user.id), side)
  }
}

// The question froze when they started, so the choice still means what it did on their screen.
export mutation answer(user: User, edit db: State, edit tx: Tx, id: Text, choice_id: Int) {
  spec entry = (id, user.id)
  spec sealed = Private(user.id, Answer { choice_id })
  claim if succeeds { db.answers.row(entry) == sealed }
  claim db.answers.differs_only_at(old db.answers, entry)
  claim if (old db).answers.row(entry) is none {
    succeeds
      == (may_take_part(old db, user, id, tx.now)
        and (old db).all_assignments().row(entry) is not none
        and (old db).surveys.row(id) is some(asked)
        and any choice in asked.question.choices { choice.id == choice_id })
  }

  survey = access.survey_to_take(db, user, id, tx.now)
  if db.own_side(user, id) is none { fail calls.invalid("Press Start before you answer.") }
  if not survey.question.choices.any(choice => choice.id == choice_id) {
    fail calls.invalid("That isn't one of this survey's choices.")
  }

  if access.own_answer(db, user, id) is some(earlier) {
    if earlier.choice_id == choice_id { return }
    fail calls.invalid("You've already given a different answer, and it can't be changed.")
  }

  db.answers.insert((id, user.id), Private(user.id, Answer { choice_id }))
}

// The rules would allow a server that refused everyone, so the claims above say who gets in.
spec fn may_take_part(db: State, user: User, id: Str, now: Moment) -> Bool {
  db.surveys.row(id) is some(survey)
    and survey.stage is :open
    and survey.researcher_id != user.id
    and not survey.giver_ids.has(user.id)
    and if survey.question.plan.deadline is some(deadline) { now < deadline }
}

spec fn has_room(db: State, id: Str) -> Bool {
  places = db.surveys.row(id)?.question.plan.places else return true
  db.all_assignments().count_under(id) < places
}

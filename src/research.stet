// What a researcher does with their own surveys.
import calls
import server/backend { Tx, User }
import server/private_rows { Private }
import ../share/question { Question }
import ../share/sides { Pair }
import ./access
import ./state { SavedQuestion, State, Survey }

// Saves a draft, and returns its id.
export mutation create(user: User, edit db: State, edit tx: Tx, question: Question) -> Text {
  access.check_is_researcher(user)
  survey = Survey { researcher_id: user.id, created_at: tx.now, question: to_save(user, question) }
  id = tx.new_id()
  db.surveys.insert(id, survey)
  id
}

fn to_save(user: User, question: Question) -> SavedQuestion {
  if question.problem() is some(problem) { fail calls.invalid(problem) }
  Question { title, introduction, wordings, choices } = question
  SavedQuestion {
    title,
    introduction,
    wordings: Pair { a: Private(user.id, wordings.a), b: Private(user.id, wordings.b) },
    choices,
  }
}

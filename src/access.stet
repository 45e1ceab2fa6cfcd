// Who may see and do what. Queries and mutations get their rows from these functions, and don't
// test the user themselves.
import calls
import server/backend { User }
import ./roles { Role }

pub fn check_is_researcher(user: User) {
  if user.role < Role.researcher.rank() {
    fail calls.forbidden("Only researchers can write surveys. An admin can make you one.")
  }
}

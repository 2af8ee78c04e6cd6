// Who may see and do what. Queries and mutations get their rows from these functions, and don't
// test the user themselves. An export that's only for cooks says so by taking `Staff`.
import calls
import server/backend { Staff, User }
import ../share/roles { Role }
import ./state { Recipe, State }

pub fn check_head_cook(cook: Staff) {
  if cook.role < Role.head_cook.rank { fail calls.forbidden("Only the head cook can give roles.") }
}

// Every recipe, with its id.
pub fn recipes(db: State, _user: User) -> List<(Text, Recipe)> { db.recipes.all().to_list() }

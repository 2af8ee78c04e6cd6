// Who may see and do what. Queries and mutations get their rows from these functions, and don't
// test the user themselves. An export that's only for cooks says so by taking `Staff`.
import calls
import server/backend { Staff, User }
import ../share/roles { Role }
import ./state { Recipe, State }

// Someone who has been let into the kitchen. Only this module can make one, so an export can't skip
// the check, or ask as someone else.
pub check Viewer { pub readonly id: Text, pub readonly is_cook: Bool }

pub fn viewer(user: User) -> Viewer {
  claim succeeds == (user.role >= Role.taster.rank)
  claim if succeeds {
    result.id == user.id and result.is_cook == (user.role >= Role.cook.rank)
  }

  if user.role < Role.taster.rank {
    fail calls.forbidden("A cook has to let you in first.").with_code(roles.waiting_code)
  }

  Viewer { id: user.id, is_cook: user.role >= Role.cook.rank }
}

pub fn check_head_cook(cook: Staff) {
  if cook.role < Role.head_cook.rank { fail calls.forbidden("Only the head cook can give roles.") }
}

// Every recipe, with its id.
pub fn recipes(db: State, _viewer: Viewer) -> List<(Text, Recipe)> { db.recipes.all().to_list() }

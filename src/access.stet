// Who may do what. Queries and mutations get their rows from these functions, and don't test the
// user themselves.
import server/backend { User }
import ./records { Ring }
import ./state { State }

// Gives each with its serial number.
pub fn own_rings(db: State, user: User) -> List<(Text, Ring)> {
  db.rings.all_with_key(it => it.owner, user.id).to_list()
}

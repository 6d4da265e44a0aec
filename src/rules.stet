// What a change to the saved data may do. Each function compares the State before and after one,
// and `State.rules` runs them all.
import ./state { State }

pub fn rings_stay_the_same(before: State, after: State) -> Bool {
  after.rings.all_changes(before.rings, (_, old_ring, new_ring) => {
    (some(was), some(now)) = (old_ring, new_ring) else return true
    now.owner_id == was.owner_id and now.size == was.size
  })
}

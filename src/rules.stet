// What a change to the saved data may do. Each function compares the State before and after one,
// and `State.rules` runs them all.
import server/backend { Tx }
import ./records { Report }
import ./state { State }

pub fn rings_stay_the_same(before: State, after: State) -> Bool {
  after.rings.all_changes(before.rings, (_, old_ring, new_ring) => {
    (some(was), some(now)) = (old_ring, new_ring) else return true
    now.owner_id == was.owner_id and now.size == was.size
  })
}

pub fn reports_are_kept(before: State, after: State, tx: Tx) -> Bool {
  after.reports.all_changes(before.reports, (key, old_report, new_report) => {
    now = new_report else return false
    was = old_report else return key.0 == tx.user_id
    was.crossed_out is none and now == Report { ..was, crossed_out: now.crossed_out }
  })
}

pub fn owners_make_requests(before: State, after: State, tx: Tx) -> Bool {
  after.rings.all_changes(before.rings, (_, _, new_ring) => {
    ring = new_ring else return true
    ring.stage is not :requested(_) or ring.owner_id == tx.user_id
  })
}

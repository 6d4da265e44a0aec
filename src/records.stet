// The rows that the server saves. state.stet puts them in tables.
import server/store
import ../share/catalog { Finish, RingSize }

pub data Ring { owner_id: Text, size: RingSize, finish: Finish, added_at: Moment }

pub data RingIndexes { owner: store.Index<Text> }

pub RingIndexes is store.Indexes<Text, Ring> {
  fn add_keys(edit self, _serial: Text, ring: Ring) { @owner.add(ring.owner_id) }
}

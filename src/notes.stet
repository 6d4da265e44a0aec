// What agents write to one another about a customer, who never sees it.
import calls { Edit, Seen }
import server/backend { Staff, Tx }
import server/private_rows { Private }
import ./access
import ./account
import ./letters
import ./records { Note }
import ./state { State }

pub type NoteText = records.NoteText

pub data ShownNote { key number: Int, text: NoteText, author: Text, at: Moment, is_mine: Bool }

fn shown(db: State, staff: Staff, number: Int, note: Note) -> ShownNote {
  ShownNote {
    number,
    text: note.text,
    author: account.name_of(db, note.stamp.user_id),
    at: note.stamp.at,
    is_mine: access.is_author(staff, note),
  }
}

// Gives the newest first.
export query list(staff: Staff, db: State, id: Text) -> List<ShownNote> {
  claim if succeeds {
    every note in result {
      db.notes.row((id, note.number)) is some(stored) and stored.owner != staff.id
    }
  }

  access.notes(db, staff, id).reversed().map(((number, note)) => shown(db, staff, number, note))
}

export mutation add(staff: Staff, edit db: State, edit tx: Tx, id: Text, text: NoteText) {
  customer = access.customer_to_handle(db, staff, tx, id)
  last_number = db.notes.all().under(customer.id).keys().last()?.1 else 0
  note = Note { text, stamp: records.Stamp(tx) }
  db.notes.insert((customer.id, last_number + 1), Private(customer.id, note))
}

export mutation update(
  staff: Staff,
  edit db: State,
  edit tx: Tx,
  id: Text,
  number: Int,
  text: Edit<NoteText>,
) -> NoteText {
  claim never uses letters.queue

  note = access.own_note(db, staff, tx, id, number)
  new_text = text.over(note.text)
  db.notes.put((id, number), Private(id, Note { ..note, text: new_text }))
  new_text
}

export mutation delete(staff: Staff, edit db: State, edit tx: Tx, id: Text, seen: Seen<ShownNote>) {
  claim never uses letters.queue

  number = seen.value.number
  seen.check_unchanged(shown(db, staff, number, access.own_note(db, staff, tx, id, number)))
  db.notes.remove((id, number))
}

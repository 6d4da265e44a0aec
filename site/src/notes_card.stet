// The agents' private notes in a customer's file.
import calls
import editing { Draft }
import icons { Icon }
import widgets/dialog
import widgets/relative_time { RelativeTime }
import ../../src/notes { ShownNote }

pub view NotesCard(id: Text, all_notes: List<ShownNote>) {
  <article class="card stack notes" aria-label="Private notes">
    <hgroup>
      <h2><Icon name={icons.lock}/>"Private notes"</h2>
      <p>"Every agent can read these, and the customer can't."</p>
    </hgroup>
    <form
      data-never-store=""
      on.submit={
        await Server.notes.add(id, form)
        form.reset()
      }
    >
      <div>
        <textarea name="text" aria-label="New note" placeholder="Write a note" required></textarea>
      </div>
      <div><button>"Add the note"</button></div>
    </form>
    for note in all_notes { <NoteRow id={id} note={note}/> }
  </article>
}

view NoteRow(id: Text, note: ShownNote) {
  live decision = calls.deciding_on(note)
  var is_editing = false

  <div class="note" tabindex="-1">
    if @is_editing {
      <NoteEditor id={id} note={note} on.close={@is_editing = false}/>
    } else {
      <p>{note.text}</p>
      <div class="row">
        <small>"{note.author} · " <RelativeTime at={note.at} is_past={true}/></small>
        if note.is_mine {
          <button class="ghost small end" on.click={@is_editing = true}>"Edit"</button>
          <button
            class="ghost small"
            on.click={
              if await dialog.confirm(
                "Delete this note?",
                accept: "Delete it",
                is_destructive: true,
              ) {
                await Server.notes.delete(id, @decision.seen)
              }
            }
          >
            "Delete"
          </button>
        }
      </div>
    }
  </div>
}

view NoteEditor(id: Text, note: ShownNote, on.close) {
  var draft = Draft.of(note.text)

  <form
    edits={edit @draft}
    key={note.number}
    data-never-store=""
    on.submit={
      await Server.notes.update(id, note.number, form)
      on.close()
    }
  >
    <div><textarea aria-label="Note" value={edit @draft} required autofocus></textarea></div>
    <div class="row">
      <button>"Save"</button>
      <button type="button" class="ghost" on.click={on.close()}>"Cancel"</button>
    </div>
  </form>
}

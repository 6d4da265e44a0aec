// A customer's file, where an agent does all that there is to do for them.
import avatar { Avatar }
import icons { Icon }
import ../../src/customers { File }
import ../../src/history
import ../../src/notes
import ../../src/rings { ShownRing }
import ./finger_record { FingerRecord }
import ./findings
import ./history_card { HistoryCard }
import ./kit_order_card { KitOrderCard }
import ./layout { Shell }
import ./notes_card { NotesCard }
import ./payment_card { PaymentCard }
import ./remove_ring { RemoveRingButton }
import ./request_card { RequestCard }
import ./return_card { ReturnCard }
import ./ring_picture { RingPicture }
import ./ring_status { RingStatus }

view CustomerScreen(id: Text) at "/customers/{id}" in Shell {
  live file = await Server.customers.file(id)
  live all_notes = await Server.notes.list(id)
  live events = await Server.history.list(id)

  <title>{@file.name}</title>
  <a class="back" href="/desk"><Icon name={icons.arrow_left}/>"Desk"</a>
  <header class="file-heading">
    <Avatar name={@file.name}/>
    <hgroup><h1>{@file.name}</h1><p>{@file.email}</p></hgroup>
  </header>
  if not @file.may_act {
    <p class="alert">"This is your own file, so another agent has to handle it."</p>
  }
  <div class="file">
    <div class="stack">
      for ring in @file.rings {
        match ring.stage {
          :requested(request) => <RequestCard file={@file} ring={ring} request={request}/>
          :approved(outcome) => <ReturnCard file={@file} ring={ring} outcome={outcome}/>
          :returned(_, _) | :paid(_, _, _) => <PaymentCard file={@file} ring={ring}/>
          else => {}
        }
      }
      if @file.kit_order is some(latest) { <KitOrderCard id={id} file={@file} latest={latest}/> }
      <article class="card stack" aria-label="Rings">
        <h2>"Rings"</h2>
        if @file.rings.is_empty() { <p class="muted">"They haven't registered a ring."</p> }
        <ul class="list ring-rows">
          for ring in @file.rings { <RingRow id={id} file={@file} ring={ring}/> }
        </ul>
      </article>
      for finger in findings.fingers_tried(@file.reports) {
        <FingerRecord
          finger={finger}
          all_reports={@file.reports}
          correctable={if @file.may_act { :every_report } else { :nothing }}
          on.cross_out={await Server.customers.cross_out(id, value)}
        />
      }
    </div>
    <div class="stack">
      if @file.may_act { <NotesCard id={id} all_notes={@all_notes}/> }
      <HistoryCard events={@events}/>
    </div>
  </div>
}

view RingRow(id: Text, file: File, ring: ShownRing) {
  <li tabindex="-1">
    <RingPicture size={ring.size} finish={ring.finish}/>
    <div>
      "{ring.finish.label}, size {ring.size}"
      <small>
        {ring.serial}
        if ring.replaces is some(old_serial) {
          " · sent for {old_serial}"
        } else {
          " · registered by the customer"
        }
      </small>
    </div>
    <RingStatus ring={ring} all_reports={file.reports}/>
    if file.may_act and ring.is_removable {
      <RemoveRingButton ring={ring} on.remove={await Server.customers.remove_ring(id, value)}/>
    }
  </li>
}

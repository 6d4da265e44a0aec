// The rows that the server saves. state.stet puts them in tables.
import time
import server/backend { Tx }
import server/store
import ../share/advice { Remedy }
import ../share/catalog { Finish, RingSize }
import ../share/fingers { Finger }
import ../share/sizing { Trial }

// Who did something, and when.
pub data Stamp { user_id: Text, at: Moment }

pub fn Stamp.new(tx: Tx) -> Stamp { Stamp { user_id: tx.user_id, at: tx.now } }

// How one size felt on one finger. One that's crossed out was a mistake, and no longer counts. One
// from the sizing kit has no serial number.
pub data Report { serial: Text?, trial: Trial, at: Moment, crossed_out: Stamp? = none }

pub type Message = Text where it.char_count() <= 1_000, "Keep it to 1,000 characters."

pub type Reason = Text
  where not it.is_blank() and it.char_count() <= 1_000, "Give a reason, in up to 1,000 characters."

pub data Request { finger: Finger, remedy: Remedy, message: Message, at: Moment }

// `replacement` is the new ring's serial number, which a refund doesn't have. `last_report` is the
// number of the customer's latest report at the time, which tells what came before more surely than
// the clock does. It's 0 in an approval from before there were kit reports.
pub data Approval {
  request: Request,
  stamp: Stamp,
  return_due: time.Date,
  replacement: Text? = none,
  last_report: Int = 0,
}

pub fn Approval.is_overdue(self, today: time.Date) -> Bool { @return_due < today }

// How far a ring has got at the desk. An exchange ends at `returned`, and a refund at `paid`.
pub type Stage =
  | in_use
  | requested(Request)
  | declined(Request, Reason)
  | approved(Approval)
  | returned(Approval, Stamp)
  | paid(approval: Approval, arrival: Stamp, payment: Stamp)

pub data Ring {
  owner_id: Text,
  size: RingSize,
  finish: Finish,
  added_at: Moment,
  replaces: Text? = none,  // The serial number of the ring that it was sent in exchange for.
  stage: Stage = :in_use,
}

// The ring's one exchange or refund, if it has had that.
pub fn Ring.approval(self) -> Approval? {
  match @stage {
    :approved(approval) | :returned(approval, _) | :paid(approval, _, _) => approval
    :in_use | :requested(_) | :declined(_, _) => none
  }
}

pub type Address = Text
  where not it.is_blank() and it.char_count() <= 300,
    "Give a postal address, in up to 300 characters."

// Each but `waiting` is final.
pub type OrderStage = waiting | withdrawn(Moment) | sent(Stamp) | declined(Reason, Stamp)

pub data KitOrder { address: Address, at: Moment, stage: OrderStage = :waiting }

pub data KitOrderIndexes { waiting: store.Index<Bool> }

pub KitOrderIndexes is store.Indexes<(Text, Int), KitOrder> {
  fn add_keys(edit self, _key: (Text, Int), order: KitOrder) {
    if order.stage is :waiting { @waiting.add(true) }
  }
}

// Where a case lies on the agents' desk. Kit orders have a tray to themselves.
pub type Tray = to_answer | to_come_back | to_pay | kits_to_send | closed

pub data RingIndexes { owner: store.Index<Text>, tray: store.Index<Int> }

pub RingIndexes is store.Indexes<Text, Ring> {
  fn add_keys(edit self, _serial: Text, ring: Ring) {
    @owner.add(ring.owner_id)
    match ring.stage {
      :requested(_) => @tray.add(Int(Tray.to_answer))
      :approved(_) => @tray.add(Int(Tray.to_come_back))
      :returned(approval, _) if approval.request.remedy is :refund => @tray.add(Int(Tray.to_pay))
      :returned(_, _) | :paid(_, _, _) => @tray.add(Int(Tray.closed))
      :in_use | :declined(_, _) => {}
    }
  }
}

pub type Deed =
  | registered(RingSize)
  | removed
  | reported(Trial)
  | crossed_out(Trial)
  | asked(Remedy, Message)
  | withdrew
  | declined(Reason)
  | approved(Remedy)
  | received
  | paid
  | ordered_kit
  | withdrew_order
  | sent_kit
  | declined_order(Reason)

// One line of a customer's history. One about the sizing kit has no serial number.
pub data Event { serial: Text?, deed: Deed, stamp: Stamp }

pub type NoteText = Text
  where not it.is_blank() and it.char_count() <= 4_000, "Write a note of up to 4,000 characters."

pub data Note { text: NoteText, stamp: Stamp }

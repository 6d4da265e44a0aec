// The button that removes a ring that was registered by mistake.
import calls { Seen }
import widgets/dialog
import ../../share/ring_details { Registration }
import ../../src/rings { ShownRing }

pub view RemoveRingButton(ring: ShownRing, on.remove: Seen<Registration>) {
  live decision = calls.deciding_on(ring.registration())

  <button
    class="ghost small"
    aria-label="Remove {ring.serial}"
    on.click={
      is_sure = await dialog.confirm(
        "Remove ring {ring.serial}?",
        detail: "This is for a ring that was registered by mistake. It can be registered again.",
        accept: "Remove",
        is_destructive: true,
      )
      if is_sure { await on.remove(@decision.seen) }
    }
  >
    "Remove"
  </button>
}

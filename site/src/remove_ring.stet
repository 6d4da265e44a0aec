// The button that removes a ring that was registered by mistake.
import widgets/dialog

pub view RemoveRingButton(serial: Str, on.remove) {
  <button
    class="ghost small"
    aria-label="Remove {serial}"
    on.click={
      is_sure = await dialog.confirm(
        "Remove ring {serial}?",
        detail: "This is for a ring that was registered by mistake. It can be registered again.",
        accept: "Remove",
        is_destructive: true,
      )
      if is_sure { await on.remove() }
    }
  >
    "Remove"
  </button>
}

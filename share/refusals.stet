// Refusals that both the server and the page know.

// The code of the refusal of a move from the front of a queue, which the desk has to confirm.
pub const needs_loom_checked = "needs_loom_checked"

pub fn estimate_has_changed(loom_name: Str) -> Text {
  "{loom_name}'s queue has changed since you saw that estimate. Check the new one, and try again."
}

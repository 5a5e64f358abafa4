// Refusals that both the server and the page know.

// The code of the refusal of a move, until the desk confirms that it has checked the carpet's loom.
pub const needs_loom_checked = "needs_loom_checked"

// The code of the refusal of a change to time off, until the desk confirms the carpets that it
// would make late.
pub const needs_risks_confirmed = "needs_risks_confirmed"

pub const came_with_too_many = "This has to be smaller than the number of rows."

pub fn estimate_has_changed(loom_name: Str) -> Text {
  "{loom_name}'s queue has changed since you saw that estimate. Check the new one, and try again."
}

// Refusals that can come from either the server or the page.

pub fn estimate_has_changed(loom_name: Str) -> Text {
  "{loom_name}'s queue has changed since you saw that estimate. Check the new one, and try again."
}

// The slots are where the focus belongs, since Enter picks or sends a word there.
import browser

pub const slots_id: HtmlName = "slots"

// This also scrolls the slots into sight.
pub fn to_slots() { Window.focus(slots_id) }

// This is for a press on a key or a word, which scrolling would move from under the pointer.
pub fn to_slots_in_place() {
  if document.get_element_by_id(slots_id) is some(slots) { slots.focus(prevent_scroll: true) }
}

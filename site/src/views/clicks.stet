// A move or a payment puts new buttons under the pointer. Those that can't be undone ask this, so
// that the second half of a double click doesn't press them.
pub fn is_first_click(event: PointerEvent) -> Bool { event.click_count <= 1 }

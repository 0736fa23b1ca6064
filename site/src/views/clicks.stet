// A move or a payment puts new buttons under the pointer. Those that can't be undone ask this, so
// that the second half of a double click doesn't press them.
pub fn is_first_click(event: PointerEvent) -> Bool { event.click_count <= 1 }

// A click on a link with a key held down is for another tab, or a download.
pub fn is_for_this_tab(event: PointerEvent) -> Bool {
  not (event.ctrl or event.meta or event.shift or event.alt)
}

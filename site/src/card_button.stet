// A button that appears in the middle of play, where a press may have been meant for the flight.

// A press counts only if it began on this button, once the button was ready. The browser would also
// click it for one that began earlier, and only ended here. A held Enter needs no care, since Stet
// drops its repeats.
pub view CardButton(children: view(), on.press, is_ready: Bool = true, ...button) {
  // The presses that have begun in time. Any later one by the same key or pointer is in time too.
  var has_space = false
  var pointers = Set<Int>()

  // Whether the pointer that was last let go here is one of those.
  var is_release_in_time = false

  fn drop_early_space(event: KeyEvent) {
    if event.key == " " and not @has_space { event.prevent_default() }
  }

  fn click(event: PointerEvent) {
    // A key's click has no count, and nor has a screen reader's.
    if is_ready and (event.click_count == 0 or @is_release_in_time) { on.press() }
  }

  // Preventing a mousedown keeps an ignored press from moving the focus.
  <button
    aria-disabled={not is_ready}
    on.keydown={
      if event.key == " " and is_ready and not event.repeat { @has_space = true }
      drop_early_space(event)
    }
    on.keyup={drop_early_space(event)}
    on.pointerdown={if is_ready { @pointers.add(event.id) }}
    on.pointerup={@is_release_in_time = @pointers.has(event.id)}
    on.mousedown.prevent={}
    on.click={click(event)}
    ...
  >
    children()
  </button>
}

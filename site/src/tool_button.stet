// A button in the top bar, which has to work while another finger is flying the cloud.
import browser
import ./rules/vector { Vector }

// A finger that lifts further than this from where it landed has slid, and hasn't tapped.
const longest_tap = 16.0

// Whether the last finger to land found another on the screen. A browser then clicks for neither.
var is_crowded = false

task watch_fingers {
  document.on_pointerdown(event => @is_crowded = not event.is_primary)
}

// A crowded finger's tap is worked out here. Every other press comes as a click.
pub view ToolButton(children: view(), on.press, is_disabled: Bool = false, ...button) {
  // Where each finger that's on the button landed.
  var landings = Map<Int, Vector>()

  fn lift(event: PointerEvent) {
    landing = @landings.swap_remove(event.id) else return
    is_tap = (place_of(event) - landing).length() <= longest_tap
    if is_tap and @is_crowded and not is_disabled { on.press() }
  }

  // Preventing the touchend makes sure that no browser presses the button a second time.
  <button
    class="ghost"
    disabled={is_disabled}
    on.pointerdown={if event.touch { @landings[event.id] = place_of(event) }}
    on.pointerup={lift(event)}
    on.pointercancel={@landings.swap_remove(event.id)}
    on.touchend={if @is_crowded { event.prevent_default() }}
    on.click={on.press()}
    ...
  >
    children()
  </button>
}

fn place_of(event: PointerEvent) -> Vector { Vector(event.client_x, event.client_y) }

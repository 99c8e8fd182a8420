// Turns keys, a mouse and fingers into the cloud's two controls.
import ./paint/camera { Camera }
import ./rules/flight { Controls, Height }
import ./rules/vector { Vector }

const climb_per_tick = 4

// Several things can be held at once, and letting go of one mustn't undo the others.
type Hold = climb | sink | space_bar | pointer(id: Int)

var holds = Set<Hold>()
var height: Height = Controls {}.height

pub live is_puffing = @holds.any(hold => hold is :space_bar | :pointer(_))

table hold_for(key: Str) -> Hold? {
  "ArrowUp"   => :climb
  "ArrowDown" => :sink
  " "         => :space_bar
  else        => none
}

// Call this once for each tick, since a held key moves the cloud a little each time.
pub fn next_controls() -> Controls {
  if @holds.has(:climb) { @height = min(@height + climb_per_tick, flight.highest) }
  if @holds.has(:sink) { @height = max(@height - climb_per_tick, flight.lowest) }
  Controls { height: @height, is_puffing: @is_puffing }
}

// Lets go of everything, and leaves the cloud at this height.
pub fn rest_at(level: F64) {
  @holds = Set<Hold>()
  steer_to(level)
}

pub fn press_key(event: KeyEvent) {
  hold = hold_for(event.key) else return
  event.prevent_default()
  @holds.add(hold)
}

pub fn release_key(event: KeyEvent) {
  hold = hold_for(event.key) else return

  // Some browsers would otherwise click the button that has the focus.
  if @holds.swap_remove(hold) { event.prevent_default() }
}

pub fn point_at_sky(event: PointerEvent) {
  steer_to(Camera(Vector(event.width, event.height)).height_at(event.y))
}

// A finger has to touch the sky to steer at all, so it puffs with the button instead.
pub fn press_sky(event: PointerEvent) {
  point_at_sky(event)
  if not event.touch { press_pointer(event) }
}

pub fn press_pointer(event: PointerEvent) {
  if event.button == 0 { @holds.add(:pointer(event.id)) }
}

pub fn release_pointer(event: PointerEvent) { @holds.swap_remove(:pointer(event.id)) }

fn steer_to(level: F64) {
  @height = level.round().to_int_clamped(flight.lowest, flight.highest)
}

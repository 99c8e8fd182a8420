// The state of the game, and the loop that moves it on.
import ./input
import ./rules/flight
import ./rules/journey { Journey }

// A longer gap between frames slows the game down, so that a stall can't skip past a wind.
const longest_frame_ms = 250.0

pub type Phase = welcome | flying | paused | picnic

pub var phase = Phase.welcome
pub var trip = Journey(1)

// The part of a tick that has passed but hasn't been flown yet.
pub var spare_ticks = 0.0

pub fn take_off() { enter(:flying) }

pub fn pause() {
  if @phase == :flying { enter(:paused) }
}

fn enter(next: Phase) {
  @phase = next
  @spare_ticks = 0.0
  input.rest_at(@trip.flight.height)
}

task fly {
  run while @phase == :flying

  var last_frame = await Window.next_frame()
  while not @trip.has_arrived() {
    now = await Window.next_frame()
    @spare_ticks += min(now - last_frame, longest_frame_ms) * F64(flight.ticks_a_second) / 1000.0
    last_frame = now
    while @spare_ticks >= 1.0 {
      @spare_ticks -= 1.0
      @trip.tick(input.next_controls())
    }
  }

  enter(:picnic)
}

// A key that's let go in another window is never reported, and nobody is steering anyway.
task pause_when_away {
  loop {
    await Window.wait_for(["blur"])
    pause()
  }
}

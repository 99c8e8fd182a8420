// The state of the game, and the loop that moves it on.
import locale
import random
import router
import ./input
import ./paint/rain { Drop }
import ./rules/album { Gain, Keepsake }
import ./rules/animals { Animal }
import ./rules/errand { Errand }
import ./rules/flight
import ./rules/journey { Journey }
import ./rules/planner { Planner }
import ./shelf

// A longer gap between frames slows the game down, so that a stall can't skip past a wind.
const longest_frame_ms = 250.0

const planner_steps_a_frame = 16

// A pick has ten seconds to get ready, so its search doesn't go by frames, which may be few.
const errand_steps_a_turn = 32
const errand_rest = 4ms
const errand_patience = 7s

pub const wishers: List<Text> = ["Mina", "Otto", "Priya", "Kofi", "Juniper"]

pub type Phase = welcome | flying | paused | picnic | flipbook

pub var phase = Phase.welcome
pub var trip = new_journey()
pub var shows_trail = true
pub var drops: List<Drop> = []

// The part of a tick that has passed but hasn't been flown yet.
pub var spare_ticks = 0.0

// What the last cloud to arrive did for the album.
pub var gain: Gain? = none

live unready_pick = @trip.unready_pick()

pub live wisher = wishers[@trip.picnic() - 1]

// Whatever has stopped the cloud, the children have seen it as it now is.
tested claim if @phase != :flying { @trip.latest().outline == @trip.flight.outline() }

// A trail that shows at any time in a try is counted against it, even during a pause.
tested claim if @shows_trail and @phase is :flying | :paused { @trip.has_seen_trail }

pub fn toggle_trail() {
  @shows_trail = not @shows_trail
  notice_trail()
}

fn notice_trail() {
  if @shows_trail and @phase is :flying | :paused { @trip.see_trail() }
}

pub fn take_off() { enter(:flying) }

pub fn pause() {
  if @phase == :flying { enter(:paused) }
}

// Keeps the cloud where it is, whether it's in flight or about to leave a picnic.
pub fn hold_still() {
  drift_on.stop()
  pause()
}

pub fn retry() {
  drift_on.stop()
  @trip.retry()
  @drops = []
  enter(:flying)
}

pub action drift_on() {
  skip if running

  await until @trip.next.plan() is not none
  @trip.drift_on()
  enter(:flying)
}

pub fn ask_for(animal: Animal) { @trip.ask_for(animal) }

pub fn drop_pick() { @trip.drop_pick() }

pub fn open_flipbook() { enter(:flipbook) }

pub fn start_over() {
  @trip = new_journey()
  enter(:welcome)
}

fn new_journey() -> Journey { Journey(Random.below(1_000_000_000)) }

// To prove a claim about `trip`, the prover needs to be shown that there is such a thing.
pub spec fn some_journey() -> Journey { Journey(0) }

fn enter(next: Phase) {
  claim if next != :flying { @trip.latest().outline == @trip.flight.outline() }

  if next != :flying { @trip.look_up() }
  @phase = next
  notice_trail()
  @spare_ticks = 0.0
  input.rest_at(@trip.flight.height)
}

task fly {
  run while @phase == :flying

  var last_frame = await Window.next_frame()
  while not @trip.has_arrived() {
    now = await Window.next_frame()
    @spare_ticks += min(now - last_frame, longest_frame_ms) * F64(flight.ticks_a_second) / 1000.0
    last_frame = now
    while @spare_ticks >= 1.0 {
      @spare_ticks -= 1.0
      tick()
    }
  }

  @drops = []
  @gain = offer_to_album()
  enter(:picnic)
}

fn offer_to_album() -> Gain? {
  today = locale.local_date(Clock.now()) else panic("the clock has no date")
  shelf.add(try Keepsake.of(try @trip.verdict(), today))
}

// It runs even while there's a pick, so dropping that leaves the wish as it would have been.
task plan_ahead {
  run while @phase == :picnic and not @trip.is_over()

  var planner = Planner.after(@trip, shelf.kept)
  loop {
    _ = await Window.next_frame()
    for _ in 0..planner_steps_a_frame {
      plan = planner.step() else continue
      @trip.prepare_surprise(plan)
      return
    }
  }
}

task ask_the_wind {
  run while @unready_pick is not none
  restart on @unready_pick

  animal = @unready_pick else return
  began = Clock.monotonic()
  var errand = Errand(@trip.flight.departure(), animal, random.new(Random.below(1_000_000_000)))
  loop {
    await sleep(errand_rest)
    is_late = Clock.monotonic() - began >= errand_patience
    for _ in 0..errand_steps_a_turn {
      match errand.step(is_late) {
        some(:found(plan)) => @trip.prepare_pick(plan)
        some(:given_up) => refuse_pick()
        none => continue
      }

      return
    }
  }
}

fn refuse_pick() {
  // A Drift on that's waiting was meant for the pick, and not for a surprise.
  drift_on.stop()
  @trip.refuse_pick()
}

fn tick() {
  rained = @trip.flight.cloud.ledger.rained
  @trip.tick(input.next_controls())
  x = @trip.flight.x
  @drops.retain(drop => x < drop.fell_at + rain.fall)
  if @trip.flight.cloud.ledger.rained > rained {
    @drops.push(Drop { from: @trip.flight.ring()[@trip.flight.cloud.highest()], fell_at: x })
  }
}

// A key that's let go in another window is never reported, and nobody is steering anyway.
task hold_still_when_away {
  loop {
    await Window.wait_for(["blur"])
    hold_still()
  }
}

task ask_before_losing_the_day {
  run while @phase != :welcome

  await router.ask_before_leaving("Leave, and lose this cloud and its flipbook?")
}

// Flies the cloud along a course, a tick at a time. The player's cloud and the trial flight's both
// move by this code.
import ./body
import ./cloud { Cloud, counts_each, keeps_counts }
import ./course { Feature, Hill }
import ./naming { Spot }
import ./vector { Vector }
import ./weather { Patch }

pub const ticks_a_second = 60

// How far the cloud drifts in a tick.
pub const drift = 2

pub const lowest = 210
pub const highest = 500

const fastest_climb = 4.0
const ticks_to_puff_up = 10.0

// The share of the weather that a tight cloud still feels.
const tight_grip = 0.06

// A cloud that's brushing a hill loses a puff each time that it drifts this far.
const rain_spacing = 8

pub type Height = Int where lowest <= it <= highest

// All that the player can do.
pub data Controls { height: Height = 360, is_puffing: Bool = false }

pub data Flight {
  cloud: Cloud,
  x: Int = 0,
  height: F64 = 360.0,
  puffiness: F64 = 0.0,  // From 0 when it's tight to 1.
}

// Flying several ticks at once is only a rough guess at flying them one by one.
pub fn Flight.advance(edit self, features: [Feature], controls: Controls, ticks: Int = 1) {
  claim @x == old @x + drift * ticks
  claim keeps_counts(old @cloud.ledger, @cloud.ledger)
  claim counts_each(old @cloud.ledger, @cloud.ledger)

  // Only weather changes the cloud, and only a hill makes it rain.
  claim if features.is_empty() { identical(@cloud, old @cloud) }
  claim if every feature in features { feature is :patch(_) } {
    @cloud.ledger.rained == old @cloud.ledger.rained
  }

  @x += drift * ticks
  @steer(controls, F64(ticks))
  for feature in features {
    match feature {
      :patch(patch) => @feel(patch, F64(ticks))
      :hill(hill) => @brush(hill, ticks)
    }
  }
}

fn Flight.steer(edit self, controls: Controls, ticks: F64) {
  climb = (F64(controls.height) - @height) * min(0.15 * ticks, 1.0)
  @height += climb.clamp(-fastest_climb * ticks, fastest_climb * ticks)
  swell = if controls.is_puffing { ticks } else { -ticks }
  @puffiness = (@puffiness + swell / ticks_to_puff_up).clamp(0.0, 1.0)
}

fn Flight.feel(edit self, patch: Patch, ticks: F64) {
  claim keeps_counts(old @cloud.ledger, @cloud.ledger)
  claim counts_each(old @cloud.ledger, @cloud.ledger)

  if (patch.center.x - F64(@x)).abs() > patch.half.x + body.reach.x { return }
  ring = @ring()
  if ring.all(puff => patch.strength_at(puff) == 0.0) { return }
  @cloud.push(patch.moves(ring, (tight_grip + (1.0 - tight_grip) * @puffiness) * ticks))
}

// A hill shoves the cloud upward, where its highest puffs chill and fall as rain.
fn Flight.brush(edit self, hill: Hill, ticks: Int) {
  claim keeps_counts(old @cloud.ledger, @cloud.ledger)
  claim counts_each(old @cloud.ledger, @cloud.ledger)

  if (hill.x - F64(@x)).abs() > course.hill_radius + body.reach.x { return }
  if @height >= @height_to_clear(hill) { return }
  for _ in (@x - drift * ticks) / rain_spacing..@x / rain_spacing {
    @cloud.rain()
    @cloud.close_up()
  }

  @height = @height_to_clear(hill)
}

fn Flight.height_to_clear(self, hill: Hill) -> F64 {
  var height = 0.0
  for puff in @cloud.puffs {
    height = max(height, hill.height_at(F64(@x) + puff.x) - puff.y)
  }

  height
}

pub fn Flight.has_arrived(self) -> Bool { @x >= course.length }

// The same cloud at the same height, as it sets out on the next course.
pub fn Flight.departure(self) -> Flight { Flight { ..self, x: 0 } }

pub fn Flight.place(self) -> Vector { Vector(F64(@x), @height) }

// Where each puff is in the sky.
pub fn Flight.ring(self) -> List<Vector> {
  place = @place()
  @cloud.puffs.map(puff => puff + place)
}

// What the children see.
pub fn Flight.outline(self) -> List<Spot> {
  claim result.size == @cloud.puffs.size

  place = Spot.near(@place())
  @cloud.puffs.map(Spot.near).map(spot => Spot { x: spot.x + place.x, y: spot.y + place.y })
}

// Two flights that have the same cloud get the same name, however high or far along they are.
pub proof fn only_the_shape_is_named(here: Flight, there: Flight) {
  require identical(here.cloud.puffs, there.cloud.puffs)
  claim naming.name(here.outline()) == naming.name(there.outline())

  (from, to) = (Spot.near(here.place()), Spot.near(there.place()))
  naming.place_never_matters(here.outline(), there.outline(), to.x - from.x, to.y - from.y, :rabbit)
}

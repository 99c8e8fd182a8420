// Gets the next leg ready at a picnic, whether its wish is picked or is a surprise.
part of journey

// The animals that have been wished for today, and the one that the cloud is called.
pub fn Journey.stale(self) -> List<Animal> {
  @verdicts().map(verdict => verdict.wish) + [@latest().name]
}

pub fn Journey.prepare_surprise(edit self, plan: Plan) {
  claim identical(self, Journey { ..old self, next: NextLeg { ..old @next, surprise: plan } })

  @next.surprise = plan
}

pub fn Journey.can_ask_for(self, animal: Animal) -> Bool {
  claim result
    == (@has_arrived()
      and @picnic() <= 4
      and animal != naming.name(@flight.outline())
      and every verdict in @verdicts() { verdict.wish != animal })

  @has_arrived() and not @is_over() and not @stale().has(animal)
}

// Picks the next wish, in place of any earlier pick.
pub fn Journey.ask_for(edit self, animal: Animal) {
  claim if old @can_ask_for(animal) {
    has_new_pick(old self, self, :asking(animal))
  } else {
    identical(self, old self)
  }

  if @can_ask_for(animal) { @next.pick = :asking(animal) }
}

pub fn Journey.drop_pick(edit self) {
  claim has_new_pick(old self, self, :unasked)

  @next.pick = :unasked
}

// The pick that needs weather now.
pub fn Journey.unready_pick(self) -> Animal? {
  if @has_arrived() and @next.pick is :asking(animal) { animal } else { none }
}

// Makes the pick ready, if a trial flight through this weather is called that animal.
pub fn Journey.prepare_pick(edit self, plan: Plan) {
  claim if old @unready_pick() is some(animal) and wish_after(@flight, plan) == animal {
    has_new_pick(old self, self, :ready(animal, plan))
  } else {
    identical(self, old self)
  }

  animal = @unready_pick() else return
  if wish_after(@flight, plan) == animal { @next.pick = :ready(animal, plan) }
}

// Gives up on the pick that needs weather.
pub fn Journey.refuse_pick(edit self) {
  claim if old @unready_pick() is some(animal) {
    has_new_pick(old self, self, :refused(animal))
  } else {
    identical(self, old self)
  }

  if @unready_pick() is some(animal) { @next.pick = :refused(animal) }
}

// What would be wished for, if a cloud that has arrived drifted on through this weather.
fn wish_after(arrived: Flight, plan: Plan) -> Animal { Leg(arrived.departure(), plan).wish }

// This is the pick now, and nothing else has changed.
spec fn has_new_pick(before: Journey, now: Journey, pick: Pick) -> Bool {
  identical(now, Journey { ..before, next: NextLeg { ..before.next, pick } })
}

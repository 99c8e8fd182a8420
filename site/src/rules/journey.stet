// A whole game: the cloud's way past five picnics.
import ./animals { Animal }
import ./cloud { Cloud, counts_each, keeps_counts }
import ./course { picnics }
import ./flight { Controls, Flight }
import ./flipbook { Sighting }
import ./leg { Leg, Plan, after_tick, fly, fly_trial, pilot }
import ./naming { Percent }
import ./opening
import ./verdict { Verdict }

part journey/granting

// The children look up each time that the cloud has drifted this far, which is twice a second.
const glance_spacing = 60

// The next wish, as the player has asked for it. It's ready once it has the weather for that leg.
pub data Pick { animal: Animal, plan: Plan? = none }

pub type Journey {
  pub readonly seed: Int,
  pub readonly leg: Leg,
  pub readonly flight: Flight,
  pub readonly pages: List<Sighting>,
  pub readonly has_seen_trail: Bool = false,  // At any time in this try.
  pub readonly pick: Pick? = none,
  earlier: List<Verdict> = [],
}
  claim @pages.size > 0
  claim @picnic() <= picnics
  claim @leg.start.x == 0 and 0 <= @flight.x <= course.length and @flight.x % flight.drift == 0
  // Not even a second try takes back what was counted before this leg.
  claim keeps_counts(@leg.start.cloud.ledger, @flight.cloud.ledger)
  // At a picnic, the children judge the cloud as it is, and not as they last happened to see it.
  claim if @has_arrived() { @latest().outline == @flight.outline() }
  // Elsewhere they name it as they last saw it, which is as it is now if they've just looked up.
  claim if @flight.x > 0 and ticks_since_glance(@flight.x) == 0 {
    @latest().outline == @flight.outline()
  }
  // A pick never repeats one of today's wishes, and there's none for after the last picnic.
  claim if @pick is some(asked) {
    @picnic() < picnics
      and asked.animal != @leg.wish
      and every verdict in @earlier { verdict.wish != asked.animal }
  }
  // Nor is it for what the cloud has arrived as.
  claim if @pick is some(asked) and @has_arrived() { asked.animal != @latest().name }
  // Its weather turns the very cloud that's at this picnic into that animal.
  claim if @pick is some(asked) and asked.plan is some(plan) {
    @has_arrived() and wish_after(@flight, plan) == asked.animal
  }

// What would be wished for, if a cloud that has arrived drifted on through this weather.
fn wish_after(arrived: Flight, plan: Plan) -> Animal { Leg(arrived.departure(), plan).wish }

// The latest page is no older than this, when the cloud is at `x`. `Journey.tick` claims so. It's
// kept apart from `has_arrived`, so that one slip can't change both.
spec fn ticks_since_glance(x: Int) -> Int {
  if x >= course.length { 0 } else { x % glance_spacing / flight.drift }
}

pub proof fn a_glance_is_under_half_a_second_old(journey: Journey) {
  claim 0 <= 2 * ticks_since_glance(journey.flight.x) < flight.ticks_a_second
}

pub fn Journey.new(seed: Int) -> Journey {
  claim identical(result.flight, result.leg.start)
  claim result.picnic() == 1 and has_new_page([], result)
  claim not result.has_seen_trail and result.pick is none
  claim result.flight.cloud.ledger == cloud.Ledger { billowed: 0, merged: 0, rained: 0 }

  start = Flight { cloud: Cloud.rabbit() }
  Journey {
    seed,
    leg: Leg(start, opening.plan()),
    pages: [Sighting(start.outline(), 1)],
    flight: start,
  }
}

// The picnic that the cloud is at or is bound for, counting from 1.
pub fn Journey.picnic(self) -> Int { @earlier.size + 1 }

pub fn Journey.has_arrived(self) -> Bool { @flight.has_arrived() }

pub fn Journey.is_over(self) -> Bool { @has_arrived() and @picnic() == picnics }

pub fn Journey.latest(self) -> read Sighting { @pages[@pages.size - 1] }

pub fn Journey.tick(edit self, controls: Controls) {
  claim keeps_pages(old @pages, @pages)
  claim keeps_counts(old @flight.cloud.ledger, @flight.cloud.ledger)
  claim counts_each(old @flight.cloud.ledger, @flight.cloud.ledger)
  claim identical(@leg, old @leg) and @earlier == old @earlier
  claim @has_seen_trail == old @has_seen_trail
  claim if old @has_arrived() { identical(self, old self) }
  claim if @pages.size > old @pages.size { @latest().outline == @flight.outline() }

  // Either the children look up, and there's a page for what they see, or their glance gets older.
  claim if not old @has_arrived() {
    if ticks_since_glance(@flight.x) == 0 {
      has_new_page(old @pages, self)
    } else {
      @pages == old @pages
        and ticks_since_glance(@flight.x) == ticks_since_glance(old @flight.x) + 1
    }
  }

  // The player's cloud moves as the trial flight's does, through this leg's own weather.
  claim if not old @has_arrived() {
    identical(@flight, after_tick(old @flight, @leg.plan, controls))
      and @flight.x == old @flight.x + flight.drift
  }

  // A pick lasts, unless the cloud arrives as that very animal.
  claim if @has_arrived() and old @pick?.animal == @latest().name {
    @pick is none
  } else {
    identical(@pick, old @pick)
  }

  if @has_arrived() { return }

  // A Journey's methods rely on its claims, which don't hold again until the page has been added.
  picnic = @picnic()
  fly(edit @flight, @leg.plan, controls)
  if @flight.has_arrived() or @flight.x % glance_spacing == 0 {
    page = Sighting(@flight.outline(), picnic, is_at_picnic: @flight.has_arrived())
    if page.is_at_picnic and @pick?.animal == page.name { @pick = none }
    @pages.push(page)
  }
}

// Has the children look up out of turn, unless they've already seen the cloud as it is.
pub fn Journey.look_up(edit self) {
  claim @latest().outline == @flight.outline()
  claim keeps_pages(old @pages, @pages)
  claim if old @latest().outline == @flight.outline() {
    @pages == old @pages
  } else {
    has_new_page(old @pages, self)
  }

  claim identical(@flight, old @flight) and identical(@leg, old @leg) and @earlier == old @earlier
  claim @has_seen_trail == old @has_seen_trail and identical(@pick, old @pick)

  outline = @flight.outline()
  if @latest().outline != outline { @pages.push(Sighting(outline, @picnic())) }
}

// The trail is showing, so this try isn't flown alone. Once it has arrived, that comes too late.
pub fn Journey.see_trail(edit self) {
  claim if old @has_arrived() {
    identical(self, old self)
  } else {
    identical(self, Journey { ..old self, has_seen_trail: true })
  }

  if not @has_arrived() { @has_seen_trail = true }
}

// Winds the cloud and its ledger back to the start of the leg. The flipbook forgets nothing.
pub fn Journey.retry(edit self) {
  claim keeps_pages(old @pages, @pages) and has_new_page(old @pages, self)
  claim identical(@leg, old @leg) and identical(@flight, @leg.start)
  claim @earlier == old @earlier
  claim not @has_seen_trail
  claim @pick?.animal == old @pick?.animal

  // The pick's weather was for the cloud that had arrived.
  if edit @pick is some(asked) { asked.plan = none }
  @flight = @leg.start
  @has_seen_trail = false
  @pages.push(Sighting(@flight.outline(), @picnic()))
}

// The weather for the next leg, if it's ready. `surprise` is the planner's, for when there's no
// pick.
pub fn Journey.onward_plan(self, surprise: Plan?) -> Plan? {
  if @pick is some(asked) { asked.plan } else { surprise }
}

// Leaves a picnic for the next one. It does nothing on the way, at the last picnic, or before the
// weather is ready.
pub fn Journey.drift_on(edit self, surprise: Plan?) {
  spec is_ready = if old @pick is none { surprise is not none } else { old @promise() is not none }
  spec may_leave = old @has_arrived() and old @picnic() < picnics and is_ready
  claim if may_leave { @picnic() == old @picnic() + 1 } else { identical(self, old self) }
  claim if may_leave and old @verdict() is some(left) { @earlier == old @earlier + [left] }
  claim if may_leave { not @has_seen_trail }

  // The trial flight sets out with the very cloud that the player does, and no puff is changed.
  claim if may_leave { identical(@flight, @leg.start) }
  claim if may_leave and old @pick is none { identical(some(@leg.plan), surprise) }

  // A promise is always kept, and is for this one leg.
  claim if old @promise() is some(animal) { may_leave and @leg.wish == animal and @pick is none }

  // So the glance that the children took at the picnic is still a fresh one.
  claim identical(@flight.cloud, old @flight.cloud)
  claim @pages == old @pages

  if @is_over() { return }
  verdict = @verdict() else return
  plan = @onward_plan(surprise) else return
  start = @flight.departure()
  @pick = none
  @earlier.push(verdict)
  @leg = Leg(start, plan)
  @flight = start
  @has_seen_trail = false
}

spec fn keeps_pages(before: [Sighting], after: [Sighting]) -> Bool {
  after.size >= before.size and every i in 0..before.size { after[i] == before[i] }
}

// There's one more page, which has the cloud as it is now, and says where it is.
spec fn has_new_page(before: [Sighting], now: Journey) -> Bool {
  page = now.latest()
  now.pages.size == before.size + 1
    and page.outline == now.flight.outline()
    and page.picnic == now.picnic()
    and page.is_at_picnic == now.has_arrived()
}

// The animals that have been wished for today, and the one that the cloud is called.
pub fn Journey.stale(self) -> List<Animal> {
  @verdicts().map(verdict => verdict.wish) + [@latest().name]
}

pub fn Journey.can_ask_for(self, animal: Animal) -> Bool {
  claim result
    == (@has_arrived()
      and @picnic() <= 4
      and animal != naming.name(@flight.outline())
      and every verdict in @verdicts() { verdict.wish != animal })

  @has_arrived() and not @is_over() and not @stale().has(animal)
}

// Picks the next wish, in place of any earlier pick.
pub fn Journey.ask_for(edit self, animal: Animal) {
  claim if old @can_ask_for(animal) {
    identical(self, Journey { ..old self, pick: Pick { animal } })
  } else {
    identical(self, old self)
  }

  if @can_ask_for(animal) { @pick = Pick { animal } }
}

pub fn Journey.drop_pick(edit self) {
  claim identical(self, Journey { ..old self, pick: none })

  @pick = none
}

// The pick that needs weather now.
pub fn Journey.unready_pick(self) -> Animal? {
  asked = try @pick
  if @has_arrived() and asked.plan is none { asked.animal } else { none }
}

// Makes the pick ready, if a trial flight through this weather is called that animal.
pub fn Journey.prepare_pick(edit self, plan: Plan) {
  claim if old @unready_pick() is some(animal) and wish_after(@flight, plan) == animal {
    identical(self, Journey { ..old self, pick: Pick { animal, plan } })
  } else {
    identical(self, old self)
  }

  animal = @unready_pick() else return
  if wish_after(@flight, plan) == animal { @pick = Pick { animal, plan } }
}

// What the player can be told that the next child hopes for.
pub fn Journey.promise(self) -> Animal? {
  asked = try @pick
  if asked.plan is none { none } else { asked.animal }
}

pub fn Journey.verdict(self) -> Verdict? {
  claim (result is none) == not @has_arrived()
  claim if result is some(verdict) {
    verdict.seen.name == naming.name(@flight.outline())
      and verdict.wish == naming.name(@leg.trial.outline())
      and verdict.is_granted() == (verdict.seen.name == verdict.wish)
      and verdict.seen.outline == @flight.outline()
      and verdict.likeness == naming.likeness(verdict.seen.outline, verdict.wish)
      and verdict.trial_likeness == naming.likeness(@leg.trial.outline(), verdict.wish)
      and verdict.has_seen_trail == @has_seen_trail
  }

  if not @has_arrived() { return none }
  Verdict {
    wish: @leg.wish,
    seen: @latest(),
    likeness: @likeness(),
    trial_likeness: naming.likeness(@leg.trial.outline(), @leg.wish),
    has_seen_trail: @has_seen_trail,
  }
}

// Those of every picnic that the cloud has reached.
pub fn Journey.verdicts(self) -> List<Verdict> {
  claim result.size == if @has_arrived() { @picnic() } else { @picnic() - 1 }
  claim every i, verdict in @earlier { result.get(i) == verdict }
  claim if @has_arrived() { result.last() == @verdict() }

  if @verdict() is some(verdict) { @earlier + [verdict] } else { @earlier }
}

// How much the cloud looked like the wish, when the children last looked.
pub fn Journey.likeness(self) -> Percent { naming.likeness(@latest().outline, @leg.wish) }

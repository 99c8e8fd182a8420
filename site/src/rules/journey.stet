// A whole game: the cloud's way past five picnics.
import ./animals { Animal }
import ./cloud { Cloud, counts_each, keeps_counts }
import ./course { picnics }
import ./flight { Controls, Flight }
import ./flipbook { Sighting }
import ./leg { Leg, Plan, after_tick, fly, fly_trial, pilot }
import ./naming { Percent }
import ./next_leg { NextLeg, Pick }
import ./opening
import ./verdict { Verdict }

part journey/granting, journey/onward

// The children look up each time that the cloud has drifted this far, which is twice a second.
const glance_spacing = 60

// A method can't call another while these claims are broken, as they are between moving the cloud
// and adding its page. So `tick` and `retry` ask for `picnic()` before they move it.
pub type Journey {
  pub readonly seed: Int,
  pub readonly leg: Leg,
  pub readonly flight: Flight,
  pub readonly pages: List<Sighting>,
  pub readonly has_seen_trail: Bool = false,  // At any time in this try.
  pub readonly next: NextLeg = NextLeg {},
  earlier: List<Verdict> = [],
}
  claim @pages.size > 0
  claim @picnic() <= picnics
  claim @leg.start.x == 0 and 0 <= @flight.x <= course.length and @flight.x % flight.drift == 0
  // Not even a second try takes back what was counted before this leg.
  claim keeps_counts(@leg.start.cloud.ledger, @flight.cloud.ledger)
  // At a picnic, the children judge the cloud as it is, and not as they last happened to see it.
  claim if @has_arrived() { @latest().outline == @flight.outline() }
  // Elsewhere they name it as they last saw it, which is as it is now if they've just looked up.
  claim if @flight.x > 0 and ticks_since_glance(@flight.x) == 0 {
    @latest().outline == @flight.outline()
  }
  // A pick never repeats one of today's wishes, and there's none for after the last picnic.
  claim if @next.picked() is some(animal) {
    @picnic() < picnics
      and animal != @leg.wish
      and every verdict in @earlier { verdict.wish != animal }
  }
  // Nor is it for what the cloud has arrived as.
  claim if @has_arrived() { @next.picked() != @latest().name }
  // Its weather turns the very cloud that's at this picnic into that animal.
  claim if @next.pick is :ready(animal, plan) {
    @has_arrived() and wish_after(@flight, plan) == animal
  }

// The latest page is no older than this, when the cloud is at `x`. `Journey.tick` claims so. It's
// kept apart from `has_arrived`, so that one slip can't change both.
spec fn ticks_since_glance(x: Int) -> Int {
  if x >= course.length { 0 } else { x % glance_spacing / flight.drift }
}

pub proof fn a_glance_is_under_half_a_second_old(journey: Journey) {
  claim 0 <= 2 * ticks_since_glance(journey.flight.x) < flight.ticks_a_second
}

pub fn Journey.new(seed: Int) -> Journey {
  claim identical(result.flight, result.leg.start)
  claim result.picnic() == 1 and has_new_page([], result)
  claim not result.has_seen_trail and identical(result.next, NextLeg {})
  claim result.flight.cloud.ledger == cloud.Ledger { billowed: 0, merged: 0, rained: 0 }

  start = Flight { cloud: Cloud.rabbit() }
  Journey {
    seed,
    leg: Leg(start, opening.plan()),
    pages: [Sighting(start.outline(), 1)],
    flight: start,
  }
}

// The picnic that the cloud is at or is bound for, counting from 1.
pub fn Journey.picnic(self) -> Int { @earlier.size + 1 }

pub fn Journey.has_arrived(self) -> Bool { @flight.has_arrived() }

pub fn Journey.is_over(self) -> Bool { @has_arrived() and @picnic() == picnics }

pub fn Journey.latest(self) -> read Sighting { @pages[@pages.size - 1] }

pub fn Journey.tick(edit self, controls: Controls) {
  claim keeps_pages(old @pages, @pages)
  claim keeps_counts(old @flight.cloud.ledger, @flight.cloud.ledger)
  claim counts_each(old @flight.cloud.ledger, @flight.cloud.ledger)
  claim identical(@leg, old @leg) and @earlier == old @earlier
  claim @has_seen_trail == old @has_seen_trail
  claim if old @has_arrived() { identical(self, old self) }
  claim if @pages.size > old @pages.size { @latest().outline == @flight.outline() }

  // Either the children look up, and there's a page for what they see, or their glance gets older.
  claim if not old @has_arrived() {
    if ticks_since_glance(@flight.x) == 0 {
      has_new_page(old @pages, self)
    } else {
      @pages == old @pages
        and ticks_since_glance(@flight.x) == ticks_since_glance(old @flight.x) + 1
    }
  }

  // The player's cloud moves as the trial flight's does, through this leg's own weather.
  claim if not old @has_arrived() {
    identical(@flight, after_tick(old @flight, @leg.plan, controls))
      and @flight.x == old @flight.x + flight.drift
  }

  // A pick lasts, unless the cloud arrives as that very animal.
  claim if @has_arrived() and old @next.picked() == @latest().name {
    identical(@next, NextLeg { ..old @next, pick: :unasked })
  } else {
    identical(@next, old @next)
  }

  if @has_arrived() { return }

  picnic = @picnic()
  fly(edit @flight, @leg.plan, controls)
  if @flight.has_arrived() or @flight.x % glance_spacing == 0 {
    page = Sighting(@flight.outline(), picnic, is_at_picnic: @flight.has_arrived())
    if page.is_at_picnic and @next.picked() == page.name { @next.pick = :unasked }
    @pages.push(page)
  }
}

// Has the children look up out of turn, unless they've already seen the cloud as it is.
pub fn Journey.look_up(edit self) {
  claim @latest().outline == @flight.outline()
  claim keeps_pages(old @pages, @pages)
  claim if old @latest().outline == @flight.outline() {
    @pages == old @pages
  } else {
    has_new_page(old @pages, self)
  }

  claim identical(@flight, old @flight) and identical(@leg, old @leg) and @earlier == old @earlier
  claim @has_seen_trail == old @has_seen_trail and identical(@next, old @next)

  outline = @flight.outline()
  if @latest().outline != outline { @pages.push(Sighting(outline, @picnic())) }
}

// The trail is showing, so this try isn't flown alone. Once it has arrived, that comes too late.
pub fn Journey.see_trail(edit self) {
  claim if old @has_arrived() {
    identical(self, old self)
  } else {
    identical(self, Journey { ..old self, has_seen_trail: true })
  }

  if not @has_arrived() { @has_seen_trail = true }
}

// Winds the cloud and its ledger back to the start of the leg. The flipbook forgets nothing.
pub fn Journey.retry(edit self) {
  claim keeps_pages(old @pages, @pages) and has_new_page(old @pages, self)
  claim identical(@leg, old @leg) and identical(@flight, @leg.start)
  claim @earlier == old @earlier
  claim not @has_seen_trail
  claim @next.picked() == old @next.picked()
  claim @next.plan() is none and @next.pick is not :refused(_)

  picnic = @picnic()
  @next = @next.for_another_try()
  @flight = @leg.start
  @has_seen_trail = false
  @pages.push(Sighting(@flight.outline(), picnic))
}

// Leaves a picnic for the next one. It does nothing on the way, at the last picnic, or before the
// weather is ready.
pub fn Journey.drift_on(edit self) {
  spec is_surprise = old @next.picked() is none
  spec is_ready = if is_surprise {
    old @next.surprise is not none
  } else {
    old @next.pick is :ready(_, _)
  }

  spec may_leave = old @has_arrived() and old @picnic() < picnics and is_ready
  claim if may_leave { @picnic() == old @picnic() + 1 } else { identical(self, old self) }
  claim if may_leave and old @verdict() is some(left) { @earlier == old @earlier + [left] }
  claim if may_leave { not @has_seen_trail and identical(@next, NextLeg {}) }

  // The trial flight sets out with the very cloud that the player does, and no puff is changed.
  claim if may_leave { identical(@flight, @leg.start) }
  claim if may_leave and is_surprise { identical(some(@leg.plan), old @next.surprise) }

  // A pick that's ready always becomes the wish.
  claim if old @next.pick is :ready(animal, _) { may_leave and @leg.wish == animal }

  // So the glance that the children took at the picnic is still a fresh one.
  claim identical(@flight.cloud, old @flight.cloud)
  claim @pages == old @pages

  if @is_over() { return }
  verdict = @verdict() else return
  plan = @next.plan() else return
  start = @flight.departure()
  @next = NextLeg {}
  @earlier.push(verdict)
  @leg = Leg(start, plan)
  @flight = start
  @has_seen_trail = false
}

spec fn keeps_pages(before: [Sighting], after: [Sighting]) -> Bool {
  after.size >= before.size and every i in 0..before.size { after[i] == before[i] }
}

// There's one more page, which has the cloud as it is now, and says where it is.
spec fn has_new_page(before: [Sighting], now: Journey) -> Bool {
  page = now.latest()
  now.pages.size == before.size + 1
    and page.outline == now.flight.outline()
    and page.picnic == now.picnic()
    and page.is_at_picnic == now.has_arrived()
}

pub fn Journey.verdict(self) -> Verdict? {
  claim (result is none) == not @has_arrived()
  claim if result is some(verdict) {
    verdict.seen.name == naming.name(@flight.outline())
      and verdict.wish == naming.name(@leg.trial.outline())
      and verdict.is_granted() == (verdict.seen.name == verdict.wish)
      and verdict.seen.outline == @flight.outline()
      and verdict.likeness == naming.likeness(verdict.seen.outline, verdict.wish)
      and verdict.trial_likeness == naming.likeness(@leg.trial.outline(), verdict.wish)
      and verdict.has_seen_trail == @has_seen_trail
  }

  if not @has_arrived() { return none }
  Verdict {
    wish: @leg.wish,
    seen: @latest(),
    likeness: @likeness(),
    trial_likeness: naming.likeness(@leg.trial.outline(), @leg.wish),
    has_seen_trail: @has_seen_trail,
  }
}

// Those of every picnic that the cloud has reached.
pub fn Journey.verdicts(self) -> List<Verdict> {
  claim result.size == if @has_arrived() { @picnic() } else { @picnic() - 1 }
  claim every i, verdict in @earlier { result.get(i) == verdict }
  claim if @has_arrived() { result.last() == @verdict() }

  if @verdict() is some(verdict) { @earlier + [verdict] } else { @earlier }
}

// How much the cloud looked like the wish, when the children last looked.
pub fn Journey.likeness(self) -> Percent { naming.likeness(@latest().outline, @leg.wish) }

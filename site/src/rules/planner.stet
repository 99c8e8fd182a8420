// Searches for the next leg's weather, in steps that are short enough to fit between frames. The
// search only proposes a plan. It's the trial flight that decides what's wished for.
import random { Rng }
import ./animals { Animal }
import ./draft { Draft }
import ./flight { Flight }
import ./leg { Leg, Plan }
import ./naming

// A trial flight that's this much like a fresh animal ends the search.
const good_likeness = 76
const most_drafts = 4

// If a second animal scores within this many points of the wish, a small slip would lose it.
const safe_lead = 15

pub type Planner {
  start: Flight,
  goals: List<Animal>,
  rng: Rng,
  draft: Draft,
  drafted: List<Leg> = [],
}

// `stale` has the animals that nobody should wish for, which can't be all of them.
pub fn Planner.new(start: Flight, stale: [Animal], take rng: Rng) -> Planner {
  var goals = Animal.all.filter(animal => not stale.has(animal))
  rng.shuffle(edit goals)
  Planner { start, draft: Draft(start, goals[0]), goals, rng }
}

// Does a little more of the search, and gives the plan if that ends it.
pub fn Planner.step(edit self) -> Plan? {
  @drafted.push(Leg(@start, try @draft.step(edit @rng)))
  best = try @drafted.max_by(leg => @merit(leg))
  if @merit(best) >= good_likeness or @drafted.size == min(most_drafts, @goals.size) {
    return best.plan
  }

  @draft = Draft(@start, @goals[@drafted.size])
  none
}

fn Planner.merit(self, leg: Leg) -> Int {
  if not @goals.has(leg.wish) { return 0 }
  outline = leg.trial.outline()
  likeness = naming.likeness(outline, leg.wish)
  lead = likeness - naming.likeness(outline, naming.ranking(outline)[1])
  likeness - max(safe_lead - lead, 0)
}

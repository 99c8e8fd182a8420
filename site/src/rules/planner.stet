// Searches for the next leg's weather, in steps that are short enough to fit between frames. The
// search only proposes a plan. It's the trial flight that decides what's wished for.
import random { Rng }
import ./album { Album }
import ./animals { Animal }
import ./draft { Draft }
import ./flight { Flight }
import ./journey { Journey }
import ./leg { Leg, Plan }
import ./merit { fair_likeness, good_likeness, merit_of }

const most_drafts = 4

pub type Planner {
  start: Flight,
  album: Album,
  goals: List<Animal>,  // Those with the fewest stars come first.
  rng: Rng,
  draft: Draft,
  drafted: List<Candidate> = [],
}

// `stars` is what the album has for the animal that the plan's trial flight is called.
data Candidate { plan: Plan, merit: Int, stars: Int }

// `stale` has the animals that nobody should wish for, which can't be all of them.
pub fn Planner.new(start: Flight, stale: [Animal], album: Album, take rng: Rng) -> Planner {
  var goals = Animal.all.filter(animal => not stale.has(animal))
  rng.shuffle(edit goals)
  goals.sort_by(animal => album.stars_for(animal))
  Planner { start, album, draft: Draft(start, goals[0]), goals, rng }
}

// The search for weather that leads on from the picnic that a journey has reached.
pub fn Planner.after(journey: Journey, album: Album) -> Planner {
  rng = random.stream(journey.seed, journey.picnic())
  Planner(journey.flight.departure(), journey.stale(), album, rng)
}

// Does a little more of the search, and gives the plan if that ends it. It ends early at a good
// likeness of one of the neediest fresh animals, which have the fewest stars in the album.
pub fn Planner.step(edit self) -> Plan? {
  leg = Leg(@start, try @draft.step(edit @rng))
  @drafted.push(Candidate { plan: leg.plan, merit: @merit(leg), stars: @album.stars_for(leg.wish) })
  best = favorite(@drafted)
  fewest = @album.stars_for(@goals[0])
  is_ideal = best.merit >= good_likeness and best.stars == fewest
  if is_ideal or @drafted.size == min(most_drafts, @goals.size) { return best.plan }

  // Once there's a fair wish to fall back on, the other drafts can all go to the neediest animals.
  choices = if best.is_fair() {
    @goals.count(goal => @album.stars_for(goal) == fewest)
  } else {
    @goals.size
  }

  @draft = Draft(@start, @goals[@drafted.size % choices])
  none
}

fn Candidate.is_fair(self) -> Bool { @merit >= fair_likeness }

fn favorite(drafted: [Candidate]) -> Candidate {
  claim any candidate in drafted { identical(candidate, result) }

  // No fair wish is passed over for an unfair one, or for an animal that has more stars.
  claim every other in drafted {
    if other.is_fair() { result.is_fair() and result.stars <= other.stars }
  }

  // Otherwise the best likeness wins, so the album never brings back a stale animal.
  claim every other in drafted {
    if not result.is_fair() or other.stars == result.stars { result.merit >= other.merit }
  }

  drafted.filter(Candidate.is_fair).max_by(it => (-it.stars, it.merit))
    else drafted.max_by(it => it.merit)
    else panic("nothing has been drafted")
}

fn Planner.merit(self, leg: Leg) -> Int {
  if @goals.has(leg.wish) { merit_of(leg) } else { 0 }
}

// Scores a leg's weather, for both of the searches.
import ./leg { Leg }
import ./naming

// A search is glad to stop at this much merit.
pub const good_likeness = 76

// This much is still worth wishing for. Camels and cats are seldom much better.
pub const fair_likeness = 68

// If a second animal scores within this many points of the wish, a small slip would lose it.
const safe_lead = 15

// How like its wish a leg's trial flight is, less something if another animal comes close.
pub fn merit_of(leg: Leg) -> Int {
  outline = leg.trial.outline()
  likeness = naming.likeness(outline, leg.wish)
  lead = likeness - naming.likeness(outline, naming.ranking(outline)[1])
  likeness - max(safe_lead - lead, 0)
}

// All that's known of the next leg, before the cloud sets out on it.
import ./animals { Animal }
import ./leg { Plan }

// What has come of asking for the next wish. A pick is ready once it has the weather for that leg,
// and is refused if none could be found.
pub type Pick = unasked | asking(Animal) | ready(Animal, Plan) | refused(Animal)

// `surprise` is the planner's weather. It's kept beside a pick, so that dropping the pick leaves
// the wish as it would have been.
pub data NextLeg { pick: Pick = :unasked, surprise: Plan? = none }

// The animal of a pick that stands, whether or not it's ready.
pub fn NextLeg.picked(self) -> Animal? {
  match @pick {
    :asking(animal) | :ready(animal, _) => animal
    :unasked | :refused(_) => none
  }
}

// The weather to drift on through, if it's ready.
pub fn NextLeg.plan(self) -> Plan? {
  match @pick {
    :asking(_) => none
    :ready(_, plan) => plan
    :unasked | :refused(_) => @surprise
  }
}

// Any weather or refusal was for the cloud that had arrived, so only the animal outlasts a try.
pub fn NextLeg.for_another_try(self) -> NextLeg {
  if @picked() is some(animal) { NextLeg { pick: :asking(animal) } } else { NextLeg {} }
}

// The row of picnics in the top bar, which fills in as the journey goes on.
import icons { Icon }
import ./game
import ./rules/course { picnics }
import ./rules/verdict { Verdict }

live grants = game.trip.verdicts().map(Verdict.is_granted)

// In hundredths of a leg.
live progress = (game.trip.picnic() - 1) * 100 + game.trip.flight.x * 100 / course.length

pub view Route() {
  <ol class="route" aria-label="Picnics">
    for i in 0..picnics {
      <li>
        <span class="gauge">
          <span style.width="{(@progress - i * 100).clamp(0, 100)}%"></span>
        </span>
        match @grants.get(i) {
          some(true) => <span class="stop granted" role="img" aria-label="Granted">
            <Icon name={icons.check}/>
          </span>
          some(false) => <span class="stop missed" role="img" aria-label="Missed">
            <Icon name={icons.x}/>
          </span>
          none => <span class="stop">"{i + 1}"</span>
        }
      </li>
    }
  </ol>
}

// The card that says how a picnic went.
import ./album_dialog { SaveWarning }
import ./card_button { CardButton }
import ./earnings { Earnings }
import ./game
import ./rules/course { picnics }
import ./rules/verdict { Verdict }
import ./shapes { Snapshot }

// For this long after an arrival, a press is taken to have been meant for the flight.
const settling_time = 1s

// Whether the player has moved the focus with Tab since the card appeared.
var has_tabbed = false

pub fn note_tab() { @has_tabbed = true }

pub view PicnicCard(verdict: Verdict) {
  live trial = game.trip.leg.trial.outline()
  live lead = if verdict.takes_a_squint() { "They have to squint" } else { "Everyone agrees" }

  <section class="note picnic" class.granted={verdict.is_granted()}>
    <hgroup>
      <small>"Picnic {game.trip.picnic()} of {picnics}"</small>
      <h2>"“{verdict.seen.name.shout()}”"</h2>
    </hgroup>
    match game.gain {
      some(:first) => <p class="gain">"New in your album"</p>
      some(:best) => <p class="gain">"Your best {verdict.wish.name} yet"</p>
      none => {}
    }
    <p role="status">
      if verdict.is_granted() {
        "{@lead}, and it's just what {game.wisher} hoped for."
      } else {
        "{@lead}, but {game.wisher} was hoping for {verdict.wish.phrase()}."
      }
    </p>
    <div class="comparison">
      <figure>
        <Snapshot subject={:cloud(verdict.seen.outline, verdict.seen.picnic, none)}/>
        <figcaption><b>"Your cloud "</b>"{verdict.likeness}% {verdict.wish.name}"</figcaption>
      </figure>
      <figure>
        <Snapshot subject={:cloud(@trial, verdict.seen.picnic, none)}/>
        <figcaption>
          <b>"The trial flight "</b>"{verdict.trial_likeness}% {verdict.wish.name}"
        </figcaption>
      </figure>
    </div>
    if verdict.stars() is some(earned) {
      <Earnings verdict={verdict} earned={earned}/>
      <SaveWarning/>
    }
    <Choices/>
  </section>
}

view Choices() {
  var is_ready = false

  task get_ready {
    @has_tabbed = false
    await sleep(settling_time)
    @is_ready = true

    // A late press on the sky may have taken the focus away, but a Tab was meant to.
    if not @has_tabbed { Window.focus("onward") }
  }

  <footer>
    if game.trip.next.pick is not :unasked { <NextWish is_ready={@is_ready}/> }
    <CardButton is_ready={@is_ready} on.press={game.retry()}>"Try again"</CardButton>
    <CardButton
      id="onward"
      class="primary"
      autofocus
      aria-busy={game.drift_on.running}
      is_ready={@is_ready}
      on.press={if game.trip.is_over() { game.open_flipbook() } else { game.drift_on() }}
    >
      if game.trip.is_over() { "Open the flipbook" } else { "Drift on" }
    </CardButton>
  </footer>
}

view NextWish(is_ready: Bool) {
  fn surprise_me() {
    game.drop_pick()
    Window.focus("onward")
  }

  <div class="next-wish">
    <p role="status">
      match game.trip.next.pick {
        :unasked => {}
        :asking(_) => "Asking the wind…"
        :ready(animal, _) => "Next, {game.wishers[game.trip.picnic()]} hopes for {animal.phrase()}."
        :refused(animal) => "The wind found no way to {animal.phrase()}. Ask again, or drift on."
      }
    </p>
    if game.trip.next.picked() is not none {
      <CardButton class="small" is_ready={is_ready} on.press={surprise_me()}>
        "Surprise me"
      </CardButton>
    }
  </div>
}

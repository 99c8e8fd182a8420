// The card that says how a picnic went.
import ./game
import ./rules/journey { Verdict, picnics }
import ./rules/naming
import ./shapes { Snapshot }

pub view Picnic(verdict: Verdict) {
  live trial = game.trip.leg.trial.outline()

  <section class="note picnic" class.granted={verdict.is_granted()}>
    <hgroup>
      <small>"Picnic {game.trip.picnic()} of {picnics}"</small>
      <h2>"“{verdict.seen.name.shout()}”"</h2>
    </hgroup>
    <p role="status">
      if verdict.is_granted() {
        "Everyone agrees, and it's just what {game.wisher} hoped for."
      } else {
        "Everyone agrees, but {game.wisher} was hoping for {verdict.wish.phrase()}."
      }
    </p>
    <div class="comparison">
      <figure>
        <Snapshot subject={:cloud(verdict.seen.outline, verdict.seen.picnic, none)}/>
        <figcaption><b>"Your cloud "</b>"{verdict.likeness}% {verdict.wish.name}"</figcaption>
      </figure>
      <figure>
        <Snapshot subject={:cloud(@trial, verdict.seen.picnic, none)}/>
        <figcaption>
          <b>"The trial flight "</b>"{naming.likeness(@trial, verdict.wish)}% {verdict.wish.name}"
        </figcaption>
      </figure>
    </div>
    <footer>
      <button on.click={game.retry()}>"Try again"</button>
      if game.trip.is_over() {
        <button class="primary" autofocus on.click={game.open_flipbook()}>
          "Open the flipbook"
        </button>
      } else {
        <button
          class="primary"
          autofocus
          aria-busy={game.drift_on.running}
          on.click={game.drift_on()}
        >
          "Drift on"
        </button>
      }
    </footer>
  </section>
}

// The strip below the sky: what's hoped for, what the cloud is called, and its count of puffs.
import ./game
import ./rules/cloud { Cloud, first_puffs }
import ./rules/naming
import ./shapes { Silhouette }

pub view Dashboard() {
  live seen = game.trip.latest()
  live wish = game.trip.leg.wish
  live like_wish = naming.likeness(@seen.outline, @wish)
  live like_name = naming.likeness(@seen.outline, @seen.name)

  <footer class="dashboard" class.agreed={@seen.name == @wish}>
    <section id="wish">
      <Silhouette animal={@wish}/>
      <Caption lead="{game.wisher} hopes for" name={@wish.phrase()} percent={@like_wish}/>
    </section>
    <section id="called">
      <Silhouette animal={@seen.name}/>
      <Caption lead="The children see" name={@seen.name.phrase()} percent={@like_name}/>
    </section>
    <Ledger body={game.trip.flight.cloud}/>
  </footer>
}

view Caption(lead: Str, name: Str, percent: Int) {
  <div>
    <p aria-live="polite" aria-atomic="true"><small>"{lead} "</small><b>{name}</b></p>
    <p class="likeness">
      <span class="gauge"><span style.width="{percent}%"></span></span>
      <small>"{percent}% alike"</small>
    </p>
  </div>
}

view Ledger(body: Cloud) {
  <section id="ledger">
    <p><b>"{body.puffs.size} "</b><small>"puffs"</small></p>
    <ul>
      <li><span>"{first_puffs}"</span>" at dawn"</li>
      <li><span>"+{body.ledger.billowed}"</span>" billowed"</li>
      <li><span>"−{body.ledger.merged}"</span>" merged"</li>
      <li><span>"−{body.ledger.rained}"</span>" rained"</li>
    </ul>
  </section>
}

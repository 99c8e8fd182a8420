// The album, open at its twelve places.
import icons { Icon }
import locale
import widgets/dialog
import ./earnings { StarRow }
import ./game
import ./rules/album { Keepsake }
import ./rules/animals { Animal }
import ./rules/stars { most_stars }
import ./shapes { Silhouette, Snapshot }
import ./shelf

pub view AlbumDialog(on.close, on.ask: Animal) {
  live animals = "{shelf.kept.animal_count()} of {Animal.all.size} animals"
  live earned = "{shelf.kept.star_count()} of {Animal.all.size * most_stars} stars"

  <dialog.Dialog class="album" aria-label="Album" on.close={on.close()}>
    <header>
      <hgroup>
        <h2>"Wishes you granted"</h2>
        <p>"{@animals}, {@earned}"</p>
      </hgroup>
      <button autofocus on.click={on.close()}>"Close"</button>
    </header>
    <SaveWarning/>
    <ol class="bound">
      for animal in Animal.all {
        <Place animal={animal} on.ask={on.ask(animal)}/>
      }
    </ol>
    <footer>
      <button on.click={ask_to_empty()}><Icon name={icons.trash_2}/>"Empty the album"</button>
    </footer>
  </dialog.Dialog>
}

action ask_to_empty() {
  skip if running

  is_agreed = await dialog.confirm(
    "Empty the album?",
    detail: "Its clouds and stars will be gone for good. Today's flight and flipbook stay as they are.",
    accept: "Empty it",
    decline: "Keep it",
    is_destructive: true,
  )

  if is_agreed { shelf.empty() }
}

pub view SaveWarning() {
  if shelf.has_unsaved {
    <p class="unsaved" role="alert">
      "Your album couldn't be saved. What's new in it lasts until you leave this page."
    </p>
  }
}

view Place(animal: Animal, on.ask) {
  live cloud = shelf.kept.place(animal)

  <li class={if @cloud is none { "vacant" } else { "filled" }}>
    if @cloud is some(cloud) { <KeptCloud cloud={cloud}/> } else { <NoCloud animal={animal}/> }
    if game.trip.can_ask_for(animal) {
      <button class="small" aria-describedby="place-{animal.name}" on.click={on.ask()}>
        "Ask for this next"
      </button>
    }
  </li>
}

view KeptCloud(cloud: Keepsake) {
  <Snapshot subject={:cloud(cloud.outline, cloud.picnic, cloud.animal)} width={480}/>
  <StarRow count={cloud.stars.count()}/>
  <p><b id="place-{cloud.animal.name}">"{cloud.animal.name} "</b>"{cloud.likeness}% "</p>
  <small>"for {game.wishers[cloud.picnic - 1]}, " <time>{locale.date(cloud.date)}</time></small>
}

view NoCloud(animal: Animal) {
  <div><Silhouette animal={animal}/></div>
  <p><b id="place-{animal.name}">"{animal.name} "</b></p>
  <small>"not yet"</small>
}

// The two cards that say how to fly, before the cloud sets off and during a pause.
import ./card_button { CardButton }
import ./game

pub view WelcomeCard() {
  <section class="note">
    <h2>"Someone is hoping for a crocodile."</h2>
    <p>
      "You are a cloud, and you look like a rabbit. Let the weather change that before you drift over the picnic."
    </p>
    <Instructions/>
    <footer><button class="primary" autofocus on.click={game.take_off()}>"Set off"</button></footer>
  </section>
}

pub view PauseCard() {
  <section class="note">
    <h2>"The wind has dropped."</h2>
    <Instructions/>
    <footer>
      <CardButton on.press={game.retry()}>"Try again"</CardButton>
      <CardButton class="primary" autofocus on.press={game.take_off()}>"Carry on"</CardButton>
    </footer>
  </section>
}

view Instructions() {
  <dl>
    <dt>"Rise and sink"</dt>
    <dd class="for-mouse">"Move the mouse, or hold " <kbd>"↑"</kbd> " or " <kbd>"↓"</kbd> "."</dd>
    <dd class="for-touch">"Slide a finger on the sky."</dd>
    <dt>"Puff up, so that the weather can take hold"</dt>
    <dd class="for-mouse">"Hold the mouse button or " <kbd>"Space"</kbd> "."</dd>
    <dd class="for-touch">"Hold the Puff up button."</dd>
    if game.shows_trail {
      <dt>"A trial flight left you a trail"</dt>
      <dd>"It puffed up along the gold bars."</dd>
    }
  </dl>
}

// Rabbit into Crocodile: steer a cloud through the weather until it looks like another animal.
import icons { Icon }
import widgets/dialog
import widgets/tooltips
import ./album_dialog { AlbumDialog }
import ./book { Book }
import ./dashboard { Dashboard }
import ./gallery_dialog { GalleryDialog }
import ./game
import ./input
import ./instruction_cards { PauseCard, WelcomeCard }
import ./picnic_card { PicnicCard }
import ./route { Route }
import ./rules/animals { Animal }
import ./shelf
import ./sky { Sky }
import ./tool_button { ToolButton }

// No handler, action or task starts a new day unless the player has agreed to lose this one.
claim before game.start_over() { dialog.confirm returned true }

// Nor does any empty the album unasked, or touch what's saved in another way.
claim before shelf.empty() { dialog.confirm returned true }
claim never uses Storage.set except [shelf.add, shelf.empty]

var shows_gallery = false
var shows_album = false

fn open_gallery() {
  game.hold_still()
  @shows_gallery = true
}

fn open_album() {
  game.hold_still()
  shelf.catch_up()
  @shows_album = true
}

action ask_for(animal: Animal) {
  restart if running

  game.ask_for(animal)
  @shows_album = false

  // Nothing outside the album can have the focus until it has gone.
  await next_draw()
  Window.focus("onward")
}

fn press_key(event: KeyEvent) {
  if event.ctrl or event.meta or event.alt { return }
  if event.key is "p" | "P" | "Escape" {
    if event.repeat { return }
    if game.phase == :paused { game.take_off() } else { game.hold_still() }
  } else if game.phase == :flying {
    input.press_key(event)
  } else if event.key == "Tab" {
    picnic_card.note_tab()
  } else if event.key == " " and event.repeat {
    // Space may still be down from the flight, and mustn't press a button that has just appeared.
    event.prevent_default()
  }
}

view Page() {
  <main class="light" on.keydown={press_key(event)} on.keyup={input.release_key(event)}>
    <TopBar/>
    <tooltips.Tooltips/>
    <dialog.ConfirmDialog/>
    if game.phase == :flipbook {
      <Book pages={game.trip.pages} verdicts={game.trip.verdicts()}/>
    } else {
      <Stage/>
      <Dashboard/>
    }
    if @shows_gallery {
      <GalleryDialog outline={game.trip.latest().outline} on.close={@shows_gallery = false}/>
    }
    if @shows_album {
      <AlbumDialog on.close={@shows_album = false} on.ask={ask_for(value)}/>
    }
  </main>
}

view Stage() {
  <div class="stage">
    <Sky/>
    match game.phase {
      :welcome => <WelcomeCard/>
      :flying => <PuffButton/>
      :paused => <PauseCard/>
      else => if game.trip.verdict() is some(verdict) { <PicnicCard verdict={verdict}/> }
    }
  </div>
}

view TopBar() {
  <header class="top-bar">
    <h1>"Rabbit " <i>"into"</i> " Crocodile"</h1>
    <Route/>
    <div class="tools">
      <ToolButton
        data-tip="The trial flight's path. Hide it for a harder game, and a star."
        aria-pressed={game.shows_trail}
        on.press={game.toggle_trail()}
      >
        <Icon name={icons.route}/><span>"Trail"</span>
      </ToolButton>
      <ToolButton data-tip="The animals that the children know" on.press={open_gallery()}>
        <Icon name={icons.paw_print}/><span>"Gallery"</span>
      </ToolButton>
      <ToolButton data-tip="Your best cloud for each wish" on.press={open_album()}>
        <Icon name={icons.book_heart}/><span>"Album"</span>
      </ToolButton>
      <ToolButton
        data-tip="Pause"
        data-tip-keys="P"
        is_disabled={game.phase != :flying}
        on.press={game.pause()}
      >
        <Icon name={icons.pause}/><span>"Pause"</span>
      </ToolButton>
    </div>
  </header>
}

// The empty handler for moves makes the button hear a release that happens outside it.
view PuffButton() {
  <button
    class="puff"
    aria-pressed={input.is_puffing}
    on.pointerdown={input.press_pointer(event)}
    on.pointermove={}
    on.pointerup={input.release_pointer(event)}
    on.pointercancel={input.release_pointer(event)}
    on.contextmenu.prevent={}
  >
    <Icon name={icons.cloud}/>"Puff up"
  </button>
}

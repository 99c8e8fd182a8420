// The canvas that the game is played on.
import browser
import ./game
import ./input
import ./paint/pen { Pen }
import ./paint/scene { Scene }

const crayon_ms = 1600.0

fn animate(canvas: HTMLCanvasElement) {
  context = canvas.get_context("2d") else return
  calm = window.match_media("(prefers-reduced-motion: reduce)")
  var still_since = await Window.next_frame()
  loop {
    now = await Window.next_frame()
    if game.phase is :flying | :paused { still_since = now }
    scene = Scene {
      journey: game.trip,
      drops: game.drops,
      shows_trail: game.shows_trail,
      is_flying: game.phase == :flying,
      crayon: min((now - still_since) / crayon_ms, 1.0),
      spare_ticks: game.spare_ticks,
      seconds: if calm.matches { 0.0 } else { now / 1000.0 },
    }

    scene.paint(Pen { context })
  }
}

pub view Sky() {
  <canvas
    id="sky"
    role="img"
    aria-label="A cloud that looks like {game.trip.latest().name.phrase()}"
    on.mount={await animate(element)}
    on.pointerdown={if game.phase == :flying { input.press_sky(event) }}
    on.pointermove={input.point_at_sky(event)}
    on.pointerup={input.release_pointer(event)}
    on.pointercancel={input.release_pointer(event)}
    on.contextmenu.prevent={}
  ></canvas>
}

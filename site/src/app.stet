import browser
import ./paint/pen { Pen }
import ./paint/scene
import ./rules/journey { Journey }

var trip = Journey(1)

fn animate(canvas: HTMLCanvasElement) {
  context = canvas.get_context("2d") else return
  loop {
    now = await Window.next_frame()
    scene.paint(Pen { context }, @trip, now / 1000.0)
  }
}

view Page() {
  <main>
    <canvas
      id="sky"
      role="img"
      aria-label="A cloud that looks like {@trip.latest().name.phrase()}"
      on.mount={await animate(element)}
    ></canvas>
  </main>
}

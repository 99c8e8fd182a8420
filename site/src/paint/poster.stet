// One picture of the whole day, to keep or to show to a friend.
import browser
import ../rules/flipbook { Sighting }
import ../rules/vector { Vector }
import ./pen { Pen }
import ./snapshot { Subject }

const picture = Vector(320, 240)
const cell = Vector(340, 300)
const margin = 30.0
const heading = 120.0

pub fn download(pages: [Sighting]) {
  // Each page is pasted once, in order, with its own picture and its own caption.
  claim paste.calls.size == pages.size
  claim before paste(_, pasted, _, caption) {
    pages.get(paste.calls.size) is some(page)
      and caption == page.name.shout()
      and last Subject.paint(subject, painted, _) returned _
      and identical(pasted, painted)
      and subject == Subject.of(page)
  }

  columns = F64(pages.size).sqrt().ceil().to_int_clamped(3, 12)
  size = Vector(
    F64(columns) * cell.x + 2.0 * margin,
    F64(pages.size.ceil_div(columns)) * cell.y + heading + margin,
  )
  (sheet, scrap) = (blank(size), blank(picture))

  sheet.aim(Vector {}, 1.0)
  sheet.box(Vector {}, size, 0.0, "#fffaf0")
  sheet.write("One cloud, and everything it was called", Vector(size.x / 2.0, -64), 38.0, "#27365a")
  for i, page in pages {
    Subject.of(page).paint(scrap, picture)
    middle = Vector(margin + (F64(i % columns) + 0.5) * cell.x, heading + F64(i / columns) * cell.y)
    paste(sheet, scrap, middle, page.name.shout())
  }

  sheet.context.canvas.to_blob(blob => {
    if blob is some(png) {
      Files.download(File([png], "my-cloud.png", type: "image/png"))
    }
  })
}

// `top` is the pixel at the middle of the picture's top edge.
fn paste(sheet: Pen, scrap: Pen, top: Vector, caption: Str) {
  claim Pen.stamp.calls.size == 1 and Pen.write.calls.size == 1
  claim before Pen.stamp(onto, from, _) { identical(onto, sheet) and identical(from, scrap) }
  claim before Pen.write(_, written, _, _, _) { written == caption }

  sheet.stamp(scrap, Vector(top.x - picture.x / 2.0, top.y))
  sheet.aim(top, 1.0)
  sheet.write(caption, Vector(0, -picture.y - 24.0), 22.0, "#27365a")
}

fn blank(size: Vector) -> Pen {
  canvas = document.create_element("canvas")
  canvas.width = size.x.to_int_clamped()
  canvas.height = size.y.to_int_clamped()
  Pen { context: canvas.get_context("2d") else panic("a new canvas has no 2D context") }
}

// One picture of the whole day, to keep or to show to a friend.
import browser
import ../rules/flipbook { Sighting }
import ../rules/vector { Vector }
import ./colors { ink, paper }
import ./pen { Pen }
import ./snapshot { Subject }

const picture = Pixels { x: 320, y: 240 }
const margin = 30
const heading = 120

// A cell holds a picture, with its caption below.
const cell = Pixels { x: 340, y: 300 }

// These are whole, so that a claim can say exactly where a picture goes. Here y points down.
data Pixels { x: Int, y: Int }

fn Pixels.vector(self) -> Vector { Vector(F64(@x), F64(@y)) }

pub fn download(pages: [Sighting]) {
  // Each page is pasted once, in order, with its own picture and its own caption.
  claim paste.calls.size == pages.size
  claim before paste(_, pasted, _, caption) {
    pages.get(paste.calls.size) is some(page)
      and caption == page.name.shout()
      and last Subject.paint(subject, painted, _) returned _
      and identical(pasted, painted)
      and subject == Subject.of(page)
  }

  // The cells are in reading order, and none overlaps another.
  claim before paste(_, _, corner, _) {
    every paste(_, _, earlier, _) returned _ { is_clear_after(corner, earlier) }
  }

  // Each is wholly on the sheet, below the heading.
  claim before paste(onto, _, corner, _) {
    any blank(size) returned made { identical(made, onto) and is_on_sheet(corner, size) }
  }

  columns = F64(pages.size).sqrt().ceil().to_int_clamped(3, 12)
  size = Pixels {
    x: columns * cell.x + 2 * margin,
    y: pages.size.ceil_div(columns) * cell.y + heading + margin,
  }

  (sheet, scrap) = (blank(size), blank(picture))

  sheet.aim(Vector {}, 1.0)
  sheet.box(Vector {}, size.vector(), 0.0, paper)
  sheet.write("One cloud, and everything it was called", Vector(F64(size.x) / 2.0, -64), 38.0, ink)
  for i, page in pages {
    invariant every paste(_, _, earlier, _) returned _ {
      is_clear_after(
        Pixels { x: margin + (i % columns) * cell.x, y: heading + (i / columns) * cell.y },
        earlier,
      )
    }

    Subject.of(page).paint(scrap, picture.vector())
    corner = Pixels { x: margin + (i % columns) * cell.x, y: heading + (i / columns) * cell.y }
    paste(sheet, scrap, corner, page.name.shout())
  }

  sheet.context.canvas.to_blob(blob => {
    if blob is some(png) {
      Files.download(File([png], "my-cloud.png", type: "image/png"))
    }
  })
}

spec fn is_clear_after(corner: Pixels, earlier: Pixels) -> Bool {
  corner.y >= earlier.y + cell.y or (corner.y == earlier.y and corner.x >= earlier.x + cell.x)
}

spec fn is_on_sheet(corner: Pixels, size: Pixels) -> Bool {
  0 <= corner.x <= size.x - cell.x and heading <= corner.y <= size.y - cell.y
}

// `corner` is the top left of the picture's cell.
fn paste(sheet: Pen, scrap: Pen, corner: Pixels, caption: Str) {
  claim Pen.stamp.calls.size == 1 and Pen.write.calls.size == 1
  claim before Pen.stamp(onto, from, _) { identical(onto, sheet) and identical(from, scrap) }
  claim before Pen.write(_, written, _, _, _) { written == caption }

  top = Vector(F64(corner.x + cell.x / 2), F64(corner.y))
  sheet.stamp(scrap, top - Vector(F64(picture.x / 2), 0))
  sheet.aim(top, 1.0)
  sheet.write(caption, Vector(0, -F64(picture.y + 24)), 22.0, ink)
}

fn blank(size: Pixels) -> Pen {
  canvas = document.create_element("canvas")
  canvas.width = size.x
  canvas.height = size.y
  Pen { context: canvas.get_context("2d") else panic("a new canvas has no 2D context") }
}

import test_tabs { BrowserTab, css }
import ./playing { open_on_phone }

with test_tabs

const short_screens = [(375, 553), (844, 290), (320, 568), (640, 360)]

// It's wholly between the top bar and the dashboard, and neither the card's edge nor its buttons
// hide it.
fn shows(tab: BrowserTab, selector: Str) -> Bool {
  box = tab.bounding_box(css(".note {selector}"))
  is_covered = tab.bounding_boxes(css(".note :is(button, .next-wish)"))
    .any(other => { other != box and other.overlaps(box) })

  not is_covered and tab.bounding_boxes(css(".stage, .note")).all(frame => {
    frame.y <= box.y and box.y + box.height <= frame.y + frame.height
  })
}

fn is_at_top(tab: BrowserTab) -> Bool {
  heading = tab.bounding_box(css(".note h2"))
  tab.scroll_by(css(".note"), 0.0, -1000.0)
  tab.bounding_box(css(".note h2")) == heading
}

fn expect_opening(tab: BrowserTab, heading: Str, button: Str) {
  expect tab.texts(css(".note :is(h2, .primary)")) == [heading, button]
  expect shows(tab, "h2") and shows(tab, ".primary")
  expect is_at_top(tab) and tab.is_focused(button)
}

test "on a short screen, the first card opens at the game's aim, and the pause's at its heading" {
  set_time_limit(120s)
  (width, height) = each(short_screens)
  tab = open_on_phone(width, height)
  expect_opening(tab, "Someone is hoping for a crocodile.", "Set off")
  expect shows(tab, "> p") and tab.has_text(css(".note > p"), "drift over the picnic.")

  // Each line of the instructions can be scrolled to.
  var unseen = [1, 3, 4, 6, 7, 8].map(place => "dl > :nth-child({place})")
  for _ in 0..20 {
    unseen.retain(line => not shows(tab, line))
    tab.scroll_by(css(".note"), 0.0, 20.0)
  }

  expect unseen.is_empty()
  tab.tap("Set off")
  tab.tap("Pause")
  expect_opening(tab, "The wind has dropped.", "Carry on")
}

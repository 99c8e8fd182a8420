// What holds for more than one of the cards.
import test_tabs { BrowserTab, css, wait }
import ./playing {
  Screen, arrive, ask_for, make_crocodile, open_game, phone, puff_to_last_picnic, set_off, small,
}

with test_tabs

const short_screens = [(375, 553), (844, 290), (320, 568), (640, 360)]

// It's wholly between the top bar and the dashboard, and neither the card's edge nor its buttons
// hide it.
fn shows(tab: BrowserTab, selector: Str) -> Bool {
  box = tab.bounding_box(css(".note {selector}"))
  is_covered = tab.bounding_boxes(css(".note :is(button, .next-wish)"))
    .any(other => { other != box and other.overlaps(box) })

  not is_covered and tab.bounding_boxes(css(".stage, .note")).all(frame => {
    frame.y <= box.y and box.y + box.height <= frame.y + frame.height
  })
}

fn is_at_top(tab: BrowserTab) -> Bool {
  heading = tab.bounding_box(css(".note h2"))
  tab.scroll_by(css(".note"), 0.0, -1000.0)
  tab.bounding_box(css(".note h2")) == heading
}

fn expect_opening(tab: BrowserTab, heading: Str, button: Str) {
  expect tab.texts(css(".note :is(h2, .primary)")) == [heading, button]
  expect shows(tab, "h2") and shows(tab, ".primary")
  expect is_at_top(tab) and tab.is_focused(button)
}

test "on a short screen, the first card opens at the game's aim, and the pause's at its heading" {
  set_time_limit(120s)
  (width, height) = each(short_screens)
  tab = open_game(Screen { ..phone, width, height })
  expect_opening(tab, "Someone is hoping for a crocodile.", "Set off")
  expect shows(tab, "> p") and tab.has_text(css(".note > p"), "drift over the picnic.")

  // Each line of the instructions can be scrolled to.
  var unseen = [1, 3, 4, 6, 7, 8].map(place => "dl > :nth-child({place})")
  for _ in 0..20 {
    unseen.retain(line => not shows(tab, line))
    tab.scroll_by(css(".note"), 0.0, 20.0)
  }

  expect unseen.is_empty()
  tab.tap("Set off")
  tab.tap("Pause")
  expect_opening(tab, "The wind has dropped.", "Carry on")
}

test "at any size, the first card and the pause's open at their tops" {
  set_time_limit(4m)
  width = each(320, 480, 700, 1000)
  tab = open_game(Screen { ..phone, width, height: 260 })
  for height in [260, 330, 420, 560] {
    tab.resize(width, height)
    tab.reload()
    expect is_at_top(tab) and tab.is_focused("Set off")
    tab.press("enter")
    tab.press("p")
    expect is_at_top(tab) and tab.is_focused("Carry on")
  }
}

test "on a short screen, a picnic's card opens at its top, however much it has to say" {
  set_time_limit(6m)
  (width, height) = each(short_screens)
  tab = open_game(Screen { ..phone, width, height })
  tab.set_storage_full(true)
  tab.tap("Set off")
  arrive(tab)
  expect_opening(tab, "“A rabbit!”", "Drift on")
  wait(1s)
  expect_opening(tab, "“A rabbit!”", "Drift on")

  // It's at its tallest with stars, a warning and a pick.
  ask_for(tab, "elephant")
  expect_opening(tab, "“A rabbit!”", "Drift on")
  tab.click("Try again")
  make_crocodile(tab)
  expect tab.count(css(".picnic :is(.gain, .earnings, .unsaved, .next-wish)")) == 4
  expect_opening(tab, "“A crocodile!”", "Drift on")
}

test "on a short screen, the last picnic's card opens at its top, over a long ledger" {
  set_time_limit(6m)
  tab = set_off(phone)
  puff_to_last_picnic(tab)
  for (width, height) in short_screens {
    tab.click("Try again")
    tab.resize(width, height)
    arrive(tab)
    wait(1s)
    expect_opening(tab, tab.texts(css(".note h2"))[0], "Open the flipbook")
  }
}

test "the first card and the pause's tell of the trail only while it's turned on" {
  controls: List<Text> = ["Rise and sink", "Puff up, so that the weather can take hold"]
  with_trail = controls + ["A trial flight left you a trail"]
  tab = open_game(small)
  expect tab.texts(css(".note dt")) == with_trail
  tab.click("Trail")
  expect tab.texts(css(".note dt")) == controls
  tab.click("Set off")
  tab.click("Pause")
  expect tab.texts(css(".note dt")) == controls
  tab.click("Trail")
  expect tab.texts(css(".note dt")) == with_trail
}

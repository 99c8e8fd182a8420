// The top bar on a touch screen, where other fingers are busy flying the cloud.
import test_tabs { BrowserTab, css, role, wait }
import ./playing { canvas, is_puffing, set_off_on_phone }

with test_tabs

fn tap_with_second_finger(tab: BrowserTab, button: Str) {
  tab.finger_down(button, 20.0, 20.0, finger: 2)
  tab.finger_up(finger: 2)
}

fn shows_trail(tab: BrowserTab) -> Bool { tab.attribute("Trail", "aria-pressed") == "true" }

// How far the cloud has come, by the gauge in the top bar.
fn progress(tab: BrowserTab) -> Text? {
  tab.attribute(css(".route li:first-child .gauge span"), "style")
}

test "with a finger on Puff up, another turns off the trail and then pauses" {
  tab = set_off_on_phone()
  tab.finger_down("Puff up", 60.0, 30.0)
  wait(1s)
  tap_with_second_finger(tab, "Trail")
  expect not shows_trail(tab) and is_puffing(tab)
  tap_with_second_finger(tab, "Pause")
  expect tab.is_visible("The wind has dropped.")

  paused_at = progress(tab)
  tab.finger_up()
  wait(2s)
  expect tab.is_visible("The wind has dropped.") and progress(tab) == paused_at
}

test "with a finger on the sky, another opens the album, which stays open when the first lifts" {
  tab = set_off_on_phone()
  tab.finger_down(canvas(), 4.0, 300.0)
  tap_with_second_finger(tab, "Album")
  expect tab.is_visible(role(:dialog, "Album"))
  tab.finger_up()
  wait(1s)
  expect tab.is_visible(role(:dialog, "Album"))
}

test "a finger that slides from the sky onto Pause presses nothing, and a lone tap acts once" {
  tab = set_off_on_phone()
  tab.finger_down(canvas(), 200.0, 300.0)
  tab.finger_move("Pause", 20.0, 20.0)
  tab.finger_up()
  wait(1s)
  expect tab.is_visible("Puff up")
  tab.tap("Trail")
  wait(1s)
  expect not shows_trail(tab)
}

import test_tabs { BrowserTab, css, role, wait }
import ./playing {
  canvas, coast_to_picnic, is_cloud_at, is_puffing, phone, progress, reload_game, set_off,
}

with test_tabs

fn tap_with_second_finger(tab: BrowserTab, button: Str) {
  tab.finger_down(button, 20.0, 20.0, finger: 2)
  tab.finger_up(finger: 2)
}

fn shows_trail(tab: BrowserTab) -> Bool { tab.attribute("Trail", "aria-pressed") == "true" }

test "with a finger on Puff up, another turns off the trail and then pauses" {
  tab = set_off(phone)
  tab.finger_down("Puff up", 60.0, 30.0)
  wait(1s)
  tap_with_second_finger(tab, "Trail")
  expect not shows_trail(tab) and is_puffing(tab)
  tap_with_second_finger(tab, "Pause")
  expect tab.is_visible("The wind has dropped.")

  paused_at = progress(tab)
  tab.finger_up()
  wait(2s)
  expect tab.is_visible("The wind has dropped.") and progress(tab) == paused_at
}

test "with a finger on the sky, another opens the album, which stays open when the first lifts" {
  tab = set_off(phone)
  tab.finger_down(canvas(), 4.0, 300.0)
  tap_with_second_finger(tab, "Album")
  expect tab.is_visible(role(:dialog, "Album"))
  tab.finger_up()
  wait(1s)
  expect tab.is_visible(role(:dialog, "Album"))
}

test "a finger that slides from the sky onto Pause presses nothing, and a lone tap acts once" {
  tab = set_off(phone)
  tab.finger_down(canvas(), 200.0, 300.0)
  tab.finger_move("Pause", 20.0, 20.0)
  tab.finger_up()
  wait(1s)
  expect tab.is_visible("Puff up")
  tab.tap("Trail")
  wait(1s)
  expect not shows_trail(tab)
}

// All that a button could do.
fn state(tab: BrowserTab) -> List<Text> {
  tab.texts(css("[aria-pressed='true']:not(.puff), .note h2, dialog h2, .puff"))
}

test "every button in the top bar does what a click does, however two fingers overlap" {
  set_time_limit(4m)
  tab = set_off(phone)
  expect tab.count(css(".top-bar button")) == 4
  button = css(".top-bar button:nth-child({each(1..=4)})")
  before = state(tab)
  tab.click(button)
  clicked = state(tab)
  expect clicked != before

  for held in [canvas(), "Puff up"] {
    for (lands_first, lifts_first) in [(1, 2), (1, 1), (2, 1), (2, 2)] {
      reload_game(tab)
      tab.tap("Set off")
      for finger in [lands_first, 3 - lands_first] {
        tab.finger_down(if finger == 1 { held } else { button }, 20.0, 20.0, finger: finger)
      }

      tab.finger_up(finger: lifts_first)
      tab.finger_up(finger: 3 - lifts_first)
      wait(500ms)
      expect state(tab) == clicked
    }
  }
}

test "after a second finger's tap, lifting the held one presses nothing, wherever it has gone" {
  set_time_limit(4m)
  held = each(canvas(), "Puff up")
  (button, places) = each(
    ("Pause", ["Try again", "Carry on", "Trail"]),
    ("Album", ["Close", css(".album li:first-child"), css(".album h2")]),
  )

  tab = set_off(phone)
  for place in places {
    wait(1s)
    tab.finger_down(held, 20.0, 20.0)
    tap_with_second_finger(tab, button)
    tapped = state(tab)
    expect tapped.has("The wind has dropped.")
    tab.finger_move(place, 20.0, 20.0)
    tab.finger_up()
    wait(500ms)
    expect state(tab) == tapped

    reload_game(tab)
    tab.tap("Set off")
  }
}

test "after two fingers have lifted, a lone one's taps each act once" {
  tab = set_off(phone)
  tab.finger_down("Puff up", 60.0, 30.0)
  tap_with_second_finger(tab, "Trail")
  tab.finger_up()
  tab.tap("Trail")
  expect shows_trail(tab)
  for name in ["Album", "Gallery"] {
    tab.tap(name)
    wait(500ms)
    expect tab.is_visible(role(:dialog, name))
    tab.tap("Close")
  }
}

test "a second finger that slides off a button doesn't press it, and the first still steers" {
  tab = set_off(phone)
  tab.finger_down(canvas(), 200.0, 300.0)
  tab.finger_down("Pause", 20.0, 20.0, finger: 2)
  tab.finger_move(canvas(), 350.0, 60.0, finger: 2)
  tab.finger_up(finger: 2)
  tap_with_second_finger(tab, "Trail")
  expect tab.is_visible("Puff up") and not is_cloud_at(tab, -40.0, 490.0)
  tab.finger_move(canvas(), 200.0, 20.0)
  wait(1500ms)
  expect not shows_trail(tab) and is_cloud_at(tab, -40.0, 490.0)
}

test "a tap on Pause at a picnic, where it's disabled, doesn't call off a waiting Drift on" {
  set_time_limit(120s)
  tab = set_off(phone)
  coast_to_picnic(tab)
  tab.tap("Drift on")
  tab.finger_down(canvas(), 20.0, 20.0)
  tab.finger_down(css(".tools"), tab.bounding_box(css(".tools")).width - 20.0, 20.0, finger: 2)
  tab.finger_up(finger: 2)
  expect tab.attribute("Drift on", "aria-busy") == "true"
}

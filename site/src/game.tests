import test_tabs { BrowserTab, becomes_true, css, wait }
import ./playing { arrive, is_puffing, open_game, progress, set_off, small, steer }

with test_tabs

const paused = "The wind has dropped."

fn is_flying(tab: BrowserTab) -> Bool {
  before = progress(tab)
  wait(1s)
  progress(tab) != before and not tab.is_visible(paused)
}

test "P and Escape each pause and carry on, but not with Ctrl or as they repeat" {
  tab = set_off(small)
  tab.press("ctrl+p")
  expect is_flying(tab)

  tab.key_down("p")
  tab.key_repeat("p")
  tab.key_up("p")
  expect not is_flying(tab) and tab.is_visible(paused)
  tab.press("p")
  expect is_flying(tab)

  tab.press("escape")
  expect not is_flying(tab) and tab.is_visible(paused)
  tab.press("escape")
  expect is_flying(tab)
}

test "leaving the tab pauses the flight, and lets go of Space" {
  tab = set_off(small)
  tab.key_down("space")
  wait(2s)
  tab.hide()
  wait(1m)
  tab.show()
  expect tab.is_visible(paused) and progress(tab) == "width: 6%;"
  tab.click("Carry on")
  expect not is_puffing(tab)
}

test "with too few frames the game slows down, and the cloud arrives just the same" {
  set_time_limit(120s)
  (frame_rate, time) = each((4, 32s), (2, 64s))
  tab = open_game(small)
  tab.set_frame_rate(frame_rate)
  tab.click("Set off")
  wait(time - 1s)
  expect not tab.is_visible(css(".picnic"))
  wait(1500ms)
  expect tab.texts(css("figcaption"))[0] == "Your cloud 27% crocodile"
  expect tab.texts(css("#ledger")) == ["63 puffs 64 at dawn +0 billowed −1 merged −0 rained"]
}

test "Try again on the pause's card winds back the cloud and its ledger" {
  tab = set_off(small)
  steer(tab, 210.0)
  wait(6500ms)
  tab.click("Pause")
  expect tab.texts(css("#ledger")) == ["45 puffs 64 at dawn +29 billowed −0 merged −48 rained"]
  tab.click("Try again")
  expect tab.texts(css("#ledger")) == ["64 puffs 64 at dawn +0 billowed −0 merged −0 rained"]
  expect tab.texts(css("#called p")) == ["The children see a rabbit", "99% alike"]
}

test "P, Escape, the album and leaving the tab each call off a Drift on that's waiting" {
  set_time_limit(4m)
  tab = set_off(small)
  arrive(tab)
  wait(1s)
  for way in ["p", "escape", "album", "tab"] {
    tab.click("Drift on")
    expect tab.attribute("Drift on", "aria-busy") == "true"
    match way {
      "album" => {
        tab.click("Album")
        tab.click("Close")
      }
      "tab" => {
        tab.hide()
        tab.show()
      }
      else => tab.press(way)
    }

    expect tab.attribute("Drift on", "aria-busy") == "false"
  }

  expect not becomes_true(50s, () => tab.is_visible("Puff up"))
}

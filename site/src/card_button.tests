// Every test of a press that comes too early for a card's button.
import test_tabs { BrowserTab, becomes_true, css, wait }
import ./playing {
  arrive, ask_for, coast_to_picnic, desktop, drift_on, has_pick, make_crocodile, phone, set_off,
  small,
}

with test_tabs

type Device = space | enter | mouse | finger

// A key goes wherever the focus is.
fn Device.put_down(self, tab: BrowserTab, button: Str) {
  match self {
    :space | :enter => tab.key_down(@name)
    :mouse => {
      tab.point_at(button, 60.0, 30.0)
      tab.pointer_down()
    }
    :finger => tab.finger_down(button, 60.0, 30.0)
  }
}

// A key that's held repeats before it comes up.
fn Device.let_go(self, tab: BrowserTab) {
  match self {
    :space | :enter => {
      tab.key_repeat(@name)
      tab.key_up(@name)
    }
    :mouse => tab.pointer_up()
    :finger => tab.finger_up()
  }
}

fn Device.press(self, tab: BrowserTab, button: Str) {
  match self {
    :space | :enter => tab.press(@name)
    :mouse => tab.click(button)
    :finger => tab.tap(button)
  }
}

fn is_staying(tab: BrowserTab) -> Bool {
  tab.is_visible("Picnic 1 of 5") and tab.attribute("Drift on", "aria-busy") == "false"
}

// Presses that begin in flight.

test "no press that began in flight counts at the picnic, and the next one does" {
  set_time_limit(4m)
  device = each(Device.all)
  tab = set_off(phone)
  wait(31750ms)
  device.put_down(tab, "Puff up")
  expect becomes_true(1s, () => tab.is_visible(css(".picnic")))
  wait(1250ms)
  tab.focus("Try again")
  device.let_go(tab)
  expect is_staying(tab)

  device.press(tab, "Try again")
  expect tab.is_visible("Puff up")
}

test "Space that's still held from the flight doesn't skip the picnic" {
  set_time_limit(120s)
  tab = set_off(desktop)
  tab.key_down("space")
  coast_to_picnic(tab)
  expect tab.is_focused("Drift on")
  tab.key_repeat("space")
  tab.key_up("space")
  expect tab.attribute("Drift on", "aria-busy") == "false"
  tab.press("space")
  expect tab.attribute("Drift on", "aria-busy") == "true"
}

test "a finger that's still on Puff up at a pause doesn't press the button that appears under it" {
  (x, button) = each((60.0, "Try again"), (300.0, "Carry on"))
  tab = set_off(phone)
  wait(1s)
  tab.finger_down("Puff up", x, 40.0)
  tab.press("p")
  tab.finger_up()
  expect tab.is_visible("Carry on")
  tab.tap(button)
  expect tab.is_visible("Puff up")
}

// Presses that begin in a picnic's first second.

test "a card's buttons aren't ready for a second, though its verdict and the top bar are" {
  set_time_limit(120s)
  tab = set_off(phone)
  arrive(tab)
  expect tab.is_visible("Everyone agrees, but Mina was hoping for a crocodile.")
  expect tab.is_disabled("Try again") and tab.is_disabled("Drift on")
  tab.click("Trail")
  expect tab.attribute("Trail", "aria-pressed") == "false"
  tab.press("space")
  expect tab.attribute("Trail", "aria-pressed") == "true"

  wait(1s)
  expect tab.is_enabled("Try again") and tab.is_enabled("Drift on")
  expect tab.is_focused("Drift on")
}

test "no press that begins in a picnic's first second counts, and one just after it does" {
  set_time_limit(4m)
  device = each(Device.all)
  tab = set_off(phone)
  arrive(tab)
  for button in ["Drift on", "Try again"] {
    device.put_down(tab, button)
    device.let_go(tab)
    expect is_staying(tab)
  }

  wait(980ms)
  device.put_down(tab, "Try again")
  wait(40ms)
  device.let_go(tab)
  expect is_staying(tab) and tab.is_focused("Drift on")

  device.press(tab, "Drift on")
  expect tab.attribute("Drift on", "aria-busy") == "true"
}

test "early presses that are held together don't count, and a later one still does" {
  set_time_limit(4m)
  later = each(Device.enter, Device.finger)
  tab = set_off(phone)
  arrive(tab)
  Device.mouse.put_down(tab, "Drift on")
  Device.space.put_down(tab, "Drift on")
  wait(1250ms)
  Device.space.let_go(tab)
  Device.mouse.let_go(tab)
  expect is_staying(tab)

  later.press(tab, "Drift on")
  expect tab.attribute("Drift on", "aria-busy") == "true"
}

test "Space that comes just after the card is ignored, and the next press drifts on" {
  set_time_limit(4m)
  tab = set_off(desktop)
  tab.resize(390, 700)
  arrive(tab)
  wait(300ms)
  tab.press("space")
  wait(40s)
  expect tab.is_visible("Picnic 1 of 5")
  tab.press("space")
  expect becomes_true(60s, () => tab.has_text(css("#wish"), "Otto hopes for"))
}

test "Space that goes down in the card's first second is ignored, though it's let go later" {
  set_time_limit(120s)
  tab = set_off(desktop)
  arrive(tab)
  wait(500ms)
  tab.key_down("space")
  wait(1500ms)
  tab.key_up("space")
  wait(1s)
  expect tab.is_visible("Picnic 1 of 5") and tab.attribute("Drift on", "aria-busy") == "false"
}

test "Shift+Tab in a picnic's first second keeps Try again for a later Enter, and no early one counts" {
  set_time_limit(4m)
  is_moved = each(true, false)
  tab = set_off(small)
  arrive(tab)
  wait(400ms)
  if is_moved { tab.press("shift+tab") }
  wait(200ms)
  tab.press("enter")
  wait(800ms)
  expect tab.is_visible("Picnic 1 of 5") and tab.attribute("Drift on", "aria-busy") == "false"

  tab.press("enter")
  expect becomes_true(60s, () => tab.is_visible("Puff up"))
  expect tab.texts(css("#wish p"))[0]
    .starts_with(if is_moved { "Mina hopes for a crocodile" } else { "Otto" })
}

test "on a phone, an early tap on Try again is ignored at each arrival, and a later one isn't" {
  set_time_limit(120s)
  tab = set_off(phone)
  for _ in 0..2 {
    arrive(tab)
    wait(300ms)
    tab.finger_down("Try again", 40.0, 20.0)
    tab.finger_up()
    wait(1200ms)
    expect tab.is_visible("Picnic 1 of 5")
    tab.tap("Try again")
    expect tab.is_visible("Puff up") and tab.count(css(".stop.missed")) == 0
  }
}

test "like the card's other buttons, Surprise me does nothing in a picnic's first second" {
  set_time_limit(4m)
  tab = set_off(small)
  make_crocodile(tab)
  ask_for(tab, "swan")
  tab.click("Try again")
  arrive(tab)
  tab.finger_down("Surprise me", 20.0, 15.0)
  tab.finger_up()
  expect has_pick(tab)
  wait(1s)
  tab.tap("Surprise me")
  expect not has_pick(tab)
  drift_on(tab)
}

test "an early Enter is ignored at every picnic, even the last, and a later press counts" {
  set_time_limit(6m)
  tab = set_off(small)
  for picnic in 1..=5 {
    arrive(tab)
    tab.press("enter")
    wait(1s)
    expect tab.is_visible("Picnic {picnic} of 5")
    expect tab.attribute(css(".picnic .primary"), "aria-busy") == "false"
    if picnic == 5 { break }

    // The weather is worked out afresh for each cloud that arrives, so it isn't ready at once.
    tab.click("Drift on")
    expect tab.attribute("Drift on", "aria-busy") == "true"
    drift_on(tab)
  }

  tab.click("Open the flipbook")
  expect tab.is_visible(css(".book"))
}

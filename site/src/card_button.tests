import test_tabs { BrowserTab, becomes_true, css, wait }
import ./playing { arrive, phone, set_off }

with test_tabs

type Device = space | enter | mouse | finger

// A key goes wherever the focus is.
fn Device.put_down(self, tab: BrowserTab, button: Str) {
  match self {
    :space | :enter => tab.key_down(@name)
    :mouse => {
      tab.point_at(button, 60.0, 30.0)
      tab.pointer_down()
    }
    :finger => tab.finger_down(button, 60.0, 30.0)
  }
}

// A key that's held repeats before it comes up.
fn Device.let_go(self, tab: BrowserTab) {
  match self {
    :space | :enter => {
      tab.key_repeat(@name)
      tab.key_up(@name)
    }
    :mouse => tab.pointer_up()
    :finger => tab.finger_up()
  }
}

fn Device.press(self, tab: BrowserTab, button: Str) {
  match self {
    :space | :enter => tab.press(@name)
    :mouse => tab.click(button)
    :finger => tab.tap(button)
  }
}

fn is_staying(tab: BrowserTab) -> Bool {
  tab.is_visible("Picnic 1 of 5") and tab.attribute("Drift on", "aria-busy") == "false"
}

test "no press that began in flight counts at the picnic, and the next one does" {
  set_time_limit(4m)
  device = each(Device.all)
  tab = set_off(phone)
  wait(31750ms)
  device.put_down(tab, "Puff up")
  expect becomes_true(1s, () => tab.is_visible(css(".picnic")))
  wait(1250ms)
  tab.focus("Try again")
  device.let_go(tab)
  expect is_staying(tab)

  device.press(tab, "Try again")
  expect tab.is_visible("Puff up")
}

test "no press that begins in a picnic's first second counts, and one just after it does" {
  set_time_limit(4m)
  device = each(Device.all)
  tab = set_off(phone)
  arrive(tab)
  for button in ["Drift on", "Try again"] {
    device.put_down(tab, button)
    device.let_go(tab)
    expect is_staying(tab)
  }

  wait(980ms)
  device.put_down(tab, "Try again")
  wait(40ms)
  device.let_go(tab)
  expect is_staying(tab) and tab.is_focused("Drift on")

  device.press(tab, "Drift on")
  expect tab.attribute("Drift on", "aria-busy") == "true"
}

test "early presses that are held together don't count, and a later one still does" {
  set_time_limit(4m)
  later = each(Device.enter, Device.finger)
  tab = set_off(phone)
  arrive(tab)
  Device.mouse.put_down(tab, "Drift on")
  Device.space.put_down(tab, "Drift on")
  wait(1250ms)
  Device.space.let_go(tab)
  Device.mouse.let_go(tab)
  expect is_staying(tab)

  later.press(tab, "Drift on")
  expect tab.attribute("Drift on", "aria-busy") == "true"
}

import test_tabs { BrowserTab, css, open_tab, wait }
import ./playing {
  canvas, coast_to_picnic, color_at, desktop, drift_on, finish_day, is_cloud_at, is_puffing,
  make_crocodile, set_off, small, steer,
}
import ./rules/course
import ./rules/opening

with test_tabs

test "a white rabbit hangs in a blue sky" {
  tab = open_tab("/")
  wait(100ms)
  expect tab.name_of(canvas()) == "A cloud that looks like a rabbit"
  expect is_cloud_at(tab, 0.0, 350.0) and is_cloud_at(tab, 58.0, 485.0)
  expect not is_cloud_at(tab, 160.0, 360.0)
}

test "a beginner's flight loses the ears, and gains a snout and a tail" {
  set_time_limit(120s)
  tab = set_off(desktop)
  make_crocodile(tab)
  expect tab.name_of(canvas()) == "A cloud that looks like a crocodile"
  expect is_cloud_at(tab, -150.0, 300.0) and not is_cloud_at(tab, 58.0, 435.0)
}

// The cloud drifts 120 a second.
fn drift_to(edit x: Int, place: Int) {
  wait(1s * (place - x) / 120)
  x = place
}

test "README.md's first leg ends in a crocodile, even a second late or some way off the trail" {
  set_time_limit(4m)
  (late, off) = each((0s, 0.0), (1s, -25.0), (1s, 25.0))
  tab = set_off(small)
  steer(tab, 0.0)
  wait(late)
  var x = 0
  for i, stretch in opening.plan() {
    if i == 0 { continue }
    drift_to(edit x, course.start_of(i))
    steer(tab, F64(stretch.move.height) + off)
    drift_to(edit x, stretch.move.puff_from)
    tab.key_down("space")
    drift_to(edit x, stretch.move.puff_to)
    tab.key_up("space")
  }

  drift_to(edit x, course.length)
  wait(1s)
  expect tab.texts(css(".picnic h2")) == ["“A crocodile!”"]
}

test "the hill and the tailwind are painted where the cloud will meet them" {
  tab = set_off(desktop)
  wait(2250ms)
  (hill, above_hill) = (color_at(tab, 280.0, 205.0), color_at(tab, 280.0, 240.0))
  expect hill.g > hill.b and above_hill.b > above_hill.g
  expect color_at(tab, 840.0, 360.0).g > color_at(tab, 840.0, 340.0).g + 20
}

test "a spare layer is painted before the cloud gets there" {
  tab = set_off(desktop)
  wait(2250ms)

  // It's a lilac headwind, below the tailwind.
  (layer, clear_sky) = (color_at(tab, 840.0, 170.0), color_at(tab, 560.0, 170.0))
  expect layer.r > layer.g and clear_sky.g > clear_sky.r + 20
}

// A label is a dark plate, with no words along its top.
fn is_label_at(tab: BrowserTab, ahead: F64, height: F64) -> Bool {
  sky = color_at(tab, ahead - 140.0, height + 24.0)
  [-50.0, 0.0, 50.0].all(x => color_at(tab, ahead + x, height + 24.0).b < sky.b - 50)
}

test "each spare layer of the second leg has a label as it comes near, until the cloud reaches it" {
  set_time_limit(4m)
  tab = set_off(desktop)
  make_crocodile(tab)
  drift_on(tab)

  // The cloud drifts 120 a second, and the first frame doesn't move it.
  var flown = -30.0
  for (stretch, height) in [(1, 638.0), (3, 238.0), (4, 238.0), (5, 638.0)] {
    while course.middle_of(stretch) - flown > 420.0 {
      wait(250ms)
      flown += 30.0
    }

    expect is_label_at(tab, course.middle_of(stretch) - flown, height)
    wait(2500ms)
    flown += 300.0
    expect not is_label_at(tab, course.middle_of(stretch) - flown, height)
  }
}

// A test can't read a canvas's words, but their bubble is cut to fit them.
fn shout_width(tab: BrowserTab) -> Int {
  List.filled_by(40, i => color_at(tab, -160.0 - 4.0 * F64(i), 73.0)).count(color => color.r > 250)
}

test "the children shout the name and not the wish, so their bubble grows with a crocodile" {
  set_time_limit(120s)
  tab = set_off(desktop)
  wait(500ms)
  for_rabbit = shout_width(tab)
  make_crocodile(tab)
  expect 0 < for_rabbit < shout_width(tab) - 2
}

test "the arrow keys raise and lower the cloud, which stays where it's left" {
  tab = set_off(desktop)
  tab.key_down("up")
  wait(1500ms)
  tab.key_up("up")
  wait(500ms)
  expect is_cloud_at(tab, 0.0, 490.0) and not is_cloud_at(tab, 0.0, 350.0)
  tab.key_down("down")
  wait(1500ms)
  expect not is_cloud_at(tab, 0.0, 490.0)
}

test "the cloud stays puffed up until both Space and the mouse are let go" {
  tab = set_off(desktop)
  tab.key_down("space")
  steer(tab, 400.0)
  tab.pointer_down()
  tab.key_up("space")
  expect is_puffing(tab)
  tab.point_at(canvas(), 300.0, -20.0)
  tab.pointer_up()
  expect not is_puffing(tab)
}

test "one finger steers while another puffs, and an interrupted touch lets go" {
  tab = set_off(desktop)
  tab.finger_down(canvas(), 600.0, 20.0)
  expect not is_puffing(tab)
  tab.finger_down("Puff up", 30.0, 20.0, finger: 2)
  wait(1500ms)
  expect is_puffing(tab) and is_cloud_at(tab, -40.0, 490.0)
  tab.cancel_touch()
  expect not is_puffing(tab)
}

test "a pause stops the flight, and forgets a key that was held" {
  tab = set_off(desktop)
  tab.key_down("space")
  tab.key_down("up")
  tab.press("p")
  wait(3s)
  expect is_cloud_at(tab, 0.0, 350.0)
  tab.click("Carry on")
  expect not is_puffing(tab)
}

test "the hill comes no nearer during a pause" {
  tab = set_off(desktop)
  wait(2250ms)
  tab.click("Pause")
  wait(3s)
  hill = color_at(tab, 280.0, 205.0)
  expect hill.g > hill.b
}

fn play_until(phase: game.Phase) -> BrowserTab {
  tab = if phase == :welcome { open_tab("/") } else { set_off(desktop) }
  tab.resize(390, 700)
  match phase {
    :welcome | :flying => wait(1s)
    :paused => tab.click("Pause")
    :picnic => coast_to_picnic(tab)
    :flipbook => {
      coast_to_picnic(tab)
      finish_day(tab)
    }
  }

  tab
}

test "a reload asks first, whenever there's a day to lose" {
  set_time_limit(6m)
  phase = each(game.Phase.all)
  tab = play_until(phase)
  tab.reload()
  expect tab.browser_messages().has("Leave site?") == (phase != :welcome)
}

test "the page fits a phone, either way up" {
  (width, height) = each((360, 640), (844, 390))
  tab = open_tab("/")
  tab.resize(width, height)
  expect not tab.overflows_horizontally(css("html"))
  button = tab.bounding_box("Set off")
  expect button.y + button.height < tab.bounding_box(css(".dashboard")).y
}

test "nothing that a person does at random makes the page panic" {
  set_time_limit(4m)
  tab = set_off(desktop)
  tab.run_random_steps(40)
}

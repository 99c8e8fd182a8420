import test_tabs { BrowserTab, css, role }
import ./playing { coast_to_picnic, make_crocodile, make_finer_crocodile, set_off, small }

with test_tabs

const granted = "You granted the wish."
const close = "You made a close likeness."
const alone = "You flew alone."
const not_close = "Reach 84% for a close likeness."
const not_alone = "Hide the trail all the way to fly alone."

fn check_stars(tab: BrowserTab, earned: [Text], others: [Text]) {
  expect tab.texts(css(".earnings .earned")) == earned
  expect tab.texts(css(".earnings li:not(.earned)")) == others
  expect tab.count(css(".earnings .star.lit")) == earned.size
  expect tab.count(role(:img, "Earned")) == earned.size
}

test "the rough crocodile earns one star with the trail on, and the card says what the others take" {
  set_time_limit(120s)
  tab = set_off(small)
  make_crocodile(tab)
  expect tab.texts(css("figcaption"))[0] == "Your cloud 72% crocodile"
  check_stars(tab, [granted], [not_close, not_alone])

  tab.click("Trail")
  check_stars(tab, [granted], [not_close, not_alone])
}

test "it earns two with the trail hidden before Set off, which showing it at the picnic can't undo" {
  set_time_limit(120s)
  tab = set_off(small, shows_trail: false)
  make_crocodile(tab)
  check_stars(tab, [granted, alone], [not_close])
  tab.click("Trail")
  check_stars(tab, [granted, alone], [not_close])

  // But the next try sets off with it.
  tab.click("Try again")
  tab.click("Trail")
  make_crocodile(tab)
  check_stars(tab, [granted], [not_close, not_alone])
}

test "a peek at the trail costs a star, even during a pause, and Try again begins afresh" {
  set_time_limit(4m)
  is_paused = each(true, false)
  tab = set_off(small, shows_trail: false)
  if is_paused { tab.click("Pause") }
  tab.click("Trail")
  tab.click("Trail")
  if is_paused { tab.click("Carry on") }
  make_crocodile(tab)
  check_stars(tab, [granted], [not_close, not_alone])

  tab.click("Try again")
  make_crocodile(tab)
  check_stars(tab, [granted, alone], [not_close])
}

test "a close likeness that's flown alone earns all three, and a missed wish shows none" {
  set_time_limit(4m)
  tab = set_off(small, shows_trail: false)
  make_finer_crocodile(tab, 87)
  check_stars(tab, [granted, close, alone], [])

  tab.click("Try again")
  coast_to_picnic(tab)
  expect tab.count(css(".earnings")) == 0
}

test "with the trail on, 84% is a close likeness and 83% isn't" {
  set_time_limit(4m)
  tab = set_off(small)
  make_finer_crocodile(tab, 84)
  check_stars(tab, [granted, close], [not_alone])
  tab.click("Try again")
  make_finer_crocodile(tab, 83)
  check_stars(tab, [granted], [not_close, not_alone])
}

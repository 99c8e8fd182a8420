import test_tabs { BrowserTab, css, wait }
import ./playing {
  arrive, canvas, coast_to_picnic, color_at, desktop, drift_on, has_long_tail, make_crocodile,
  phone, set_off, small,
}

with test_tabs

test "a crocodile grants the wish, and drifts on with the same puffs toward another" {
  set_time_limit(120s)
  tab = set_off(desktop)
  make_crocodile(tab)
  expect tab.texts(css(".picnic hgroup")) == ["Picnic 1 of 5 “A crocodile!”"]
  expect tab.is_visible("Everyone agrees, and it's just what Mina hoped for.")
  expect tab.count(css(".stop.granted")) == 1

  ledger = tab.texts(css("#ledger"))
  tab.click("Drift on")
  drift_on(tab)
  expect tab.texts(css("#ledger")) == ledger
  expect tab.has_text(css("#wish"), "Otto hopes for")
  expect tab.texts(css("#wish b")) != ["a crocodile"]
  expect tab.texts(css("#called b")) == ["a crocodile"]
}

test "a rabbit disappoints, and trying again overrides a Drift on that's still waiting" {
  set_time_limit(120s)
  tab = set_off(desktop)
  coast_to_picnic(tab)
  expect tab.texts(css(".picnic h2")) == ["“A rabbit!”"]
  expect tab.is_visible("Everyone agrees, but Mina was hoping for a crocodile.")
  expect tab.texts(css("figcaption"))
    == ["Your cloud 27% crocodile", "The trial flight 94% crocodile"]
  expect not has_long_tail(tab, "figure:first-child canvas")
  expect has_long_tail(tab, "figure:last-child canvas")
  expect tab.count(css(".stop.missed")) == 1

  tab.click("Drift on")
  tab.click("Try again")
  expect tab.count(css(".stop.missed")) == 0
  make_crocodile(tab)
  wait(50s)
  expect tab.texts(css(".picnic hgroup")) == ["Picnic 1 of 5 “A crocodile!”"]
}

test "a Drift on that's still waiting doesn't set off behind the gallery" {
  set_time_limit(120s)
  tab = set_off(desktop)
  coast_to_picnic(tab)
  tab.click("Drift on")
  tab.click("Gallery")
  wait(50s)
  tab.click("Close")
  expect tab.is_visible("Picnic 1 of 5")
  drift_on(tab)
}

test "wherever the keyboard puts the focus in a picnic's first second, it stays for just that picnic" {
  set_time_limit(4m)
  tab = set_off(small)
  for (keys, place) in [
    ("shift+tab shift+tab", "Album"),
    ("shift+tab shift+tab shift+tab shift+tab tab", "Gallery"),
    ("shift+tab shift+tab tab", "Try again"),
  ] {
    arrive(tab)
    for key in keys.words() { tab.press(key) }
    expect tab.is_focused(place)
    wait(2s)
    expect tab.is_focused(place)
    tab.click("Try again")
  }

  // Neither those nor a Tab in flight count at the next arrival.
  tab.press("tab")
  arrive(tab)
  tab.click(canvas())
  expect not tab.is_focused("Drift on")
  wait(1s)
  expect tab.is_focused("Drift on")
}

test "a gallery that's opened in a picnic's first second keeps the focus" {
  set_time_limit(120s)
  tab = set_off(phone)
  arrive(tab)
  tab.tap("Gallery")
  wait(1500ms)
  expect tab.is_focused("Close")
}

// Counts the runs of paper over the children's heads that have some scenery between them.
fn count_bubbles(tab: BrowserTab) -> Int {
  var bubbles = 0, was_paper = false
  for ahead in -260..270 by 4 {
    is_paper = [63.0, 52.0, 43.0, 84.0, 105.0].any(height => {
      color = color_at(tab, F64(ahead), height)
      color.r > 250 and color.g > 245 and color.b < 245
    })

    if is_paper and not was_paper { bubbles += 1 }
    was_paper = is_paper
  }

  bubbles
}

test "at a missed picnic, sky shows between two shouts of a long name, and before the daydream" {
  set_time_limit(4m)
  tab = set_off(desktop)
  make_crocodile(tab)
  drift_on(tab)
  coast_to_picnic(tab)
  expect tab.texts(css(".picnic h2")) == ["“A crocodile!”"] and tab.count(css(".stop.missed")) == 1
  for (width, height) in [(1280, 800), (390, 800)] {
    tab.resize(width, height)
    wait(250ms)
    expect count_bubbles(tab) == 3
  }
}

test "the children squint at a whale that's 46% alike, and agree on one that's 52%" {
  set_time_limit(4m)
  (arrow, percent, lead) = each(("up", 46, "They have to squint"), ("down", 52, "Everyone agrees"))
  tab = set_off(phone)
  tab.key_down("space")
  tab.key_down(arrow)
  arrive(tab)
  expect tab.texts(css("#called p")) == ["The children see a whale", "{percent}% alike"]
  expect tab.texts(css(".picnic h2")) == ["“A whale!”"]
  expect tab.is_visible("{lead}, but Mina was hoping for a crocodile.")
}

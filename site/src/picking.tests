import test_tabs { BrowserTab, becomes_true, css, in_row, role, wait }
import ./playing {
  ask_for, coast_to_picnic, drift_on, empty_album, has_pick, is_in_view, make_crocodile, next_line,
  one_crocodile, open_game, phone, puff_to_picnic, read_album, set_off, small,
}

with test_tabs

const ask = "Ask for this next"
const asking = "Asking the wind…"

// Opens the album for long enough to see which places have no button.
fn barred(tab: BrowserTab) -> List<Text> {
  tab.click("Album")
  names = tab.texts(css(".album li:not(:has(button)) b"))
  expect tab.count(role(:button, ask)) == 12 - names.size
  tab.click("Close")
  names
}

fn comes_to_say(tab: BrowserTab, line: Str) -> Bool {
  next_line(tab) == [asking] and becomes_true(10s, () => next_line(tab) == [line])
}

fn wish(tab: BrowserTab) -> Text { tab.texts(css("#wish p"))[0] }

// All that the page says about the cloud and this picnic.
fn standing(tab: BrowserTab) -> List<Text> {
  tab.texts(css(".picnic > :not(footer), .dashboard, .route"))
}

test "asking for the swan makes it the next wish, for one leg, and changes nothing else" {
  set_time_limit(4m)
  tab = set_off(small)
  make_crocodile(tab)
  before = standing(tab)
  expect barred(tab) == ["crocodile"] and next_line(tab).is_empty()
  ask_for(tab, "swan")
  expect not tab.is_visible(role(:dialog)) and comes_to_say(tab, "Next, Otto hopes for a swan.")
  expect standing(tab) == before and read_album(tab) == one_crocodile(72, 1)
  expect tab.texts(css("figcaption"))[0] == "Your cloud 72% crocodile"
  expect tab.is_visible("New in your album")
  expect tab.count(css(".picnic .star.lit")) == 1 and tab.texts(css("#ledger p")) == ["62 puffs"]

  // A pick that's ready leaves nothing to wait for.
  tab.click("Drift on")
  expect wish(tab) == "Otto hopes for a swan"

  coast_to_picnic(tab)
  expect tab.is_visible("Everyone agrees, but Otto was hoping for a swan.")
  expect next_line(tab).is_empty() and not tab.is_visible("Surprise me")
  expect barred(tab) == ["crocodile", "swan"]
}

test "the cloud's name has no button, and there are none away from the first four picnics" {
  set_time_limit(6m)
  tab = open_game(small)
  expect barred(tab).size == 12
  tab.click("Set off")
  puff_to_picnic(tab)
  expect barred(tab) == ["crocodile", "dinosaur"]

  tab.click("Try again")
  wait(1s)
  expect barred(tab).size == 12
  tab.click("Try again")
  coast_to_picnic(tab)
  for (animal, line) in [
    ("elephant", "Otto hopes for an elephant"),
    ("whale", "Priya hopes for a whale"),
    ("swan", "Kofi hopes for a swan"),
    ("dove", "Juniper hopes for a dove"),
  ] {
    ask_for(tab, animal)
    expect comes_to_say(tab, "Next, {line}.")
    tab.click("Drift on")
    expect wish(tab) == line
    coast_to_picnic(tab)
  }

  expect tab.is_visible("Picnic 5 of 5") and barred(tab).size == 12
  tab.click("Open the flipbook")
  expect barred(tab).size == 12
}

test "a later pick replaces an earlier one, ready or not, and Drift on waits for it" {
  set_time_limit(4m)
  tab = set_off(small)
  make_crocodile(tab)
  ask_for(tab, "swan")
  if each(false, true) { expect comes_to_say(tab, "Next, Otto hopes for a swan.") }
  ask_for(tab, "dove")
  tab.click("Drift on")
  expect next_line(tab) == [asking] and tab.attribute("Drift on", "aria-busy") == "true"
  expect becomes_true(10s, () => tab.is_visible("Puff up"))
  expect wish(tab) == "Otto hopes for a dove"
}

test "a pick lasts through Try again, and through emptying the album" {
  set_time_limit(4m)
  tab = set_off(small)
  make_crocodile(tab)
  ask_for(tab, "whale")
  expect comes_to_say(tab, "Next, Otto hopes for a whale.")
  tab.click("Try again")
  make_crocodile(tab)
  expect becomes_true(9s, () => next_line(tab) == ["Next, Otto hopes for a whale."])

  tab.click("Album")
  tab.click("Empty the album")
  tab.click("Empty it")
  tab.click("Close")
  expect read_album(tab) == empty_album and next_line(tab) == ["Next, Otto hopes for a whale."]

  // All that took less than the card's first second.
  expect tab.is_disabled("Drift on")
  wait(1s)
  tab.click("Drift on")
  expect wish(tab) == "Otto hopes for a whale"
}

test "a pick is dropped if the second try arrives as that very animal" {
  set_time_limit(4m)
  tab = set_off(small)
  coast_to_picnic(tab)
  ask_for(tab, "dinosaur")
  expect comes_to_say(tab, "Next, Otto hopes for a dinosaur.")
  tab.click("Try again")
  puff_to_picnic(tab)
  expect tab.texts(css(".picnic h2")) == ["“A dinosaur!”"] and next_line(tab).is_empty()
  drift_on(tab)
  expect wish(tab).starts_with("Otto hopes for")
  expect wish(tab) is not "Otto hopes for a dinosaur" | "Otto hopes for a crocodile"
}

test "Surprise me drops a pick, ready or not, and the wish is the one that it would have been" {
  set_time_limit(4m)
  tab = set_off(small)
  make_crocodile(tab)
  wait(1s)
  if each(false, true) {
    ask_for(tab, "swan")
    expect comes_to_say(tab, "Next, Otto hopes for a swan.") and has_pick(tab)
    tab.click("Surprise me")
    expect not has_pick(tab)

    ask_for(tab, "dove")
    tab.click("Drift on")
    expect next_line(tab) == [asking] and has_pick(tab)
    tab.click("Surprise me")
    expect not has_pick(tab) and becomes_true(60s, () => tab.is_visible("Puff up"))
  } else {
    drift_on(tab)
  }

  // A test's random numbers are the same on every run.
  expect wish(tab) == "Otto hopes for a tortoise"
}

test "a pick can be made, dropped and flown to with the keys alone" {
  set_time_limit(4m)
  key = each("enter", "space")
  tab = set_off(small)
  coast_to_picnic(tab)
  for is_kept in [false, true] {
    tab.press_in("Album", key)
    for _ in 0..2 { tab.press("tab") }
    expect tab.is_focused(in_row("swan", ask))
    expect tab.texts(css("#{tab.attribute(in_row("swan", ask), "aria-describedby") else ""}"))
      == ["swan"]
    tab.press(key)
    expect comes_to_say(tab, "Next, Otto hopes for a swan.") and tab.is_focused("Drift on")
    if is_kept { break }
    for _ in 0..2 { tab.press("shift+tab") }
    tab.press(key)
    expect not has_pick(tab) and tab.is_focused("Drift on")
    expect tab.attribute("Drift on", "aria-busy") == "false"
  }

  tab.press(key)
  expect wish(tab) == "Otto hopes for a swan"
}

test "a pick isn't saved, and another tab knows nothing of it" {
  set_time_limit(4m)
  (tab, other) = (set_off(small), set_off(small))
  coast_to_picnic(tab)
  ask_for(tab, "swan")
  expect comes_to_say(tab, "Next, Otto hopes for a swan.") and not has_pick(other)
  ask_for(other, "dove")
  expect comes_to_say(other, "Next, Otto hopes for a dove.")
  expect next_line(tab) == ["Next, Otto hopes for a swan."]
  expect tab.stored_keys(:local).is_empty() and tab.stored_keys(:session).is_empty()
}

test "the album's buttons and a card with a pick fit a phone, or a low window" {
  set_time_limit(4m)
  tab = set_off(phone)
  make_crocodile(tab)
  for (width, height) in [(390, 800), (360, 640), (844, 390), (1280, 640), (1280, 730)] {
    tab.resize(width, height)
    tab.tap("Album")
    expect not tab.overflows_horizontally(css("html, .album, .album li, .album button"))
    tab.tap(in_row("dove", ask))
    expect comes_to_say(tab, "Next, Otto hopes for a dove.")
    expect not tab.overflows_horizontally(css("html, .picnic, .next-wish"))
    expect tab.count(css(".picnic button")) == 3
    expect is_in_view(tab, css(".picnic button, .next-wish, .earnings li"), width, height)

    // The stars are above the new line, and the buttons are above the dashboard.
    (stars, button) = (tab.bounding_box(css(".earnings")), tab.bounding_box("Drift on"))
    expect stars.y + stars.height <= tab.bounding_box(css(".next-wish")).y
    expect button.y + button.height <= tab.bounding_box(css(".dashboard")).y
  }
}

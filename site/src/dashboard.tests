import test_tabs { BrowserTab, css, open_tab, wait }
import ./playing {
  arrive, color_at, desktop, drift_on, is_in_view, make_crocodile, phone, puff_to_last_picnic,
  set_off, steer,
}
import ./rules/animals { Animal }
import ./rules/journey { Journey }
import ./rules/silhouettes

with test_tabs

// The number that each match begins with.
fn figures(tab: BrowserTab, selector: Str) -> List<Int> {
  tab.texts(css(selector)).map(text => text.replace("−", "-").to_int() else panic("not a number"))
}

test "the dashboard begins with the wish, the rabbit and an empty ledger" {
  tab = open_tab("/")
  outline = Journey(1).flight.outline()
  (crocodile, rabbit) = (naming.likeness(outline, :crocodile), naming.likeness(outline, :rabbit))
  expect crocodile < 30 and rabbit > 95
  expect tab.texts(css("#wish p")) == ["Mina hopes for a crocodile", "{crocodile}% alike"]
  expect tab.texts(css("#called p")) == ["The children see a rabbit", "{rabbit}% alike"]
  expect tab.texts(css("#ledger")) == ["64 puffs 64 at dawn +0 billowed −0 merged −0 rained"]
}

fn aspect(tab: BrowserTab, selector: Str) -> F64 {
  box = tab.bounding_box(css(selector))
  box.width / box.height
}

test "the wish has the long silhouette, and the name has the tall one" {
  tab = open_tab("/")
  expect aspect(tab, "#wish polygon") > 3.0 and aspect(tab, "#called polygon") < 1.0
}

test "after a flight, the ledger's lines add up, and the scores are the picnic's" {
  set_time_limit(120s)
  tab = set_off(desktop)
  make_crocodile(tab)
  [dawn, billowed, merged, rained] = figures(tab, "#ledger span") else panic("four lines")
  expect billowed > 0 and rained < -30 < merged < 0
  expect figures(tab, "#ledger b") == [dawn + billowed + merged + rained]
  expect tab.texts(css(".agreed #called b")) == ["a crocodile"]

  percent = tab.texts(css("#wish .likeness")).join("").replace(" alike", "")
  expect tab.texts(css("#called .likeness")) == ["{percent} alike"]
  expect tab.texts(css("figcaption"))[0] == "Your cloud {percent} crocodile"
}

test "the ledger shows every gain and every loss, and not just their balance" {
  set_time_limit(120s)
  tab = set_off(phone)
  tab.key_down("space")
  arrive(tab)
  expect tab.texts(css("#ledger")) == ["81 puffs 64 at dawn +65 billowed −48 merged −0 rained"]
}

fn expect_whole_ledger(tab: BrowserTab, width: Int, height: Int) {
  tab.resize(width, height)
  expect not tab.overflows_horizontally(css("html"))
  expect tab.texts(css("#ledger :is(p, li)")).size == 5
  expect is_in_view(tab, css("#ledger :is(p, li)"), width, height)
  expect not tab.overflows_horizontally(css("#ledger, #ledger :is(p, li)"))
}

test "the whole ledger shows on a small screen, at dawn and at the end of a puffed-up day" {
  set_time_limit(6m)
  tab = set_off(phone)
  if each(false, true) { puff_to_last_picnic(tab) }
  for (width, height) in [(610, 530), (640, 360), (667, 375), (700, 600)] {
    expect_whole_ledger(tab, width, height)
  }
}

// Each layout is tightest just as it begins, so the steps land on 608 and 896.
test "at every width, the page fits and nothing in the dashboard spills out of its place" {
  set_time_limit(6m)
  tab = set_off(phone)
  puff_to_last_picnic(tab)
  for height in [360, 800] {
    for width in 320..1200 by 16 {
      expect_whole_ledger(tab, width, height)
      expect not tab.overflows_horizontally(css(".top-bar, .dashboard, .dashboard section"))
    }
  }
}

test "the trail has a gold bar where the trial flight puffed up, and can be hidden" {
  tab = set_off(desktop)
  wait(2s)
  expect color_at(tab, 700.0, 400.0).b < 100 and color_at(tab, 400.0, 400.0).b > 200
  tab.click("Trail")
  wait(250ms)
  expect color_at(tab, 700.0, 400.0).b > 200
}

test "the wish is laid over the cloud in red dashes" {
  tab = set_off(desktop)
  wait(1s)
  snout = silhouettes.of(:crocodile)[..6].map(at => color_at(tab, at.x, 360.0 + at.y))
  expect snout.any(color => color.r > color.b + 60)
}

// Dashes have gaps, so only some of the points on their outline are red.
fn is_dashed(tab: BrowserTab, animal: Animal, height: F64) -> Bool {
  colors = silhouettes.of(animal).map(at => color_at(tab, at.x, height + at.y))
  colors.count(color => color.r > color.b + 60) > colors.size / 3
}

test "on the next leg, the dashes are of the next wish" {
  set_time_limit(120s)
  tab = set_off(desktop)
  make_crocodile(tab)
  drift_on(tab)
  steer(tab, 400.0)
  wait(1500ms)
  hoped_for = tab.texts(css("#wish b")).join("")
  wish = Animal.all.first_where(animal => animal.phrase() == hoped_for) else panic("no such animal")
  expect is_dashed(tab, wish, 400.0) and not is_dashed(tab, :crocodile, 400.0)
}

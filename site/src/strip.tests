// A person aims at where a symbol was, so these tests point at places, and not at elements.
import test_tabs { BoundingBox, BrowserTab, css, open_tab, wait }
import ./reading { choose, open_with }

with test_tabs

fn places(tab: BrowserTab, selector: Str) -> List<BoundingBox> {
  wait(300ms)
  tab.bounding_boxes(css(selector))
}

fn aim_at(tab: BrowserTab, place: BoundingBox) {
  page = tab.bounding_box(css(".app"))
  (x, y) = (place.x + place.width / 2.0, place.y + place.height / 2.0)
  tab.point_at(css(".app"), x - page.x, y - page.y)
}

fn click_at(tab: BrowserTab, place: BoundingBox) {
  aim_at(tab, place)
  tab.pointer_down()
  tab.pointer_up()
}

fn drag_over(tab: BrowserTab, path: [BoundingBox]) {
  aim_at(tab, path[0])
  tab.pointer_down()
  for place in path[1..] { aim_at(tab, place) }
  tab.pointer_up()
}

fn expect_selected(tab: BrowserTab, from: Int, to: Int) {
  expect tab.count(css(".symbol[aria-pressed=true]")) == to - from
  expect tab.count(css(".glow")) == to - from
  for at in from..to {
    expect tab.attribute(css("#symbol-{at}"), "aria-pressed") == "true"
  }
}

fn open_torus_link() -> BrowserTab {
  tab = open_tab("/")
  tab.resize(1366, 768)
  tab.set_reduced_motion(true)
  choose(tab, "Torus link T(4, 6)")
  tab
}

test "a drag in a strip of two rows selects what it passes over, and nothing moves" {
  tab = open_torus_link()
  symbols = places(tab, ".symbol")
  drag_over(tab, symbols[..3])
  expect_selected(tab, 0, 3)
  expect tab.texts(css(".offer strong, .offer small")) == ["Swap far crossings", "symbols 3–4"]
  expect places(tab, ".symbol") == symbols
  tab.press("escape")
  expect_selected(tab, 0, 0)
  expect places(tab, ".symbol") == symbols
}

test "picking crossings above a strip of two rows moves none of them" {
  tab = open_torus_link()
  crossings = places(tab, ".target")
  for place in crossings[..3] { click_at(tab, place) }
  expect_selected(tab, 0, 3)
  expect places(tab, ".target") == crossings
}

test "clicks select the symbols that stood there before the first click" {
  tab = open_with("(s1 s2)^9")
  for place in places(tab, ".symbol")[..3] { click_at(tab, place) }
  expect_selected(tab, 0, 3)
  expect tab.texts(css(".offer strong, .offer small")) == ["Braid relation", "symbols 1–3"]
}

test "a drag selects just three in a large window, and in the longest word" {
  set_time_limit(120s)
  (text, width, height) = each(("(s1 s2)^20", 1920, 1080), ("(s1 s2)^150", 1366, 768))
  tab = open_with(text)
  tab.resize(width, height)
  drag_over(tab, places(tab, ".symbol")[..3])
  expect_selected(tab, 0, 3)
}

// A person aims at where a symbol was, so these tests point at places, and not at elements.
import random
import test_tabs { BoundingBox, BrowserTab, css, open_tab, wait }
import ./page_helpers { choose, open_with }

with test_tabs

fn places(tab: BrowserTab, selector: Str) -> List<BoundingBox> {
  wait(300ms)
  tab.bounding_boxes(css(selector))
}

fn aim_at(tab: BrowserTab, place: BoundingBox) {
  page = tab.bounding_box(css(".app"))
  (x, y) = (place.x + place.width / 2.0, place.y + place.height / 2.0)
  tab.point_at(css(".app"), x - page.x, y - page.y)
}

fn click_at(tab: BrowserTab, place: BoundingBox) {
  aim_at(tab, place)
  tab.pointer_down()
  tab.pointer_up()
}

fn drag_over(tab: BrowserTab, path: [BoundingBox]) {
  aim_at(tab, path[0])
  tab.pointer_down()
  for place in path[1..] { aim_at(tab, place) }
  tab.pointer_up()
}

fn expect_selected(tab: BrowserTab, from: Int, to: Int) {
  expect tab.count(css(".symbol[aria-pressed=true]")) == to - from
  expect tab.count(css(".glow")) == to - from
  for at in from..to {
    expect tab.attribute(css("#symbol-{at}"), "aria-pressed") == "true"
  }
}

fn open_torus_link() -> BrowserTab {
  tab = open_tab("/")
  tab.resize(1366, 768)
  tab.set_reduced_motion(true)
  choose(tab, "Torus link T(4, 6)")
  tab
}

test "a drag in a strip of two rows selects what it passes over, and nothing moves" {
  tab = open_torus_link()
  symbols = places(tab, ".symbol")
  drag_over(tab, symbols[..3])
  expect_selected(tab, 0, 3)
  expect tab.texts(css(".offer strong, .offer small")) == ["Swap far crossings", "symbols 3–4"]
  expect places(tab, ".symbol") == symbols
  tab.press("escape")
  expect_selected(tab, 0, 0)
  expect places(tab, ".symbol") == symbols
}

test "picking crossings above a strip of two rows moves none of them" {
  tab = open_torus_link()
  crossings = places(tab, ".target")
  for place in crossings[..3] { click_at(tab, place) }
  expect_selected(tab, 0, 3)
  expect places(tab, ".target") == crossings
}

test "clicks select the symbols that stood there before the first click" {
  tab = open_with("(s1 s2)^9")
  for place in places(tab, ".symbol")[..3] { click_at(tab, place) }
  expect_selected(tab, 0, 3)
  expect tab.texts(css(".offer strong, .offer small")) == ["Braid relation", "symbols 1–3"]
}

test "a drag selects just three in a large window, and in the longest word" {
  set_time_limit(120s)
  (text, width, height) = each(("(s1 s2)^20", 1920, 1080), ("(s1 s2)^150", 1366, 768))
  tab = open_with(text)
  tab.resize(width, height)
  drag_over(tab, places(tab, ".symbol")[..3])
  expect_selected(tab, 0, 3)
}

// Those that the pointer can reach without scrolling, counting from 0.
fn within_reach(tab: BrowserTab, boxes: [BoundingBox], frame: Str, height: Int) -> List<Int> {
  outer = tab.bounding_box(css(frame))
  (top, bottom) = (max(outer.y, 0.0), min(outer.y + outer.height, F64(height)))
  List.filled_by(boxes.size, at => at).filter(at => {
    (x, y) = (boxes[at].x + boxes[at].width / 2.0, boxes[at].y + boxes[at].height / 2.0)
    top < y < bottom and outer.x < x < outer.x + outer.width
  })
}

// A narrow page is scrolled as far as leaves `selector` in view. At the page's end, whatever made
// it shorter would move all of it.
fn scroll_down_to(tab: BrowserTab, selector: Str) {
  tab.scroll_by(css(".bench h2"), 0.0, -5000.0)
  tab.scroll_by(css("h1"), 0.0, places(tab, selector)[0].y)
}

test "whatever the word, window and language, what's pointed at is selected and nothing moves" {
  set_time_limit(300s)
  (width, height, is_english) = each(
    (1920, 1080, true),
    (1366, 768, true),
    (960, 680, false),
    (800, 1000, false),
    (390, 900, true),
    (320, 640, false),
  )
  var rng = random.new(width)
  tab = open_tab("/")
  if not is_english { tab.click("Tiếng Việt") }
  tab.resize(width, height)

  // These have no rewrites, a few, and many, in one row of the strip or more than it can show.
  for text in ["s1^4", "(s1 s2)^3", "(s1 s3')^9", "(s1 s2 s1 s4)^20"] {
    tab.type(css("textarea"), text)
    symbols = places(tab, ".symbol")
    tab.press("shift+home")
    expect places(tab, ".symbol") == symbols
    expect_selected(tab, 0, symbols.size)

    scroll_down_to(tab, ".bench")
    expect_drags_to_select(tab, height, edit rng)
    scroll_down_to(tab, ".easel")
    expect_picks_to_select(tab, height, edit rng)
  }
}

test "quick picks of crossings that are close together don't zoom, though a double click does" {
  tab = open_with("(s1 s2)^20")
  tab.click("Show all")
  crossings = places(tab, ".target")
  for place in crossings[4..7] { click_at(tab, place) }
  expect places(tab, ".target") == crossings
  expect_selected(tab, 4, 7)
  wait(1s)
  for _ in 0..2 { click_at(tab, crossings[20]) }
  expect places(tab, ".target")[20].width > 1.9 * crossings[20].width
}

fn expect_drags_to_select(tab: BrowserTab, height: Int, edit rng: random.Rng) {
  symbols = places(tab, ".symbol")
  reach = within_reach(tab, symbols, ".strip", height)
  for round in 0..3 {
    if round == 1 { tab.press("escape") } else { click_at(tab, places(tab, ".bench .icon")[0]) }
    expect places(tab, ".symbol") == symbols
    expect_selected(tab, 0, 0)

    // A drag may overshoot, or come back to where it began.
    path = List.filled_by(round + 1, _ => reach[rng.below(reach.size)])
    (from, to) = (path[0], if round == 2 { path[0] } else { path[round] })
    drag_over(tab, (path + [to]).map(at => symbols[at]))
    expect places(tab, ".symbol") == symbols
    expect_selected(tab, min(from, to), max(from, to) + 1)
  }
}

fn expect_picks_to_select(tab: BrowserTab, height: Int, edit rng: random.Rng) {
  tab.press("escape")
  (symbols, crossings) = (places(tab, ".symbol"), places(tab, ".target"))

  // The first and the last may be under the arrows at the drawing's edges.
  reach = within_reach(tab, crossings, ".easel", height)
  from = reach[1 + rng.below(reach.size - 3)]
  for at in from..from + 2 { click_at(tab, crossings[at]) }
  expect places(tab, ".target") == crossings and places(tab, ".symbol") == symbols
  expect_selected(tab, from, from + 2)
}

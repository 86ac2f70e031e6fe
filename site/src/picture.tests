import test_tabs { BoundingBox, BrowserTab, css, wait }
import ./page_helpers { open_at, open_with }

with test_tabs

const long = "(s1 s2^-1)^20"

fn is_inside(box: BoundingBox, frame: BoundingBox) -> Bool {
  is_across = frame.x <= box.x and box.x + box.width <= frame.x + frame.width
  is_across and frame.y <= box.y and box.y + box.height <= frame.y + frame.height
}

// The crossings that are wholly in the frame, counting from 1.
fn in_view(tab: BrowserTab) -> List<Int> {
  wait(300ms)
  (frame, crossings) = (tab.bounding_box(css(".easel")), tab.bounding_boxes(css(".target")))
  numbers(1, crossings.size).filter(number => is_inside(crossings[number - 1], frame))
}

fn numbers(first: Int, last: Int) -> List<Int> {
  List.filled_by(last - first + 1, at => first + at)
}

// The size of the labels' type on the screen. A crossing's target is 52 units wide.
fn type_size(tab: BrowserTab) -> F64 {
  units = tab.attribute(css(".picture"), "font-size")?.to_float() else panic("it has a font size")
  units * tab.bounding_box(css(".target:last-of-type")).width / 52.0
}

test "a long braid starts readable at its left end, and Show all shows all of it" {
  tab = open_with(long)
  expect in_view(tab) == numbers(1, 8) and type_size(tab) >= 11.0
  expect tab.bounding_box(css(".symbol-label:first-of-type")).height >= 11.0
  tab.click("Show all")
  expect in_view(tab) == numbers(1, 40)
  tab.type("Braid words", "(s1 s2)^3")
  expect in_view(tab) == numbers(1, 6)
}

test "on any screen, a straight braid of any length starts with readable labels" {
  set_time_limit(120s)
  (width, height) = each((1280, 800), (960, 680), (390, 800), (320, 640))
  tab = open_at(width, height, "s1")
  for text in ["(s1 s2)^3", "s1^10", "s1^11", "s1^12 s11", "s1^300", "s1^299 s11"] {
    tab.type("Braid words", text)
    expect in_view(tab).first() == 1 and type_size(tab) >= 11.0
    frame = tab.bounding_box(css(".easel"))
    expect is_inside(tab.bounding_box(css(".symbol-label:first-of-type")), frame)
    expect is_inside(tab.bounding_box(css(".tag.ink-0")), frame)
  }
}

test "a short braid is shown whole, on a phone too, and on however many strands" {
  set_time_limit(120s)
  (width, height) = each((1280, 800), (1280, 680), (390, 800))
  tab = open_at(width, height, long)
  for text in ["(s1 s2)^3", "(s1 s11)^3"] {
    tab.type("Braid words", text)
    expect in_view(tab) == numbers(1, 6)
  }
}

test "a closed braid is shown whole, and starts at its left end again when it's opened" {
  set_time_limit(120s)
  tab = open_with(long)
  tab.set_reduced_motion(true)
  tab.click("Join the ends")
  expect in_view(tab) == numbers(1, 40)
  tab.click("Open the ends")
  expect in_view(tab) == numbers(1, 8)
}

test "a short braid that has been enlarged stays so from line to line" {
  tab = open_with("s1^4\ns1^5")
  tab.click("Zoom in")
  tab.click("Previous line")
  expect in_view(tab) == [2, 3]
}

fn expect_first_lit_in_view(tab: BrowserTab) {
  wait(300ms)
  glow = tab.bounding_boxes(css(".glow"))[0]
  expect is_inside(glow, tab.bounding_box(css(".easel")))
  expect not tab.bounding_boxes(css(".easel button")).any(button => button.overlaps(glow))
}

test "selecting in the strip brings the crossing into view, and doesn't undo Show all" {
  tab = open_with(long)
  tab.click("σ₂⁻¹ at 40")
  expect_first_lit_in_view(tab)
  expect in_view(tab) == numbers(33, 40)
  tab.click("σ₂⁻¹ at 36")
  expect in_view(tab) == numbers(33, 40)
  tab.click("Show all")
  tab.click("σ₁ at 1")
  expect in_view(tab) == numbers(1, 40)
}

test "selecting text brings its first crossing into view, and so does rewriting there" {
  tab = open_with("s1^30 s1 s3 s2^30\ns1")
  for key in ["up", "end"] { tab.press(key) }
  for _ in 0..8 { tab.press("shift+left") }
  expect_first_lit_in_view(tab)
  expect in_view(tab).has(32) and tab.count(css(".glow")) == 31
  tab.click("σ₁ at 31")
  tab.click(css(".offer"))
  expect tab.texts(css(".stage h2")) == ["Line 2"] and in_view(tab).has(31)
}

test "each corner of the largest braid can be brought into view, on any screen" {
  set_time_limit(120s)
  (width, height) = each((1280, 800), (960, 680), (320, 640))
  tab = open_at(width, height, "s11 s1^148 s11 s1^149 s11")
  for number in [300, 2, 150, 299, 1] {
    tab.click(css("#symbol-{number - 1}"))
    expect_first_lit_in_view(tab)
    expect type_size(tab) >= 11.0
  }
}

test "selecting in an enlarged ring brings the crossing into view too" {
  tab = open_with(long)
  tab.set_reduced_motion(true)
  for button in ["Join the ends", "Zoom in", "Zoom in", "σ₁ at 11"] { tab.click(button) }
  expect_first_lit_in_view(tab)
}

test "the arrows show where there's more, and pan through every crossing" {
  set_time_limit(120s)
  tab = open_with(long)
  expect not tab.is_visible("More to the left")
  var seen = Set.of(in_view(tab))
  while tab.is_visible("More to the right") {
    tab.click("More to the right")
    for number in in_view(tab) { seen.add(number) }
  }

  expect seen.size == 40
  tab.click("More to the left")
  expect in_view(tab).has(32) and tab.is_visible("More to the right")
  tab.click("Show all")
  expect tab.count(css(".more")) == 0
}

test "a long braid can be dragged, and stays where it is while symbols are picked in it" {
  tab = open_with(long)
  tab.click(css(".target:nth-of-type(2)"))
  tab.point_at(css(".easel"), 500.0, 40.0)
  tab.pointer_down()
  for x in [480.0, 100.0] { tab.point_at(css(".easel"), x, 40.0) }
  wait(300ms)
  tab.pointer_up()
  dragged = in_view(tab)
  expect dragged.has(12) and not dragged.has(2)

  // The first circle is the glow.
  tab.key_down("shift")
  tab.click(css(".target:nth-of-type(13)"))
  expect tab.count(css(".glow")) == 11 and in_view(tab) == dragged
}

import test_tabs { BoundingBox, BrowserTab, css, wait }
import ./reading { open_with }

with test_tabs

const long = "(s1 s2^-1)^20"

fn open_at(width: Int, height: Int, text: Str) -> BrowserTab {
  tab = open_with(text)
  tab.resize(width, height)
  wait(100ms)
  tab
}

fn is_inside(box: BoundingBox, frame: BoundingBox) -> Bool {
  is_across = frame.x <= box.x and box.x + box.width <= frame.x + frame.width
  is_across and frame.y <= box.y and box.y + box.height <= frame.y + frame.height
}

// The crossings that are wholly in the frame, counting from 1.
fn in_view(tab: BrowserTab) -> List<Int> {
  wait(300ms)
  (frame, crossings) = (tab.bounding_box(css(".easel")), tab.bounding_boxes(css(".target")))
  numbers(1, crossings.size).filter(number => is_inside(crossings[number - 1], frame))
}

fn numbers(first: Int, last: Int) -> List<Int> {
  List.filled_by(last - first + 1, at => first + at)
}

// The size of the labels' type on the screen. A crossing's target is 52 units wide.
fn type_size(tab: BrowserTab) -> F64 {
  units = tab.attribute(css(".picture"), "font-size")?.to_float() else panic("it has a font size")
  units * tab.bounding_box(css(".target:last-of-type")).width / 52.0
}

test "a long braid starts readable at its left end, and Show all shows all of it" {
  tab = open_with(long)
  expect in_view(tab) == numbers(1, 8) and type_size(tab) >= 11.0
  expect tab.bounding_box(css(".symbol-label:first-of-type")).height >= 11.0
  tab.click("Show all")
  expect in_view(tab) == numbers(1, 40)
  tab.type("Braid words", "(s1 s2)^3")
  expect in_view(tab) == numbers(1, 6)
}

test "on any screen, a straight braid of any length starts with readable labels" {
  set_time_limit(120s)
  (width, height) = each((1280, 800), (960, 680), (390, 800), (320, 640))
  tab = open_at(width, height, "s1")
  for text in ["(s1 s2)^3", "s1^10", "s1^11", "s1^12 s11", "s1^300", "s1^299 s11"] {
    tab.type("Braid words", text)
    expect in_view(tab).first() == 1 and type_size(tab) >= 11.0
    frame = tab.bounding_box(css(".easel"))
    expect is_inside(tab.bounding_box(css(".symbol-label:first-of-type")), frame)
    expect is_inside(tab.bounding_box(css(".tag.ink-0")), frame)
  }
}

test "a short braid is shown whole, on a phone too, and on however many strands" {
  set_time_limit(120s)
  (width, height) = each((1280, 800), (1280, 680), (390, 800))
  tab = open_at(width, height, long)
  for text in ["(s1 s2)^3", "(s1 s11)^3"] {
    tab.type("Braid words", text)
    expect in_view(tab) == numbers(1, 6)
  }
}

test "a closed braid is shown whole, and starts at its left end again when it's opened" {
  set_time_limit(120s)
  tab = open_with(long)
  tab.set_reduced_motion(true)
  tab.click("Join the ends")
  expect in_view(tab) == numbers(1, 40)
  tab.click("Open the ends")
  expect in_view(tab) == numbers(1, 8)
}

test "a short braid that has been enlarged stays so from line to line" {
  tab = open_with("s1^4\ns1^5")
  tab.click("Zoom in")
  tab.click("Previous line")
  expect in_view(tab) == [2, 3]
}

import test_tabs { BrowserTab, css, wait }
import ./band { Point }
import ./page_helpers { crossings_seen, number_in, open_with }
import ./tracing { styled }

with test_tabs

fn open_joined(text: Str) -> BrowserTab {
  tab = open_with(text)
  tab.click("Join the ends")
  wait(1s)
  tab
}

fn inks(tab: BrowserTab) -> List<Int> {
  List.filled_by(4, ink => tab.count(css(".picture .rope.ink-{ink}")))
}

test "an open braid shows its crossings, their sum and where its strands end" {
  tab = open_with("s1 s2^-3")
  expect tab.texts(css(".figures dd")) == ["4", "−2"]
  expect tab.texts(css(".arrivals li")) == ["1 → 3", "2 → 1", "3 → 2"]
}

test "joining the ends colors each loop, and opening them colors each strand again" {
  tab = open_joined("(s1 s2 s3)^2")
  expect tab.name_of(css(".picture")) == "A closed braid of 2 loops with 6 crossings"
  expect tab.texts(css(".loops li")) == ["A strands 1, 3", "B strands 2, 4"]
  expect tab.texts(css(".tag")) == ["A", "B", "A", "B"] and inks(tab) == [2, 2, 0, 0]
  tab.click("Open the ends")
  expect tab.texts(css(".tag")) == ["1", "2", "3", "4"] and inks(tab) == [1, 1, 1, 1]
}

test "the ring has the same crossings as the word" {
  seen = crossings_seen(open_joined("s1^2 s2^-3")).map(it => (it.over, it.under, it.sign))
  expect seen.sorted() == [(0, 1, 1), (1, 0, 1), (1, 2, -1), (2, 1, -1), (2, 1, -1)]
}

test "a change of mind in the middle of joining leaves the braid straight" {
  tab = open_with("s1 s2")
  straight = tab.attribute(css(".picture"), "viewBox")
  tab.click("Join the ends")
  wait(400ms)
  expect tab.attribute(css(".picture"), "viewBox") != straight
  tab.click("Open the ends")
  wait(1s)
  expect tab.attribute(css(".picture"), "viewBox") == straight
}

test "each pair of loops has its linking number" {
  tab = open_joined("s1^2 s2^-6")
  expect tab.texts(css(".facts h2")) == ["3 loops: a link"]
  expect tab.texts(css(".linkings td")) == ["A B", "+1", "A C", "0", "B C", "−3"]
  tab.click("Show where B and C cross")
  expect tab.texts(css(".working p"))
    == ["Their crossings: 0 right-handed and 6 left-handed.", "(0 − 6) ÷ 2 = −3"]
}

test "twelve loops each have a color of their own, and all 66 pairs have a row" {
  set_time_limit(120s)
  tab = open_joined("s1^2 s6^-4 s11^6")
  expect tab.texts(css(".facts h2")) == ["12 loops: a link"]
  expect List.filled_by(12, ink => tab.count(css(".picture .rope.ink-{ink}"))) == [1; 12]
  expect Set.of(List.filled_by(12, ink => styled(".ink-{ink}", "--ink"))).size == 12

  var cells = List<Text>()
  for at, first in "ABCDEFGHIJKL".bytes {
    for second in "ABCDEFGHIJKL".bytes[at + 1..] {
      pair = "{Char(first)} {Char(second)}"
      cells.push(pair)
      cells.push(match pair {
        "A B" => "+1"
        "F G" => "−2"
        "K L" => "+3"
        else => "0"
      })
    }
  }

  expect tab.texts(css(".linkings td")) == cells
}

test "choosing a pair marks just the crossings between its loops" {
  tab = open_joined("s1 s2' s1 s2' s1 s3^2")
  tab.click("Show where A and B cross")
  expect tab.texts(css(".sign")) == ["+", "−", "−", "+"]
  expect tab.texts(css(".sum")) == ["(2 − 2) ÷ 2 = 0"]
  expect tab.count(css(".rope.faded")) == 1

  // Loop A is strand 1, which is counted here as 0, and it meets both of loop B's strands.
  crossings = crossings_seen(tab)
  circled = [1, 2, 3, 4].map(nth => {
    ring = ".sign:nth-of-type({nth}) .ring"
    center = Point { x: number_in(tab, ring, "cx"), y: number_in(tab, ring, "cy") }
    crossings.first_where(it => it.at.minus(center).length() < 8.0).map(it => (it.over, it.under))
  })

  expect circled == [some((0, 1)), some((2, 0)), some((0, 1)), some((2, 0))]

  tab.type("Braid words", "s1^3")
  expect tab.texts(css(".facts h2")) == ["One loop: a knot"]
  expect tab.count(css(".sign")) == 0 and tab.count(css(".rope.faded")) == 0
}

test "nothing is counted for a line that can't be read" {
  tab = open_joined("s1^2 s")
  expect tab.texts(css(".facts")) == ["There's nothing to count until this line can be read."]
}

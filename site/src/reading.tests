// Shared by the tests of the page.
import test_tabs { BrowserTab, css, open_tab }
import ./band { Point }
import ./tracing { Seen, read_crossings }

pub fn open_with(text: Str) -> BrowserTab {
  tab = open_tab("/")
  tab.type("Braid words", text)
  tab
}

// The crossings in the SVG's own paths.
pub fn crossings_seen(tab: BrowserTab) -> List<Seen> {
  count = tab.count(css(".picture .rope"))
  strands = List.filled_by(count, strand => {
    arcs_of(tab.attribute(css(".picture .rope:nth-of-type({count + strand + 1})"), "d") else "")
  })

  read_crossings(strands)
}

// The same from left to right, in words.
pub fn crossings_drawn(tab: BrowserTab) -> List<Text> {
  crossings_seen(tab).sorted_by(it => it.at.x.ordered_bits()).map(it => {
    "{it.over + 1} over {it.under + 1} {if it.sign > 0 { "+" } else { "-" }}"
  })
}

fn arcs_of(path: Str) -> List<List<Point>> {
  path.split('M').list()[1..].map(arc => arc.split('L').list().map(point_of))
}

fn point_of(pair: Str) -> Point {
  [x, y] = pair.split(',').list().filter_map(it => it.to_float()) else panic("{pair} isn't a point")
  Point { x, y }
}

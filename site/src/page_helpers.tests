// Shared by the tests of the page.
import test_tabs { BrowserTab, css, open_tab, role, wait }
import ./band { Point }
import ./tracing { Seen, read_crossings }

// A new tab, in which `text` has been typed over whatever the page opened on. The caret is at its
// end, and the step of typing is still going on.
pub fn open_with(text: Str) -> BrowserTab {
  tab = open_tab("/")
  tab.type("Braid words", text)
  tab
}

// The same in a window of that size.
pub fn open_at(width: Int, height: Int, text: Str) -> BrowserTab {
  tab = open_with(text)
  tab.resize(width, height)
  wait(100ms)
  tab
}

// The same as `open_with`, but the step of typing has ended, so Undo will stop at `text`.
pub fn open_with_step_ended(text: Str) -> BrowserTab {
  tab = open_with(text)
  tab.click(css("h1"))
  tab.press_in("Braid words", "ctrl+end")
  tab
}

// Here the editor is emptied first, so nothing is typed over, and then each key is pressed.
pub fn open_and_key_in(text: Str) -> BrowserTab {
  tab = open_tab("/")
  erase(tab)
  key_in(tab, text)
  tab
}

// Types at the caret, where `BrowserTab.type` would replace everything.
pub fn key_in(tab: BrowserTab, text: Str) {
  for key in text.chars {
    tab.press(match key {
      '\n' => "enter"
      ' ' => "space"
      else => "{key}"
    })
  }
}

pub fn erase(tab: BrowserTab) {
  tab.press_in("Braid words", "ctrl+a")
  tab.press("backspace")
}

// The helpers below work in whichever language a tab is in.
table Language | examples: Str | earlier_work: Str | forget: Str       | agree: Str      | copy_link: Str {
  english      | "Examples"    | "Earlier work"    | "Forget my work"  | "Forget it all" | "Copy link"
  vietnamese   | "Ví dụ"       | "Bài đã làm"      | "Xóa bài của tôi" | "Xóa hết"       | "Chép link"
}

// Each language has a link to the other.
fn language_of(tab: BrowserTab) -> Language {
  if tab.is_visible("Tiếng Việt") { :english } else { :vietnamese }
}

pub fn open_examples(tab: BrowserTab) { tab.click(language_of(tab).examples) }

pub fn choose(tab: BrowserTab, example: Str) {
  open_examples(tab)
  tab.click(role(:menuitem, example))
}

// The captions in Earlier work.
pub fn listed(tab: BrowserTab) -> List<Text> {
  tab.click(language_of(tab).earlier_work)
  captions = tab.texts(css(".sheet-caption"))
  tab.press("escape")
  captions
}

pub fn forget_in(tab: BrowserTab) {
  language = language_of(tab)
  tab.click(language.earlier_work)
  tab.click(role(:menuitem, language.forget))
  tab.click(language.agree)
}

pub fn link_from(tab: BrowserTab) -> Text {
  tab.click(language_of(tab).copy_link)
  "/#{tab.copied()?.cut('#').1 else panic("a link has been copied")}"
}

// Its fragment is {"text":"s3"}.
pub const link_to_s3 = "/#%7B%22text%22%3A%22s3%22%7D"

pub fn number_in(tab: BrowserTab, selector: Str, attribute: Str) -> F64 {
  tab.attribute(css(selector), attribute)?.to_float() else panic("{selector} has no {attribute}")
}

// The crossings in the paths of an <svg>, which has an edge for each strand and then a fill.
pub fn crossings_seen(tab: BrowserTab, svg: Str = ".picture") -> List<Seen> {
  count = tab.count(css("{svg} .rope"))
  strands = List.filled_by(count, strand => {
    arcs_of(tab.attribute(css("{svg} .rope:nth-of-type({count + strand + 1})"), "d") else "")
  })

  read_crossings(strands)
}

// The same from left to right, in words.
pub fn crossings_drawn(tab: BrowserTab, svg: Str = ".picture") -> List<Text> {
  crossings_seen(tab, svg: svg).sorted_by(it => it.at.x.ordered_bits()).map(it => {
    "{it.over + 1} over {it.under + 1} {if it.sign > 0 { "+" } else { "-" }}"
  })
}

fn arcs_of(path: Str) -> List<List<Point>> {
  path.split('M').list()[1..].map(arc => arc.split('L').list().map(point_of))
}

fn point_of(pair: Str) -> Point {
  [x, y] = pair.split(',').list().filter_map(it => it.to_float()) else panic("{pair} isn't a point")
  Point { x, y }
}

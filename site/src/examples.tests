// Earlier work tells an example from a student's own text, in either language.
import test_tabs { BrowserTab, css, open_tab, role }
import ./reading { choose, key_in, listed, open_with }

with test_tabs

fn choose_in_vietnamese(tab: BrowserTab, example: Str) {
  tab.click("Ví dụ")
  tab.click(role(:menuitem, example))
}

fn listed_in_vietnamese(tab: BrowserTab) -> List<Text> { listed(tab, menu: "Bài đã làm") }

test "an example isn't kept after a change of language, either way" {
  set_time_limit(120s)
  tab = open_tab("/")
  tab.click("Tiếng Việt")
  choose_in_vietnamese(tab, "Liên kết Hopf")
  expect listed_in_vietnamese(tab) == []
  tab.click("English")
  expect tab.value("Braid words") == "# Liên kết Hopf\ns1^2"
  choose(tab, "Trefoil knot")
  expect listed(tab) == []
}

fn open_hopf_and_change_language() -> BrowserTab {
  tab = open_tab("/")
  choose(tab, "Hopf link")
  tab.click("Tiếng Việt")
  tab
}

test "an example from the other language isn't kept when it's deleted or typed over" {
  set_time_limit(120s)
  is_typed_over = each(false, true)
  tab = open_hopf_and_change_language()
  tab.reload()
  if is_typed_over {
    tab.press_in("Các từ bện", "ctrl+a")
    key_in(tab, "s3")
  } else {
    tab.press_in("Các từ bện", "ctrl+end")
    for _ in "# Hopf link\ns1^2".chars { tab.press("backspace") }
  }

  expect tab.value("Các từ bện") == if is_typed_over { "s3" } else { "" }
  expect listed_in_vietnamese(tab) == []
}

test "an example from the other language isn't kept by a new tab" {
  set_time_limit(120s)
  first = open_hopf_and_change_language()
  address = first.address()
  first.close()
  tab = open_tab(address)
  expect tab.value("Các từ bện") == "# Hopf link\ns1^2"
  choose_in_vietnamese(tab, "Nút ba lá")
  expect listed_in_vietnamese(tab) == []
}

test "an example that's changed in the other language is kept" {
  set_time_limit(120s)
  tab = open_hopf_and_change_language()
  tab.press_in("Các từ bện", "ctrl+end")
  key_in(tab, " s2")
  choose_in_vietnamese(tab, "Nút ba lá")
  expect listed_in_vietnamese(tab) == ["# Hopf link / s1^2 s2"]
}

test "an example's word is kept under another comment, or under none" {
  set_time_limit(120s)
  text = each("# Bài 1\ns1^2", "s1^2", "# Nút ba lá\ns1^2")
  tab = open_with(text)
  tab.click("Tiếng Việt")
  choose_in_vietnamese(tab, "Nút ba lá")
  expect listed_in_vietnamese(tab) == [text.replace("\n", " / ")]
}

test "the example that a tab starts over on isn't kept when it changes language" {
  set_time_limit(120s)
  (first, second) = (open_tab("/"), open_tab("/"))
  second.click("Tiếng Việt")
  for target in ["Earlier work", "Forget my work", "Forget it all"] { first.click(target) }
  second.click("English")
  expect listed(first) == []
  choose(second, "Hopf link")
  expect listed(first) == [] and listed(second) == []
}

test "a tab that has only changed language doesn't hide the latest work from a new one" {
  set_time_limit(120s)
  untouched = open_tab("/")
  open_with("s2^7").close()
  untouched.click("Tiếng Việt")
  expect open_tab("/").value(css("textarea")) == "s2^7"
}

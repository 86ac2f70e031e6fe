import test_tabs { BrowserTab, css, open_tab, wait }
import ./page_helpers { link_from, open_with }

with test_tabs

test "a link opens the same work for someone else, once, and they can get their own back" {
  set_time_limit(120s)
  sender = open_with("σ₁² # 100% \"đúng\" & +")
  sender.click("Add a strand")
  sender.click("Join the ends")

  friend = open_tab("/", browser: "phone")
  friend.type("Braid words", "s5")
  friend.visit(link_from(sender))
  expect friend.value("Braid words") == "σ₁² # 100% \"đúng\" & +"
  expect friend.texts(css(".facts h2")) == ["3 loops: a link"]
  friend.click("Undo")
  friend.reload()
  expect friend.value("Braid words") == "s5"
}

test "a link works in a browser that has never seen the page" {
  expect open_tab(link_from(open_with("s2")), browser: "phone").value("Braid words") == "s2"
}

test "a link that was cut short changes nothing, and says so" {
  tab = open_with("s1 s2")
  tab.visit(link_from(tab).first_bytes(20))
  expect tab.is_visible("That link is incomplete, so nothing was opened.")
  expect tab.value("Braid words") == "s1 s2"
}

fn link_with(fragment: Str) -> Text { "/#{fragment.percent_encode()}" }

test "a link gives the line on show, the strands and the closure" {
  set_time_limit(120s)
  tab = open_tab(link_with(`{"text":"s1^2\n~ s1^2 s3","strands":3,"line":2,"is_joined":true}`))
  expect tab.texts(css(".stage h2")) == ["Line 2"] and tab.is_visible("4 strands")
  expect tab.texts(css(".step")) == ["Stabilize"]
  expect tab.texts(css(".loops li")) == ["A strand 1", "B strand 2", "C strands 3, 4"]
  expect tab.texts(css(".linkings td:last-child")) == ["+1", "0", "0"]
}

test "a link with too many strands is refused, and one past the last line shows the last" {
  tab = open_with("s5")
  tab.visit(link_with(`{"text":"s1","strands":13}`))
  expect tab.is_visible("That link is incomplete, so nothing was opened.")
  expect tab.value("Braid words") == "s5"
  tab.visit(link_with(`{"text":"s1\ns2","line":99}`))
  expect tab.value("Braid words") == "s1\ns2" and tab.texts(css(".stage h2")) == ["Line 2"]
}

fn open_link_to(text: Str) -> BrowserTab {
  open_tab("/#{json.encode(Kept { text }).percent_encode()}")
}

test "a link that was written on Windows lights the symbol that's selected" {
  tab = open_link_to("s1\r\ns1\r\ns1\r\ns1 s2 s3 s4")
  tab.press_in("Braid words", "ctrl+end")
  tab.press("shift+left")
  wait(100ms)
  expect tab.texts(css(".symbol[aria-pressed=true]")) == ["σ₄"]
}

test "however a link ends its lines, those that are checked are those in the editor" {
  end = each("\r", "\r\n", "\n\r", "\r\r\n", "\n")
  tab = open_link_to("s1 s3 # start{end}s3 s1{end}s2")
  (shown, checked) = (tab.value("Braid words"), tab.texts(css(".line")))
  expect json.decode<Kept>(tab.stored(:tab, "braids") else "").text == shown

  tab.type("Braid words", "")
  tab.type("Braid words", shown)
  expect tab.texts(css(".line")) == checked and checked.size == 3
}

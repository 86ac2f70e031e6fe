// What Earlier work keeps of a text that's cleared from the editor.
import test_tabs { BrowserTab, css, open_tab }
import ./reading { choose, erase, key_in, listed }

with test_tabs

fn write_afresh(text: Str) -> BrowserTab {
  tab = open_tab("/")
  erase(tab)
  key_in(tab, text)
  tab
}

type Way = backspace | delete | erase | type_over | paste_over

// The last two leave `next` in the editor.
fn clear(tab: BrowserTab, way: Way, next: Str) {
  match way {
    :backspace | :delete => {
      tab.press_in("Braid words", if way == :delete { "ctrl+home" } else { "ctrl+end" })
      for _ in tab.value("Braid words").chars { tab.press(way.name) }
    }
    :erase => erase(tab)
    :type_over | :paste_over => {
      tab.press_in("Braid words", "ctrl+a")
      if way == :type_over { key_in(tab, next) } else { tab.paste("Braid words", next) }
    }
  }

  expect tab.value("Braid words") == if way is :type_over | :paste_over { next } else { "" }
}

test "however a derivation is cleared, it's kept whole and alone, with its strands" {
  set_time_limit(180s)
  tab = write_afresh("s1 s2 s1\n= s2 s1 s2")
  tab.click("Add a strand")
  clear(tab, Way.all[each(0..Way.all.size)], "s1^3")
  tab.reload()
  expect listed(tab) == ["s1 s2 s1 / = s2 s1 s2"]
  tab.click("Earlier work")
  tab.click(css("[role=menuitem]", showing: "s1 s2 s1"))
  expect tab.value("Braid words") == "s1 s2 s1\n= s2 s1 s2" and tab.is_visible("4 strands")
}

test "a correction replaces the version before it" {
  tab = write_afresh("s1 s2 s3")
  tab.press("backspace")
  key_in(tab, "1")
  choose(tab, "Hopf link")
  expect listed(tab) == ["s1 s2 s1"]
}

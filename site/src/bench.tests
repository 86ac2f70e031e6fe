import test_tabs { BrowserTab, css, role }
import ./page_helpers { crossings_drawn, open_with }

with test_tabs

fn select(tab: BrowserTab, first: Int, last: Int) {
  for at in first..=last { tab.click(css("#symbol-{at - 1}")) }
}

test "a selection is offered its rewrites, and the one that's chosen becomes an accepted line" {
  tab = open_with("s1 s2 s1 s3 s3' # start")
  select(tab, 1, 5)
  expect tab.texts(css(".offer")) == [
    "Braid relation symbols 1–3 σ₁ σ₂ σ₁ → σ₂ σ₁ σ₂",
    "Swap far crossings symbols 3–4 σ₁ σ₃ → σ₃ σ₁",
    "Cancel inverses symbols 4–5 σ₃ σ₃⁻¹ → e",
  ]
  tab.click(css(".offer", showing: "Swap"))
  expect tab.value("Braid words") == "s1 s2 s1 s3 s3' # start\n= s1 s2 s3 s1 s3^-1"
  expect tab.texts(css(".conclusion")) == ["Lines 1 and 2 are the same braid, by 1 move."]
  expect tab.texts(css(".symbol[aria-pressed=true]")) == ["σ₃", "σ₁"]
}

test "an offer's picture has the colors of the strands that it moves" {
  tab = open_with("s2 s1 s1'")
  select(tab, 2, 3)
  expect [0, 1, 2].map(ink => tab.count(css(".thumbnail .rope.ink-{ink}"))) == [2, 0, 2]
}

test "an offer's picture shows the crossings before and after" {
  tab = open_with("s2 s3 s2'")
  select(tab, 1, 3)
  expect crossings_drawn(tab, svg: ".side:first-child")
    == ["1 over 2 +", "1 over 3 +", "3 over 2 -"]
  expect crossings_drawn(tab, svg: ".side:last-child") == ["3 over 2 -", "1 over 3 +", "1 over 2 +"]
}

test "a selection with no rewrite says so" {
  tab = open_with("s1 s2' s1")
  select(tab, 1, 3)
  expect tab.count(css(".offer")) == 0 and tab.has_text(css(".advice"), "No relation rewrites")
}

test "a pair can be inserted on either side of a selection" {
  (menu, added) = each(("Insert before", "s1 s2^-1 s2 s2"), ("Insert after", "s1 s2 s2^-1 s2"))
  tab = open_with("s1 s2")
  select(tab, 2, 2)
  tab.click(menu)
  tab.click(role(:menuitem, "σ₂⁻¹ σ₂"))
  expect tab.value("Braid words") == "s1 s2\n= {added}"
}

test "a word can be cancelled down to the identity, and built up again" {
  tab = open_with("s1 s1'")
  select(tab, 1, 2)
  tab.click(css(".offer"))
  tab.click("Insert inverses")
  tab.click(role(:menuitem, "σ₁⁻¹ σ₁"))
  expect tab.value("Braid words") == "s1 s1'\n= e\n= s1^-1 s1"
}

test "nothing can be inserted in a word that's as long as it may be" {
  tab = open_with("s1^299")
  select(tab, 1, 1)
  expect tab.is_disabled("Insert before")
}

test "a rewrite in the middle keeps the lines below, and isn't written twice" {
  tab = open_with("s1 s2 s1 s2'\ns2 s1")
  for _ in 0..2 {
    tab.click(css("#line-1"))
    select(tab, 1, 3)
    tab.click(css(".offer"))
    expect tab.value("Braid words") == "s1 s2 s1 s2'\n= s2 s1 s2 s2^-1\ns2 s1"
    expect tab.texts(css(".stage h2")) == ["Line 2"]
  }
}

test "a double click makes one move" {
  tab = open_with("s1 s3")
  select(tab, 1, 2)
  tab.double_click(css(".offer"))
  expect tab.value("Braid words") == "s1 s3\n= s3 s1"
}

test "rewrites and typing can be undone and redone" {
  tab = open_with("s1 s3")
  select(tab, 1, 2)
  tab.click(css(".offer"))
  tab.click("Undo")
  expect tab.value("Braid words") == "s1 s3"
  tab.click("Redo")
  expect tab.value("Braid words") == "s1 s3\n= s3 s1"

  tab.click("Undo")
  tab.type("Braid words", "s2")
  expect tab.is_disabled("Redo")
  tab.click("Undo")
  expect tab.value("Braid words") == "s1 s3"

  // The first key replaced all the lines of the opening example, so it's a step by itself.
  tab.click("Undo")
  expect tab.value("Braid words") == "s"
  tab.click("Undo")
  expect tab.value("Braid words").contains("full twist") and tab.is_disabled("Undo")
}

fn choose_markov(tab: BrowserTab, item: Str) {
  tab.click("Markov moves")
  tab.click(role(:menuitem, item))
}

test "a Markov move needs no selection, and its line is one step for Undo" {
  tab = open_with("s1^3 s2")
  choose_markov(tab, "Destabilize w σ₂ → w")
  expect tab.value("Braid words") == "s1^3 s2\n~ s1 s1 s1" and tab.is_visible("2 strands")
  expect tab.texts(css(".step")) == ["Destabilize"]
  tab.click("Undo")
  expect tab.value("Braid words") == "s1^3 s2"
}

test "a rewrite below a list is a list of the same kind" {
  (text, next) = each(("[2,-2]", "= []"), ("2,-2", "= e"), ("2 -2 1", "= [1]"))
  tab = open_with(text)
  select(tab, 1, 2)
  expect tab.texts(css(".offer")) == ["Cancel inverses symbols 1–2 σ₂ σ₂⁻¹ → e"]
  tab.click(css(".offer"))
  expect tab.value("Braid words") == "{text}\n{next}"
  expect tab.texts(css(".conclusion")) == ["Lines 1 and 2 are the same braid, by 1 move."]
}

test "so is an insertion" {
  (text, next) = each(("1,2", "= 1 2 -2 2"), (`{1 2}`, `= {1, 2, -2, 2}`))
  tab = open_with(text)
  select(tab, 2, 2)
  tab.click("Insert after")
  tab.click(role(:menuitem, "σ₂⁻¹ σ₂"))
  expect tab.value("Braid words") == "{text}\n{next}"
}

test "so is a Markov move, which one Undo takes back" {
  (text, next) = each((`{1,1,1}`, `~ {1, 1, 1, -2}`), ("s1^3", "~ s1 s1 s1 s2^-1"))
  tab = open_with(text)
  choose_markov(tab, "Stabilize w → w σ₂⁻¹")
  expect tab.value("Braid words") == "{text}\n{next}" and tab.texts(css(".step")) == ["Stabilize"]
  tab.click("Undo")
  expect tab.value("Braid words") == text
}

test "the Markov menu has just the moves that are legal and within the limits" {
  tab = open_with("s1^300")
  expect tab.is_disabled("Markov moves")
  tab.type("Braid words", "s1 s2 s1")
  tab.click("Markov moves")
  expect tab.texts(css("[role=menuitem]")) == [
    "Rotate σ₁ w → w σ₁",
    "Rotate w σ₁ → σ₁ w",
    "Stabilize w → w σ₃",
    "Stabilize w → w σ₃⁻¹",
    "Conjugate w → σ₁ w σ₁⁻¹",
    "Conjugate w → σ₁⁻¹ w σ₁",
    "Conjugate w → σ₂ w σ₂⁻¹",
    "Conjugate w → σ₂⁻¹ w σ₂",
  ]
}

test "a line that's stabilized keeps a strand that only the line below needed" {
  tab = open_with("s1\n= s1 s2 s2^-1")
  for _ in 0..2 {
    tab.click("Previous line")
    expect tab.is_visible("3 strands")
    choose_markov(tab, "Stabilize w → w σ₃")
    expect tab.value("Braid words") == "s1\n~ s1 s3\n= s1 s2 s2^-1"
    expect tab.texts(css(".accepted")) == ["Stabilize"] and tab.is_visible("4 strands")
    tab.reload()
  }
}

test "the insertions on offer are those of the line's own strands" {
  tab = open_with("s1^3 s2\n~ s1^3")
  select(tab, 1, 1)
  tab.click("Insert before")
  expect tab.texts(css("[role=menuitem]")) == ["σ₁ σ₁⁻¹", "σ₁⁻¹ σ₁"]
}

test "the Markov menu fits a phone in either language, even at its longest" {
  set_time_limit(120s)
  tab = open_with(each("s1^3 s2\n~ s1^3", "s11' s10 s11"))
  label = each("Markov moves", "Các phép Markov")
  if label != "Markov moves" { tab.click("Tiếng Việt") }
  tab.resize(390, 800)
  tab.tap(label)
  menu = tab.bounding_box(css("[role=menu]"))
  expect menu.x >= 0.0 and menu.x + menu.width <= 390.0
  expect menu.y >= 0.0 and menu.y + menu.height <= 800.0
  expect not tab.overflows_horizontally(css("html"))
    and not tab.overflows_horizontally(css("[role=menu]"))
  tab.tap(css("[role=menuitem]:last-child"))
  expect tab.count(css(".near-verdict .accepted")) == 1
}

import test_tabs { css, open_tab }
import ./page_helpers { choose, open_with }

with test_tabs

test "each knot or link has the loops and the linking numbers that the books give it" {
  tab = open_tab("/")
  for (name, loops, numbers) in [
    ("Trefoil knot", 1, ""),
    ("Figure-eight knot", 1, ""),
    ("Hopf link", 2, "+1"),
    ("Solomon's link", 2, "+2"),
    ("Whitehead link", 2, "0"),
    ("Borromean rings", 3, "0 0 0"),
    ("Turk's head knot", 1, ""),
    ("Torus link T(4, 6)", 2, "+6"),
  ] {
    choose(tab, name)
    expect tab.count(css(".loops li")) == loops
    expect tab.texts(css(".linkings td:last-child")).join(" ") == numbers
  }
}

test "the worked derivation is accepted" {
  tab = open_tab("/")
  choose(tab, "Neighbors are conjugate")
  expect tab.texts(css(".conclusion")) == ["Lines 2 and 5 are the same braid, by 3 moves."]
}

test "each puzzle can be solved in as many moves as it says" {
  tab = open_tab("/")
  choose(tab, each("Puzzle: untangle it in 4 moves", "Puzzle: pass a twist in 4 moves"))
  tab.click("Look for the missing moves")
  expect tab.texts(css(".conclusion")) == ["Lines 2 and 6 are the same braid, by 4 moves."]
}

test "the trefoil's proof is accepted, and its puzzle can be solved in as many moves as it says" {
  tab = open_tab("/")
  choose(tab, "Two braids close to the trefoil")
  expect tab.texts(css(".conclusion"))
    == ["Line 2 on 3 strands and line 5 on 2 close to the same link, by 3 moves."]
  choose(tab, "Puzzle: drop a strand in 4 moves")
  tab.click("Look for the missing moves")
  expect tab.texts(css(".conclusion"))
    == ["Line 2 on 3 strands and line 6 on 2 close to the same link, by 4 moves."]
}

test "an example drops the spare strands, and Undo brings back the work that it replaced" {
  tab = open_with("s1 s2")
  tab.click("Add a strand")
  choose(tab, "Trefoil knot")
  expect tab.is_visible("2 strands")
  tab.click("Undo")
  expect tab.value("Braid words") == "s1 s2" and tab.is_visible("4 strands")
}

test "the help sheet shows each move, and every spelling in it can be read" {
  tab = open_tab("/")
  tab.click("Help")
  expect tab.texts(css(".sample .math")) == ["σ₁ σ₁⁻¹ = e", "σ₁ σ₃ = σ₃ σ₁", "σ₁ σ₂ σ₁ = σ₂ σ₁ σ₂"]
  spellings = tab.texts(css(".notation code"))
  tab.click("Close")
  tab.type("Braid words", spellings.join("\n"))
  expect tab.count(css(".line .math")) == 16 and tab.count(css(".line .mistake")) == 0
}

test "the help sheet explains lists and the lone 1, in either language" {
  (help, list, lone_one) = each(
    ("Help", "A list of numbers, here σ₁ σ₂⁻¹,", "a lone 1 is the identity"),
    ("Trợ giúp", "Một dãy số, ở đây là σ₁ σ₂⁻¹,", "số 1 đứng một mình là phần tử đơn vị"),
  )
  tab = open_tab("/")
  if help != "Help" { tab.click("Tiếng Việt") }
  tab.click(help)
  expect tab.has_text(css(".notation"), list) and tab.has_text(css(".notation"), lone_one)
}

test "the help sheet explains the tilde and each Markov move" {
  tab = open_tab("/")
  tab.click("Help")
  expect tab.has_text(css(".help"), `Start a line with ~, ∼ or \sim to claim`)
  expect tab.texts(css(".markov-rule strong"))
    == ["Rotate", "Conjugate", "Stabilize", "Destabilize"]
}

test "the page can be read in Vietnamese, and the work comes along" {
  tab = open_with("s1 s3\ns3 s1")
  tab.click("Tiếng Việt")
  expect tab.texts(css(".conclusion")) == ["Dòng 1 và dòng 2 là cùng một bện, qua 1 phép biến đổi."]
  tab.click("English")
  expect tab.value("Braid words") == "s1 s3\ns3 s1"
}

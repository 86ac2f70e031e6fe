fn texts(shelf: Shelf) -> List<Text> { shelf.sheets.map(it => it.text) }

test "a full shelf drops its oldest sheet, and none for a revision" {
  var shelf = Shelf {}
  for number in 1..=51 { expect shelf.put(Sheet { text: "{number}" }, none) }
  expect texts(shelf) == List.filled_by(50, at => "{51 - at}")
  expect shelf.put(Sheet { text: "revised" }, "51")
  expect texts(shelf) == ["revised"] + List.filled_by(49, at => "{50 - at}")
}

test "typing that passes through another sheet's text leaves that sheet alone" {
  var shelf = Shelf { sheets: [Sheet { text: "s1" }] }, own: Text? = none
  for text in ["s", "s1", "s1^", "s1^2"] {
    own = if shelf.put(Sheet { text }, own) { text } else { none }
  }

  expect texts(shelf) == ["s1^2", "s1"]
}

fn texts(shelf: Shelf) -> List<Text> { shelf.sheets.map(it => it.text) }

test "a full shelf drops its oldest sheet, and none for a revision" {
  var shelf = Shelf {}
  for number in 1..=51 { expect shelf.put(Sheet { text: "{number}" }, none) }
  expect texts(shelf) == List.filled_by(50, at => "{51 - at}")
  expect shelf.put(Sheet { text: "revised" }, "51")
  expect texts(shelf) == ["revised"] + List.filled_by(49, at => "{50 - at}")
}

test "typing that passes through another sheet's text leaves that sheet alone" {
  var shelf = Shelf { sheets: [Sheet { text: "s1" }] }, trail = Trail {}
  for text in ["s", "s1", "s1^", "s1^2"] {
    trail = shelf.follow(trail, Sheet { text }, :revised, [])
  }

  expect texts(shelf) == ["s1^2", "s1"]
}

test "a revision ends a run of deleting, and saving the same text again doesn't" {
  (between, change, kept) =
    each(("s1 s", Change.unedited, "s1 s2"), ("s1 s3", Change.revised, "s1 s3"))
  var shelf = Shelf {}
  var trail = shelf.follow(Trail {}, Sheet { text: "s1 s2" }, :revised, [])
  trail = shelf.follow(trail, Sheet { text: "s1 s" }, :deleted, [])
  trail = shelf.follow(trail, Sheet { text: between }, change, [])
  _ = shelf.follow(trail, Sheet { text: "" }, :deleted, [])
  expect texts(shelf) == [kept]
}

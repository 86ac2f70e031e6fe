test "an insertion goes over the text if all of that was selected, and a deletion never does" {
  (input_type, in_part, over_all) = each(
    ("insertText", EditKind.typed, EditKind.typed_over),
    ("insertFromPaste", EditKind.pasted, EditKind.pasted_over),
    ("insertFromDrop", EditKind.pasted, EditKind.pasted_over),
    ("deleteContentBackward", EditKind.deleted, EditKind.deleted),
    ("deleteByCut", EditKind.deleted, EditKind.deleted),
    ("historyUndo", EditKind.typed, EditKind.typed),
  )
  expect kind_of(input_type, false, "s1 s2", "s") == in_part
  expect kind_of(input_type, true, "s1 s2", "s") == over_all
}

test "a composition is a deletion just if it leaves fewer characters" {
  expect kind_of("insertCompositionText", false, "# nút", "# nú") == :deleted
  expect kind_of("insertCompositionText", false, "# nút", "# nut") == :typed
  expect kind_of("insertCompositionText", true, "# nút", "s") == :typed_over
}

// What an edit in the editor was. Undo and Earlier work both go by this.

// A drop or the like counts as a paste. An edit is "over" if it takes the place of the whole text.
pub table EditKind | is_pasted: Bool {
  typed            | false
  pasted           | true
  deleted          | false
  typed_over       | false
  pasted_over      | true
}

// `input_type` is the browser's name for the edit, which turned the text `before` into `after`.
pub fn kind_of(input_type: Str, was_all_selected: Bool, before: Str, after: Str) -> EditKind {
  is_over = was_all_selected and input_type.starts_with("insert")
  if input_type.starts_with("insertFrom") {
    return if is_over { :pasted_over } else { :pasted }
  }

  if is_over { return :typed_over }

  // On a phone, Backspace in a word may come as a shorter composition.
  is_shortened = input_type == "insertCompositionText" and after.char_count() < before.char_count()
  if is_shortened or input_type.starts_with("delete") { :deleted } else { :typed }
}

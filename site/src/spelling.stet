// Writes braid words out, a symbol at a time.
import ./braid { Symbol }
import ./notation { Style, lowered_digits }

// As it's typed: "s1 s2^-1".
pub fn typed(word: [Symbol]) -> Text {
  if word.is_empty() { return "e" }
  word.map(symbol => "s{symbol.index}{if symbol.is_inverse { "^-1" } else { "" }}").join(" ")
}

// As it's typed in any style: "s1 s2^-1", "1 -2" or "[1, -2]".
pub fn typed_in(style: Style, word: [Symbol]) -> Text {
  numbers = word.map(symbol => "{symbol.sign() * symbol.index}")
  match style {
    :symbols => typed(word)
    :bare if word.is_empty() => "e"
    // A lone 1 would be read as the identity.
    :bare if numbers == ["1"] => "[1]"
    :bare => numbers.join(" ")
    :braces | :square => "{style.opener}{numbers.join(", ")}{style.closer}"
  }
}

// As a book prints it: "σ₁ σ₂⁻¹".
pub fn printed(word: [Symbol]) -> Text {
  if word.is_empty() { return "e" }
  word.map(printed_symbol).join(" ")
}

pub fn printed_symbol(symbol: Symbol) -> Text {
  tens = if symbol.index >= 10 { lowered_digits[symbol.index / 10] } else { "" }
  "σ{tens}{lowered_digits[symbol.index % 10]}{if symbol.is_inverse { "⁻¹" } else { "" }}"
}

// Loops have letters, since strands have numbers.
pub fn loop_name(number: Int) -> Text { "ABCDEFGHIJKL"[number..number + 1] }

pub fn signed(number: Int) -> Text {
  if number > 0 { "+{number}" } else if number < 0 { "−{-number}" } else { "0" }
}

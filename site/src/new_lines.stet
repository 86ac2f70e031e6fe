// Writes the lines that the page adds to a text.
import ./braid { Symbol }
import ./line { Line }
import ./spelling { typed_in }

pub data NewLine { word: List<Symbol>, has_tilde: Bool = false }

// `text`, with `lines` just below its line `above`, and in that line's style.
pub fn with_lines_below(text: Str, above: Line, lines: [NewLine]) -> Text {
  added = lines
    .map(it => "\n{if it.has_tilde { "~" } else { "=" }} {typed_in(above.style, it.word)}")
    .join("")
  "{text[..above.span.end]}{added}{text[above.span.end..]}"
}

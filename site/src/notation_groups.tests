// Draws words as trees, writes them out in every notation, and compares what the page reads from
// that text with a plain reading of the tree.
import ./braid { Index, Symbol }
import ./notation { Mistake, parse }

type Exponent = Int where -12 <= it <= 12
type Factor { base: Base, exponent: Exponent, style: u8 }
type Base = generator(Index) | identity | group(List<Factor>)

// Where the page inverts a group after expanding it, this hands the direction down to each symbol.
// A negative number is an inverse.
fn plain_reading(factors: [Factor], direction: Int) -> List<Int> {
  var read = List<Int>()
  for nth in 0..factors.size {
    factor = factors[if direction > 0 { nth } else { factors.size - 1 - nth }]
    inward = if factor.exponent < 0 { -direction } else { direction }
    for _ in 0..factor.exponent.abs() {
      match factor.base {
        :generator(index) => read.push(inward * index)
        :identity => {}
        :group(inner) => read.append(plain_reading(inner, inward))
      }
    }
  }

  read
}

// The limit is on each group as well as on the whole, even a group that's raised to the power 0.
fn is_too_long(factors: [Factor]) -> Bool {
  factors.any(it => it.base is :group(inner) and is_too_long(inner))
    or plain_reading(factors, 1).size > 300
}

fn text_of(factors: [Factor]) -> Text {
  var text = ""
  for Factor { base, exponent, style } in factors {
    text.add(["", " ", "*", " · ", "⋅", `\cdot `, `\,`, "\u{a0}", "\t"][style % 9])
    text.add(base_text(base, style) + exponent_text(exponent, style))
  }

  text
}

fn base_text(base: Base, style: u8) -> Text {
  match base {
    :generator(index) => {
      name = ["s", "σ", "sigma", `\sigma`][style % 4]
      lowered = in_digits(index, "₀ ₁ ₂ ₃ ₄ ₅ ₆ ₇ ₈ ₉")
      name + ["{index}", lowered, "_{index}", "_\{{index}}", "_{lowered}"][style % 5]
    }
    :identity => if style % 2 == 0 { "e" } else { "ε" }
    :group(inner) => "({text_of(inner)}{if style % 2 == 0 { "" } else { " " }})"
  }
}

fn exponent_text(exponent: Int, style: u8) -> Text {
  raised = in_digits(exponent.abs(), "⁰ ¹ ² ³ ⁴ ⁵ ⁶ ⁷ ⁸ ⁹")
  match (style % 7, exponent) {
    (0 | 1, 1) => ""
    (0 | 1, -1) => ["'", "’", "′"][style % 3]
    (2, _) => "^\{{exponent}}"
    (3, _) => "^({exponent})"
    (4, _) => if exponent < 0 { "⁻{raised}" } else { raised }
    (5, _) => "^{exponent}".replace("-", "−")
    else => "^{exponent}"
  }
}

fn in_digits(number: Int, digits: Str) -> Text {
  "{number}".bytes.map(digit => digits.split(' ').list()[digit - '0']).join("")
}

fn expect_the_plain_reading(factors: [Factor]) {
  text = text_of(factors)
  if factors.is_empty() {
    expect parse(text) fails Mistake { problem: :missing_symbol, .. }
    return
  }

  if is_too_long(factors) {
    expect parse(text) fails Mistake { problem: :too_long, .. }
    return
  }

  written = parse(text)
  expect written.map(it => it.symbol.index * it.symbol.sign()) == plain_reading(factors, 1)

  // Selecting text goes by the sources, so each has to be a generator with that symbol's index.
  for it in written {
    expect parse(text[it.source.start..it.source.end]).first()?.symbol.index == it.symbol.index
  }
}

type Few = Int where -3 <= it <= 3
type Stroke = symbol(Index, Few) | long_power(Index, Exponent) | identity(Few) | wrap(u8, Few)
type Strokes = List<(Stroke, u8)> where it.size <= 16

// `wrap` puts brackets around the last few factors, so groups often nest.
fn factors_of(strokes: Strokes) -> List<Factor> {
  var factors = List<Factor>()
  for (stroke, style) in strokes {
    (base, exponent): (Base, Exponent) = match stroke {
      :symbol(index, exponent) => (:generator(index), exponent)
      :long_power(index, exponent) => (:generator(index), exponent)
      :identity(exponent) => (:identity, exponent)
      :wrap(count, exponent) => {
        kept = max(factors.size - 1 - Int(count) % 3, 0)
        inner: List<Factor> = copy factors[kept..]
        factors.truncate(kept)
        (:group(inner), exponent)
      }
    }

    factors.push(Factor { base, exponent, style })
  }

  factors
}

test "nested groups and powers, in any notation, expand as a plain reading has them" (
  strokes: Strokes,
) {
  expect_the_plain_reading(factors_of(strokes))
}

test "so do groups three deep, with every mix of powers from -3 to 3" {
  for mix in 0..7 * 7 * 7 {
    (inner, middle, outer) = (mix % 7 - 3, mix / 7 % 7 - 3, mix / 49 - 3)
    strokes: List<Stroke> = [
      :symbol(4, 1),
      :symbol(1, 1),
      :symbol(2, -2),
      :wrap(1, inner),
      :symbol(3, -1),
      :wrap(2, middle),
      :symbol(11, 1),
      :wrap(1, outer),
    ]
    expect_the_plain_reading(factors_of(strokes.map(it => (it, u8.wrap(mix)))))
  }
}

test "so does every power of a symbol and of a group, in every notation" {
  for style in 0..=255 {
    for exponent in -12..=12 {
      symbol = Factor { base: :generator(style % 11 + 1), exponent, style: u8(style) }
      expect_the_plain_reading([symbol, Factor { ..symbol, base: :group([symbol]) }])
    }
  }
}

type Filler = List<u8> where it.size <= 6

// Spaces and signs of multiplication, and how many are signs.
fn filling(picks: Filler) -> (Text, Int) {
  pieces = ["*", "·", "⋅", `\cdot`, " ", "\t", "\u{a0}", `\,`]
  (picks.map(pick => pieces[pick % 8]).join(""), picks.count(pick => pick % 8 < 4))
}

test "a word is only read if nothing seems to be left out of it" (strokes: Strokes, picks: Filler) {
  factors = factors_of(strokes) + [Factor { base: :generator(1), exponent: 1, style: 0 }]
  if plain_reading(factors, 1).size >= 300 or is_too_long(factors) { return }

  (word, (filler, signs)) = (text_of(factors), filling(picks))
  expect is_read("{word}{filler}s2") == (signs <= 1)
  expect is_read("({word}{filler}s2)") == (signs <= 1)
  expect is_read("{word}{filler}") == (signs == 0)
  expect is_read("({word}{filler}) s2") == (signs == 0)
  expect not is_read(filler) and not is_read("={filler}")
}

fn is_read(line: Str) -> Bool {
  _ = parse(line) catch _ { return false }
  true
}

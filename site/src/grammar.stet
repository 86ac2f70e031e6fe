// What a line means: the definition that notation.stet is held to. It has no limits on length or
// depth, and its numbers are exact.
import ./braid { Index, Symbol }
import ./notation {
  generator_names, identity_names, lowered_digits, minus_signs, plain_digits, primes, raised_digits,
  spaces, tildes, times_signs,
}

// Something that's at the start of a text, and the text that's left after it.
pub spec data Part { symbols: [Symbol], rest: [u8] }
pub spec data Number { value: Int, rest: [u8] }

// A line is a word in symbols or a list, and if it's neither, it means nothing. Symbols come first,
// so lists change the meaning of no text that has one without them, such as a lone 1.
pub spec fn meaning(line: [u8]) -> [Symbol]? {
  in_symbols(after_mark(line)) else listed(after_mark(line))
}

// A line may begin with "=" or a tilde.
pub spec fn after_mark(line: [u8]) -> [u8] {
  start = after_spaces(line)
  after_spaces(start.strip_prefix("=") else after_any(start, tildes) else start)
}

// A product or a lone 1. The identity has to be written, so a text with no factors means nothing.
pub spec fn in_symbols(text: [u8]) -> [Symbol]? {
  if text.size == 0 { return none }
  if text.strip_prefix("1") is some(rest) and after_spaces(rest).size == 0 { return [] }

  whole = try product(text)
  if whole.rest.size == 0 { whole.symbols } else { none }
}

// A list is the whole of the text, bare or in one pair of brackets.
pub spec fn listed(text: [u8]) -> [Symbol]? {
  if text.strip_prefix("\{") is some(inside) { return bracketed(after_spaces(inside), "}") }
  if text.strip_prefix("[") is some(inside) { return bracketed(after_spaces(inside), "]") }
  bare_list(text)
}

pub spec fn bare_list(text: [u8]) -> [Symbol]? {
  whole = try entries(text)
  if after_spaces(whole.rest).size == 0 { whole.symbols } else { none }
}

// Only a list in brackets may be empty.
pub spec fn bracketed(text: [u8], closer: Str) -> [Symbol]? {
  inside = if text.starts_with(closer) {
    Part { symbols: [], rest: text }
  } else {
    try entries(text)
  }

  if after_spaces(try inside.rest.strip_prefix(closer)).size == 0 { inside.symbols } else { none }
}

// One entry or more, and any spaces after the last.
pub spec fn entries(text: [u8]) -> Part? {
  decreases text.size

  first = try entry(text)
  next = after_separator(first.rest)
    else return Part { symbols: first.symbols, rest: after_spaces(first.rest) }
  joined(first.symbols, entries(next))
}

// A number n is σₙ, and with a minus sign it's the inverse.
pub spec fn entry(text: [u8]) -> Part? {
  claim if result is some(part) { part.rest.size < text.size }

  signed = try signed_number(text)
  symbol = Symbol { index: try Index.of(signed.value.abs()), is_inverse: signed.value < 0 }
  Part { symbols: [symbol], rest: signed.rest }
}

// Entries are parted by one comma, with or without spaces, or by spaces alone.
pub spec fn after_separator(text: [u8]) -> [u8]? {
  claim if result is some(rest) { rest.size <= text.size }

  next = after_spaces(text)
  if next.strip_prefix(",") is some(rest) { return after_spaces(rest) }
  if next.size < text.size and starts_a_number(next) { next } else { none }
}

pub spec fn starts_a_number(text: [u8]) -> Bool {
  after_any(text, minus_signs) is not none or after_any(text, plain_digits) is not none
}

pub spec fn has_tilde(line: [u8]) -> Bool { after_any(after_spaces(line), tildes) is not none }

// A product is its factors' symbols in order, up to the end of the line or of the group. A sign of
// multiplication belongs to the factor after it, which has one at most.
pub spec fn product(text: [u8]) -> Part? {
  decreases (text.size, 2)
  claim if result is some(part) { part.rest.size <= text.size }

  start = after_spaces(text)
  if start.size == 0 or start.starts_with(")") { return Part { symbols: [], rest: start } }
  first = try factor(after_sign(start))
  joined(first.symbols, product(first.rest))
}

pub spec fn joined(first: [Symbol], others: Part?) -> Part? {
  part = try others
  Part { symbols: first + part.symbols, rest: part.rest }
}

// An exponent raises the whole of the base that's just before it.
pub spec fn factor(text: [u8]) -> Part? {
  decreases (text.size, 1)
  claim if result is some(part) { part.rest.size < text.size }

  lower = try base(text)
  upper = try exponent(lower.rest)
  Part { symbols: raised(lower.symbols, upper.value), rest: upper.rest }
}

// A base is a generator, the identity, or a product in brackets.
spec fn base(text: [u8]) -> Part? {
  decreases (text.size, 0)
  claim if result is some(part) { part.rest.size < text.size }

  if after_any(text, generator_names) is some(rest) {
    number = try subscript(rest)
    return Part { symbols: [Symbol { index: try Index.of(number.value) }], rest: number.rest }
  }

  if after_any(text, identity_names) is some(rest) { return Part { symbols: [], rest } }
  group = try product(try text.strip_prefix("("))
  Part { symbols: group.symbols, rest: try group.rest.strip_prefix(")") }
}

// What a power means: w⁰ is empty, wⁿ = wⁿ⁻¹ w, and w⁻ⁿ = (w⁻¹)ⁿ.
pub spec fn raised(word: [Symbol], exponent: Int) -> [Symbol] {
  decreases exponent.abs()
  claim if word.size == 0 { result.size == 0 } else { result.size >= exponent.abs() }

  if exponent == 0 { return [] }
  if exponent > 0 { return raised(word, exponent - 1) + word }
  raised(word, exponent + 1) + undoing(word)
}

// The inverse of a word undoes its last symbol first.
pub spec fn undoing(word: [Symbol]) -> [Symbol] {
  word.reversed().map(it => Symbol { index: it.index, is_inverse: not it.is_inverse })
}

pub spec fn subscript(text: [u8]) -> Number? {
  claim if result is some(number) { number.rest.size <= text.size }

  bare = text.strip_prefix("_") else return any_number(text)
  if bare.strip_prefix("\{") is some(inside) { return closed_by(try any_number(inside), "}") }
  any_number(bare)
}

spec fn any_number(text: [u8]) -> Number? {
  number(text, plain_digits) else number(text, lowered_digits)
}

pub spec fn exponent(text: [u8]) -> Number? {
  claim if result is some(number) { number.rest.size <= text.size }

  if after_any(text, primes) is some(rest) { return Number { value: -1, rest } }
  if text.strip_prefix("⁻") is some(rest) { return negated(try number(rest, raised_digits)) }
  bare = text.strip_prefix("^")
    else return number(text, raised_digits) else Number { value: 1, rest: text }
  if bare.strip_prefix("\{") is some(inside) { return closed_by(try signed_number(inside), "}") }
  if bare.strip_prefix("(") is some(inside) { return closed_by(try signed_number(inside), ")") }
  signed_number(bare)
}

spec fn signed_number(text: [u8]) -> Number? {
  rest = after_any(text, minus_signs) else return number(text, plain_digits)
  negated(try number(rest, plain_digits))
}

spec fn negated(number: Number) -> Number { Number { value: -number.value, rest: number.rest } }

spec fn closed_by(number: Number, bracket: Str) -> Number? {
  Number { value: number.value, rest: try number.rest.strip_prefix(bracket) }
}

// One digit or more, in base ten.
pub spec fn number(text: [u8], digits: [Str]) -> Number? {
  if after_any(text, digits) is none { none } else { more_digits(0, text, digits) }
}

pub spec fn more_digits(so_far: Int, text: [u8], digits: [Str]) -> Number {
  decreases text.size
  claim result.rest.size <= text.size
  claim if so_far >= 0 { result.value >= 0 }

  digit = digits.find_where(it => it.size > 0 and text.starts_with(it))
    else return Number { value: so_far, rest: text }
  more_digits(so_far * 10 + digit, text[digits[digit].size..], digits)
}

pub spec fn after_sign(text: [u8]) -> [u8] {
  claim result.size <= text.size

  rest = after_any(text, times_signs) else return text
  after_spaces(rest)
}

pub spec fn after_spaces(text: [u8]) -> [u8] {
  decreases text.size
  claim result.size <= text.size

  rest = after_any(text, spaces) else return text
  after_spaces(rest)
}

// What's left after the first of `choices` that the text starts with.
pub spec fn after_any(text: [u8], choices: [Str]) -> [u8]? {
  claim if result is some(rest) { rest.size < text.size }

  at = try choices.find_where(it => it.size > 0 and text.starts_with(it))
  text[choices[at].size..]
}

// Reads a braid word as people type it, in symbols or as a list of numbers, and expands its powers
// and groups into single symbols.
import ./braid { Index, Symbol, max_crossings, max_strands }
import ./grammar { after_any, after_sign, after_spaces, meaning, more_digits, raised }

// A range of bytes in a line.
pub data Span { start: Int, end: Int }

// One symbol of the expanded word, and the text that it came from.
pub data Written { symbol: Symbol, source: Span }

pub type Problem =
  | unexpected(text: Text)
  | missing_symbol
  | missing_index
  | bad_index
  | missing_power
  | unclosed_group
  | second_mark(text: Text)
  | not_in_list(text: Text)
  | missing_number
  | bad_number
  | too_long
  | too_deep

pub data Mistake { problem: Problem, source: Span }

pub spec fn is_over_a_limit(mistake: Mistake) -> Bool { mistake.problem is :too_long | :too_deep }

// How a line is written: in symbols, or as one of three kinds of list.
pub table Style | opener: Str | closer: Str {
  symbols       | ""          | ""
  bare          | ""          | ""
  braces        | "\{"        | "}"
  square        | "["         | "]"
}

// A line that begins with one of these claims to close to the same link as the line above.
pub const tildes: [Str] = ["~", "∼", `\sim`]
pub const generator_names: [Str] = [`\sigma`, "sigma", "σ", "s"]
pub const identity_names: [Str] = ["e", "ε"]
pub const spaces: [Str] = [" ", "\t", "\r", "\u{a0}", `\,`]
pub const times_signs: [Str] = ["*", "·", "⋅", `\cdot`]
pub const minus_signs: [Str] = ["-", "−"]
pub const primes: [Str] = ["'", "’", "′"]
pub const plain_digits: [Str] = ["0", "1", "2", "3", "4", "5", "6", "7", "8", "9"]
pub const lowered_digits: [Str] = ["₀", "₁", "₂", "₃", "₄", "₅", "₆", "₇", "₈", "₉"]
pub const raised_digits: [Str] = ["⁰", "¹", "²", "³", "⁴", "⁵", "⁶", "⁷", "⁸", "⁹"]

// Reads a line such as "= (s1 s2^-1)^3" or "~ [1, -2]", and fails with the first Mistake in it.
pub fn parse(line: Str) -> List<Written> {
  claim if succeeds { meaning(line) == symbols_of(result) }
  claim if succeeds { result.size <= max_crossings }
  claim if fails mistake { meaning(line) is none or is_over_a_limit(mistake) }

  var reader = after_mark(line)
  if reader.rest().is_empty() { fail reader.mistake_since(0, :missing_symbol) }
  if reader.style() != :symbols {
    var listed = List<Written>()
    reader.list(edit listed)
    return listed
  }

  // Books write 1 for the identity. Among other symbols, a 1 is more likely to be a slip.
  if reader.has_only("1") { return [] }

  word = reader.product() catch TooDeep(_) { fail reader.mistake_since(0, :too_deep) }
  if not reader.rest().is_empty() { fail reader.unexpected() }
  word
}

// Lists take no text away from the symbols: whatever means something without them is read as that.
pub proof fn symbols_keep_their_meaning(line: Str) {
  require grammar.in_symbols(grammar.after_mark(line)) is not none
  claim if parse(line) returns word {
    grammar.in_symbols(grammar.after_mark(line)) == symbols_of(word)
  }

  claim if style_of(line) returns style { style == :symbols }
}

pub fn starts_with_tilde(line: Str) -> Bool {
  claim result == grammar.has_tilde(line)

  var reader = Reader { line }
  reader.skip_spaces()
  reader.eat_any(tildes)
}

pub fn style_of(line: Str) -> Style { after_mark(line).style() }

// The symbols that come before a line's first mistake, so that there's something to draw while a
// word is half typed.
pub fn readable_start(line: Str) -> List<Symbol> {
  if line.is_empty() { return [] }
  var reader = after_mark(line)
  if reader.style() != :symbols {
    var listed = List<Written>()
    reader.list(edit listed) catch _ {}
    return listed.map(it => it.symbol)
  }

  written = parse(line) catch mistake { return readable_start(line[..mistake.source.start]) }
  written.map(it => it.symbol)
}

pub spec fn symbols_of(word: [Written]) -> [Symbol] { word.map(it => it.symbol) }

// Repeats a word, or for a negative exponent its inverse, which is read backward.
fn power(word: [Written], exponent: Int) -> List<Written> {
  require -1000 <= exponent <= 1000
  claim result.size == word.size * exponent.abs()
  claim symbols_of(result) == raised(symbols_of(word), exponent)

  once: List<Written> = if exponent < 0 { inverted(word) } else { copy word }
  var repeated = List<Written>()
  for done in 0..exponent.abs() {
    invariant symbols_of(repeated)
      == raised(symbols_of(word), if exponent < 0 { -done } else { done })

    repeated.extend(once)
  }

  repeated
}

fn inverted(word: [Written]) -> List<Written> {
  claim result.size == word.size
  claim every at in 0..word.size {
    result[at].symbol == word[word.size - 1 - at].symbol.inverse()
  }

  word.reversed().map(written => Written { ..written, symbol: written.symbol.inverse() })
}

spec fn is_read(meant: grammar.Part?, word: [Written], rest: [u8]) -> Bool {
  meant is some(part) and part.symbols == symbols_of(word) and part.rest == rest
}

type Reader { line: Str, at: Int = 0 }
  claim 0 <= @at <= @line.size

fn after_mark(line: Str) -> Reader {
  var reader = Reader { line }
  reader.skip_spaces()
  if not reader.eat("=") { _ = reader.eat_any(tildes) }
  reader.skip_spaces()
  reader
}

// The start of a word shows how it's written. A lone 1 is the identity, and not a list.
fn Reader.style(self) -> Style {
  if @rest().starts_with("\{") { return :braces }
  if @rest().starts_with("[") { return :square }
  if @is_at_a_number() and not @has_only("1") { :bare } else { :symbols }
}

// Reads the rest of the line as a list. After a mistake, `word` has the numbers that came before.
fn Reader.list(edit self, edit word: List<Written>) {
  proved require word.is_empty() and @style() != :symbols
  spec meant = grammar.listed(old @unread())
  claim if succeeds { meant == symbols_of(word) and word.size <= max_crossings }
  claim if fails mistake { meant is none or is_over_a_limit(mistake) }

  (start, style) = (@at, @style())
  _ = @eat(style.opener)
  @skip_spaces()
  spec inside = @unread()
  prove meant
    == if style == :bare {
      grammar.bare_list(inside)
    } else {
      grammar.bracketed(inside, style.closer)
    }

  if @is_at_a_number() { @entries(edit word) }
  if not @eat(style.closer) {
    fail if @rest().is_empty() { @mistake_since(start, :unclosed_group) } else { @not_in_list() }
  }

  @skip_spaces()
  if not @rest().is_empty() { fail @not_in_list() }
}

// Reads one number or more, and the spaces after the last.
fn Reader.entries(edit self, edit word: List<Written>) {
  proved require word.is_empty()
  spec meant = grammar.entries(old @unread())
  claim if succeeds {
    is_read(meant, word, @unread()) and word.size <= max_crossings
  }

  claim if fails mistake { meant is none or is_over_a_limit(mistake) }

  loop {
    invariant meant == grammar.joined(symbols_of(word), grammar.entries(@unread()))

    entry = @entry()
    if word.size >= max_crossings { fail Mistake { problem: :too_long, source: entry.source } }
    word.push(entry)
    if not @skip_separator() { return }
  }
}

fn Reader.entry(edit self) -> Written {
  spec meant = grammar.entry(old @unread())
  claim if succeeds { is_read(meant, [result], @unread()) } else { meant is none }

  start = @at
  is_inverse = @eat_any(minus_signs)
  number = @number(plain_digits) else fail @mistake_since(start, :missing_number)
  index = Index.of(number) else fail @mistake_since(start, :bad_number)
  Written { symbol: Symbol { index, is_inverse }, source: Span { start, end: @at } }
}

// Skips what follows a number, and returns whether the list goes on. After a comma it has to.
fn Reader.skip_separator(edit self) -> Bool {
  spec next = grammar.after_separator(old @unread())
  claim if succeeds {
    result == (next is not none) and @unread() == (next else after_spaces(old @unread()))
  }

  claim if fails { next is some(rest) and grammar.entry(rest) is none }

  end_of_number = @at
  @skip_spaces()
  comma = @at
  if not @eat(",") { return @at > end_of_number and @is_at_a_number() }

  @skip_spaces()
  if @is_at_a_number() { return true }
  if @rest().is_empty() or @is_at_any(["]", "}", ","]) {
    fail @mistake_since(comma, :missing_number)
  }

  fail @not_in_list()
}

fn Reader.is_at_a_number(self) -> Bool {
  claim result == grammar.starts_a_number(@unread())

  @is_at_any(minus_signs) or @is_at_any(plain_digits)
}

fn Reader.is_at_any(self, texts: [Str]) -> Bool { texts.any(it => @rest().starts_with(it)) }

// Reads factors up to the end of the line or of the group.
fn Reader.product(edit self) -> List<Written> {
  max_depth 40
  spec meant = grammar.product(old @unread())
  claim if succeeds {
    is_read(meant, result, @unread()) and result.size <= max_crossings
  }

  claim if fails Mistake(mistake) { meant is none or is_over_a_limit(mistake) }

  var word = List<Written>()
  loop {
    invariant meant == grammar.joined(symbols_of(word), grammar.product(@unread()))

    @skip_spaces()
    if @is_at_an_end() { return word }
    @skip_sign()
    start = @at
    word.append(@factor())
    if word.size > max_crossings { fail @mistake_since(start, :too_long) }
  }
}

fn Reader.is_at_an_end(self) -> Bool { @rest().is_empty() or @rest().starts_with(")") }

// A sign of multiplication needs a factor after it. Several in a row are a book's "· · ·", which
// stands for symbols that can't be guessed.
fn Reader.skip_sign(edit self) {
  claim if succeeds { @unread() == after_sign(old @unread()) }
  claim if fails { grammar.factor(after_sign(old @unread())) is none }

  start = @at
  if not @eat_any(times_signs) { return }
  @skip_spaces()
  if @is_at_an_end() or @eat_any(times_signs) { fail @mistake_since(start, :missing_symbol) }
}

fn Reader.factor(edit self) -> List<Written> {
  spec meant = grammar.factor(old @unread())

  // A huge power is cut short, but is still too long to be taken for a word.
  claim if succeeds {
    is_read(meant, result, @unread()) or result.size > max_crossings
  }

  claim if fails Mistake(mistake) { meant is none or is_over_a_limit(mistake) }

  start = @at
  if @eat_any(generator_names) {
    symbol = Symbol { index: @index(start) }
    exponent = @exponent(start)
    return power([Written { symbol, source: Span { start, end: @at } }], exponent)
  }

  if @eat_any(identity_names) { return power([], @exponent(start)) }
  if not @eat("(") { fail @unexpected() }

  group = @product()
  if not @eat(")") { fail @mistake_since(start, :unclosed_group) }
  power(group, @exponent(start))
}

// Reads 2, ₂, _2 or _{2}.
fn Reader.index(edit self, start: Int) -> Index {
  spec meant = grammar.subscript(old @unread())
  claim succeeds == (meant is some(number) and 1 <= number.value < max_strands)
  claim if succeeds { meant?.value == result and meant?.rest == @unread() }

  is_braced = @eat("_") and @eat("\{")
  number = @number(plain_digits)
    else @number(lowered_digits)
    else fail @mistake_since(start, :missing_index)
  if is_braced and not @eat("}") { fail @mistake_since(start, :missing_index) }
  Index.of(number) else fail @mistake_since(start, :bad_index)
}

// Reads ^-2, ^{-2}, ^(-2), ⁻² or a prime. With none of those, the exponent is 1.
fn Reader.exponent(edit self, start: Int) -> Int {
  spec meant = grammar.exponent(old @unread())
  claim fails == (meant is none)
  claim if succeeds and meant is some(number) {
    result == capped(number.value) and @unread() == number.rest
  }

  if @eat_any(primes) { return -1 }
  if @eat("⁻") {
    return -(@number(raised_digits) else fail @mistake_since(start, :missing_power))
  }

  if not @eat("^") { return @number(raised_digits) else 1 }

  closer = if @eat("\{") { "}" } else if @eat("(") { ")" } else { "" }
  is_negative = @eat_any(minus_signs)
  size = @number(plain_digits) else fail @mistake_since(start, :missing_power)
  if not @eat(closer) { fail @mistake_since(start, :missing_power) }
  if is_negative { -size } else { size }
}

// Any number over `max_crossings` is too large to use, so one just over it stands for them all.
fn Reader.number(edit self, digits: [Str]) -> Int? {
  proved require every digit in digits { digit.size > 0 }
  claim match grammar.number(old @unread(), digits) {
    some(number) =>
      number.value >= 0 and result == capped(number.value) and number.rest == @unread()
    none => result is none and @unread() == old @unread()
  }

  var number: Int? = none
  spec var exact = 0
  loop {
    invariant exact >= 0 and (number else 0) == capped(exact)
    invariant more_digits(exact, @unread(), digits) == more_digits(0, old @unread(), digits)
    invariant if number is none {
      @unread() == old @unread()
    } else {
      after_any(old @unread(), digits) is not none
    }

    digit = digits.find_where(text => @rest().starts_with(text)) else return number
    @at += digits[digit].size
    spec exact = exact * 10 + digit
    number = min((number else 0) * 10 + digit, max_crossings + 1)
  }
}

spec fn capped(number: Int) -> Int { max(-max_crossings - 1, min(number, max_crossings + 1)) }

spec fn Reader.unread(self) -> [u8] { @line.bytes[@at..] }

fn Reader.rest(self) -> Str { @line[@at..] }

fn Reader.eat(edit self, text: Str) -> Bool {
  if not @rest().starts_with(text) { return false }
  @at += text.size
  true
}

fn Reader.eat_any(edit self, texts: [Str]) -> Bool {
  proved require every text in texts { text.size > 0 }
  claim result == (after_any(old @unread(), texts) is not none)
  claim @unread() == (after_any(old @unread(), texts) else old @unread())

  for text in texts {
    invariant @unread() == old @unread()

    if @eat(text) { return true }
  }

  false
}

fn Reader.skip_spaces(edit self) {
  claim @unread() == after_spaces(old @unread())

  while @eat_any(spaces) {
    invariant after_spaces(@unread()) == after_spaces(old @unread())
  }
}

// Whether the rest of the line is just `text`, apart from spaces.
fn Reader.has_only(self, text: Str) -> Bool {
  var ahead = copy self
  if not ahead.eat(text) { return false }
  ahead.skip_spaces()
  ahead.rest().is_empty()
}

fn Reader.mistake_since(self, start: Int, problem: Problem) -> Mistake {
  Mistake { problem, source: Span { start, end: @at } }
}

fn Reader.unexpected(self) -> Mistake {
  text = tildes.first_where(it => @rest().starts_with(it)) else @rest().first_chars(1)
  Mistake {
    problem: if text == "=" or tildes.has(text) { :second_mark(text) } else { :unexpected(text) },
    source: Span { start: @at, end: @at + text.size },
  }
}

fn Reader.not_in_list(self) -> Mistake {
  mistake = @unexpected()
  :unexpected(text) = mistake.problem else return mistake
  Mistake { ..mistake, problem: :not_in_list(text) }
}

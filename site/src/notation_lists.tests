// Writes lists in every notation, and every short text that looks like one, and compares what the
// page reads with a plain reading.
import ./braid { Index }
import ./notation { parse, readable_start }

// A negative number is an inverse.
fn numbers_read(line: Str) -> List<Int>? {
  written = parse(line) catch mistake {
    expect 0 <= mistake.source.start <= mistake.source.end <= line.size
    _ = readable_start(line)
    return none
  }

  written.map(it => it.symbol.index * it.symbol.sign())
}

data Entry { index: Index, is_inverse: Bool, style: u8 }

fn Entry.text(self) -> Text {
  "{if @is_inverse { ["-", "−"][@style % 2] } else { "" }}{@index}"
}

test "a list in any notation has a symbol for each number, which knows its text" (
  entries: List<Entry>,
  style: u8,
) {
  (opener, closer) = [("", ""), (`{`, "}"), ("[", "]"), ("[ ", "\t] "), ("", " ")][style % 5]
  var line = ["", "=", " ~ ", `\sim`][style % 4] + opener
  for at, entry in entries {
    if at > 0 {
      line.add([" ", ",", ", ", " , ", "\t\u{a0}", `\,`, `\,,`][entry.style % 7])
    }

    line.add(entry.text())
  }

  line.add(closer)
  numbers = entries.map(it => if it.is_inverse { -it.index } else { Int(it.index) })
  if numbers.size > 300 or (opener == "" and numbers.is_empty()) {
    expect numbers_read(line) is none
  } else if opener == "" and numbers == [1] {
    expect numbers_read(line) == []
  } else {
    expect numbers_read(line) == numbers
    expect parse(line).map(it => Text(line[it.source.start..it.source.end]))
      == entries.map(it => it.text())
  }
}

// Where the page goes from left to right, this takes off the brackets and splits what's inside.
fn plain_reading(line: Str) -> List<Int>? {
  text = line.trim()
  if text == "1" { return [] }
  inside = text.strip_prefix("[")?.strip_suffix("]") else text.strip_prefix(`{`)?.strip_suffix("}")
  if inside?.is_blank() == true { return [] }

  var numbers = List<Int>()
  for between_commas in (inside else text).split(',') {
    if between_commas.is_blank() { return none }
    for piece in between_commas.words() {
      number = try piece.to_int()
      if not (1 <= number.abs() <= 11) { return none }
      numbers.push(number)
    }
  }

  numbers
}

test "every short text of digits, signs, commas, spaces and brackets has its plain reading" {
  set_time_limit(120s)
  var texts: List<Text> = [""]
  for _ in 0..5 {
    texts =
      texts.flat_map(text => ["0", "1", "2", "-", ",", " ", "[", "]", "}"].map(it => text + it))
    for text in texts {
      for line in [text, "[{text}]", "\{{text}"] {
        expect numbers_read(line) == plain_reading(line)
      }
    }
  }
}

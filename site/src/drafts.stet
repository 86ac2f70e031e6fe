// A piece of work, and the two forms in which it's stored. The page works on a `Draft` alone. The
// other two can't change, since browsers and links already hold them.
import json { Json }
import ./braid { StrandCount }

// The lines before the first tilde have `least_strands`, or more if their words need them.
pub data Draft { text: Text, least_strands: StrandCount = 1, caret_line: Int = 1 }

// What a reload or a link brings back: a draft, and whether its ends were joined.
pub data Kept { text: Text, strands: StrandCount = 1, line: Int = 1, is_joined: Bool = false }
Kept is Json

pub fn Kept.new(draft: Draft, is_joined: Bool) -> Kept {
  Kept { text: draft.text, strands: draft.least_strands, line: draft.caret_line, is_joined }
}

pub fn Kept.draft(self) -> Draft {
  // The editor would show either as "\n", and its positions have to match the text.
  text = @text.replace("\r\n", "\n").replace("\r", "\n")
  Draft { text, least_strands: @strands, caret_line: @line }
}

// What Earlier work has of a draft, which is all but its caret.
pub data Sheet { text: Text, strands: StrandCount = 1 }
Sheet is Json

pub fn Sheet.new(draft: Draft) -> Sheet { Sheet { text: draft.text, strands: draft.least_strands } }

pub fn Sheet.draft(self) -> Draft { Draft { text: @text, least_strands: @strands } }

// Its first and last lines, since several sheets may start in the same way.
pub fn Sheet.caption(self) -> Text {
  lines = @text.lines().filter(line => not line.is_blank()).map(line => shortened(line.trim()))
  if lines.size <= 1 { lines.join("") } else { "{lines[0]} / {lines[lines.size - 1]}" }
}

fn shortened(line: Str) -> Text {
  if line.char_count() <= 32 { line } else { "{line.first_chars(31)}…" }
}

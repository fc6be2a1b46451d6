// What's left of the text once its comments are gone, a byte at a time. This is for claims.

// A line of prose, and the position among the file's lines of the one where it ends.
pub spec data Visible { text: List<u8>, last_row: Int }

// Reads on from a byte of a line, to the first line break that isn't in a comment. A comment gives
// a space, and none of its bytes.
pub spec fn visible_from(lines: [Str], row: Int, at: Int, is_in_comment: Bool) -> Visible {
  decreases (max(lines.size - row, 0), max(size_of(lines, row) - at, 0))

  if row < 0 or row >= lines.size or at < 0 { return Visible { text: [], last_row: row } }
  line = lines[row].bytes
  if at >= line.size {
    if is_in_comment and row + 1 < lines.size { return visible_from(lines, row + 1, 0, true) }
    return Visible { text: [], last_row: row }
  }

  if is_in_comment {
    if appears_at(line, "-->", at) {
      visible_from(lines, row, at + 3, false)
    } else {
      visible_from(lines, row, at + 1, true)
    }
  } else if opens_comment(line, at) {
    preceded(" ", visible_from(lines, row, at + 4, true))
  } else {
    preceded([line[at]], visible_from(lines, row, at + 1, false))
  }
}

pub spec fn opens_comment(line: [u8], at: Int) -> Bool {
  0 <= at < line.size and appears_at(line, "<!--", at) and (at == 0 or line[at - 1] != '`')
}

pub spec fn preceded(text: [u8], rest: Visible) -> Visible {
  Visible { ..rest, text: text + rest.text }
}

pub spec fn size_of(lines: [Str], row: Int) -> Int {
  if 0 <= row < lines.size { lines[row].size } else { 0 }
}

pub proof fn passes_prose(lines: [Str], row: Int, from: Int, to: Int) {
  decreases to - from
  require 0 <= row < lines.size, 0 <= from <= to <= lines[row].size
  require every at in from..to { not opens_comment(lines[row].bytes, at) }
  claim visible_from(lines, row, from, false)
    == preceded(lines[row].bytes[from..to], visible_from(lines, row, to, false))

  if from < to { passes_prose(lines, row, from + 1, to) }
}

pub proof fn passes_comment(lines: [Str], row: Int, from: Int, to: Int) {
  decreases to - from
  require 0 <= row < lines.size, 0 <= from <= to <= lines[row].size
  require every at in from..to { not appears_at(lines[row].bytes, "-->", at) }
  claim visible_from(lines, row, from, true) == visible_from(lines, row, to, true)

  if from < to { passes_comment(lines, row, from + 1, to) }
}

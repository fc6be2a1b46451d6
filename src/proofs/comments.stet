// Shows that searching for an opener or a closer is the same as reading a byte at a time.
part of comments

// Reads on from where only `rest` is left of a line.
spec fn visible_after(lines: [Str], row: Int, rest: Str, is_in_comment: Bool) -> Visible {
  visible_from(lines, row, size_of(lines, row) - rest.size, is_in_comment)
}

spec fn left_to_read(lines: [Str], row: Int, opened: Str?) -> Visible {
  rest = opened else return Visible { text: [], last_row: row }
  preceded(" ", visible_after(lines, row, rest, true))
}

spec fn is_cut_at_opener(text: [u8], before: Str, after: Str?) -> Bool {
  (every at in 0..before.size { not opens_comment(text, at) })
    and if after is some(rest) {
      text == before.bytes + opener + rest and opens_comment(text, before.size)
    } else {
      text == before.bytes
    }
}

spec fn is_cut_at_closer(text: [u8], before: Str, after: Str?) -> Bool {
  (every at in 0..before.size { not appears_at(text, closer, at) })
    and if after is some(rest) {
      text == before.bytes + closer + rest
    } else {
      text == before.bytes
    }
}

proof fn reaches_opener(lines: [Str], row: Int, text: Str, before: Str, after: Str?) {
  require 0 <= row < lines.size, is_cut_at_opener(text.bytes, before, after)
  require lines[row] == text or lines[row].ends_with(closer.bytes + text.bytes)
  claim visible_after(lines, row, text, false)
    == preceded(before.bytes, left_to_read(lines, row, after))
  claim if after is some(rest) { lines[row].ends_with(rest) }

  line = lines[row].bytes
  from = line.size - text.size

  passes_prose(lines, row, from, from + before.size)
}

proof fn reaches_closer(lines: [Str], row: Int, text: Str, before: Str, after: Str?) {
  require 0 <= row < lines.size,
    is_cut_at_closer(text.bytes, before, after),
    lines[row].ends_with(text)
  claim visible_after(lines, row, text, true)
    == visible_after(lines, row, after else "", after is none)
  claim if after is some(rest) { lines[row].ends_with(closer.bytes + rest.bytes) }

  line = lines[row].bytes
  from = line.size - text.size
  prove every at in from..=from + before.size {
    appears_at(line, closer, at) == appears_at(text.bytes, closer, at - from)
  }

  passes_comment(lines, row, from, from + before.size)
}

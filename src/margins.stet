// Reads the indents, quote marks and list markers that a line of Markdown begins with.

pub type Marker = quote | bullet | number

const blanks = ascii_set(" \t")
const digits = ascii_set_where(c => c is '0'..='9')

// The marker that the text begins with, and its size.
pub fn marker_of(text: Str) -> (Marker, Size)? {
  if text.starts_with(">") { return (:quote, 1) }
  end = text.skip(0, digits)
  if not (try text.get(end + 1)).is_space() { return none }
  if end == 0 and text[0] is '-' | '+' | '*' { return (:bullet, 1) }
  if end > 0 and text[end] is '.' | ')' { (:number, end + 1) } else { none }
}

// The indent is in columns from the last quote mark and its space, and includes any list markers.
pub data Margin { size: Size, quotes: Int, indent: Int, begins_item: Bool }

pub fn Margin.of(line: Str) -> Margin {
  var at = line.skip(0, blanks), quotes = 0, quoted = 0, begins_item = false
  while marker_of(line[at..]) is some((marker, size)) {
    begins_item = marker != :quote
    if marker == :quote {
      quotes += 1
      quoted = at + size
    }

    at = line.skip(at + size, blanks)
  }

  Margin { size: at, quotes, indent: columns_between(line, quoted, at), begins_item }
}

// The margin of a line of code, whose text may look like more markers. It's none if the line has
// too few quote marks.
pub fn Margin.of_code(line: Str, quotes: Int) -> Margin? {
  var at = line.skip(0, blanks), quoted = 0
  for _ in 0..quotes {
    if line.get(at) != '>' { return none }
    quoted = at + 1
    at = line.skip(quoted, blanks)
  }

  Margin { size: at, quotes, indent: columns_between(line, quoted, at), begins_item: false }
}

// The number of columns before a line's text.
pub fn indent_of(line: Str) -> Int { width_of(line[..line.skip(0, blanks)]) }

// `quoted` is the offset after the last quote mark, or 0. One space after that mark is a part of
// it.
fn columns_between(line: Str, quoted: Size, end: Size) -> Int {
  columns = width_of(line[..end]) - width_of(line[..quoted])
  if quoted > 0 and columns > 0 { columns - 1 } else { columns }
}

// A tab goes to the next multiple of four, as in Markdown.
fn width_of(margin: Str) -> Int {
  var width = 0
  for byte in margin.bytes {
    width += if byte == '\t' { 4 - width % 4 } else { 1 }
  }

  width
}

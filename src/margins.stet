// Reads the indents, quote marks and list markers that a line of Markdown begins with.

pub type Marker = quote | bullet | number

const digits = ascii_set_where(c => c is '0'..='9')

// The marker that the text begins with, and its size.
pub fn marker_of(text: Str) -> (Marker, Size)? {
  if text.starts_with(">") { return (:quote, 1) }
  end = text.skip(0, digits)
  if not (try text.get(end + 1)).is_space() { return none }
  if end == 0 and text[0] is '-' | '+' | '*' { return (:bullet, 1) }
  if end > 0 and text[end] is '.' | ')' { (:number, end + 1) } else { none }
}

// The number of columns before a line's text.
pub fn indent_of(line: Str) -> Int { width_of(line[..line.size - line.trim_start().size]) }

// A tab goes to the next multiple of four, as in Markdown.
fn width_of(margin: Str) -> Int {
  var width = 0
  for byte in margin.bytes {
    width += if byte == '\t' { 4 - width % 4 } else { 1 }
  }

  width
}

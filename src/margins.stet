// Reads the indents, quote marks and list markers that a line of Markdown begins with.

pub type Marker = quote | bullet | number

const blanks = ascii_set(" \t")
const digits = ascii_set_where(c => c is '0'..='9')

// The marker that the text begins with, and its size.
pub fn marker_of(text: Str) -> (Marker, Size)? {
  if text.starts_with(">") { return (:quote, 1) }
  end = text.skip(0, digits)
  if not (try text.get(end + 1)).is_space() { return none }
  if end == 0 and text[0] is '-' | '+' | '*' { return (:bullet, 1) }
  if end > 0 and text[end] is '.' | ')' { (:number, end + 1) } else { none }
}

// As in "---" or "* * *".
pub fn is_rule(line: Str) -> Bool {
  dash = line.trim().get(0) else return false
  dash is '-' | '*' | '_' | '='
    and line.bytes.all(byte => byte == dash or byte.is_space())
    and line.bytes.count(byte => byte == dash) >= 3
}

// Some or all of the markers that a line begins with, and the blanks around them.
pub data Margin {
  size: Size = 0,
  quotes: Int = 0,
  width: Int = 0,        // In columns.
  quote_width: Int = 0,  // The columns up to the end of the last quote mark.
}

pub fn Margin.of(line: Str) -> Margin {
  var margin = Margin.before_markers(line)
  while marker_of(line[margin.size..]) is some((_, size)) { margin.pass(line, size) }
  margin
}

// The indent and up to `most` quote marks, for a line whose text may look like more markers.
pub fn Margin.of_quotes(line: Str, most: Int) -> Margin {
  var margin = Margin.before_markers(line)
  margin.pass_quotes(line, most)
  margin
}

// The margin of a line of code. It's none if the line has too few quote marks.
pub fn Margin.of_code(line: Str, quotes: Int) -> Margin? {
  margin = Margin.of_quotes(line, quotes)
  if margin.quotes == quotes { margin } else { none }
}

pub fn Margin.before_markers(line: Str) -> Margin {
  var margin = Margin {}
  margin.pass(line, 0)
  margin
}

// Takes in the next marker, which has this size, and the blanks after it.
pub fn Margin.pass(edit self, line: Str, size: Size) {
  end = line.skip(@size + size, blanks)
  for byte in line[@size..end].bytes {
    // A tab goes to the next multiple of four, as in Markdown.
    @width += if byte == '\t' { 4 - @width % 4 } else { 1 }
    if byte == '>' {
      @quotes += 1
      @quote_width = @width
    }
  }

  @size = end
}

// Takes in the quote marks that come next, until it has `most` of them.
pub fn Margin.pass_quotes(edit self, line: Str, most: Int) {
  while @quotes < most and line.get(@size) == '>' { @pass(line, 1) }
}

// The columns since the last quote mark, with any list markers. One space after that mark is a part
// of it.
pub fn Margin.indent(self) -> Int {
  columns = @width - @quote_width
  if @quotes > 0 and columns > 0 { columns - 1 } else { columns }
}

// The number of columns before a line's text.
pub fn indent_of(line: Str) -> Int { Margin.before_markers(line).width }

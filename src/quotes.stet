// Tells the margin of a Markdown quote from a > that means "greater than". That goes by the line of
// each mark, so two marks in one paragraph may have different margins.
//
// A line loses as many > signs as are known not to be text, which depends on what's being read:
// - In a mark's braces or wording, that's as many as begin the mark's own line. Any more may be
//   mathematics (Quote.without_margin).
// - Straight before the mark that ends a wording, it's all of them. They're that mark's own margin,
//   and it may be in a deeper quote than the statement (without_next_margin).
// - In a name that's only in prose, it's all of them too. Such a name is read in order to report a
//   slip, so a > that was left in would hide one (without_any_margin).
import unicode
import ./lines { Line }
import ./margins { Margin }

// How many > signs begin a mark's line, and the offset at which its paragraph ends.
pub data Quote { depth: Int, end: Size }

// The offsets are in the paragraph. A line of nothing but its margin may end that early.
data QuotedLine { start: Size, end: Size, depth: Int, early_end: Size? = none }

// The quoted lines of a paragraph.
pub type Quotes {
  lines: List<QuotedLine> = [],
  // For each depth, the positions of its lines that have no early end yet. A line of nothing but a
  // margin ends just those of its own depth or more, and can take them from the end of this list.
  // Searching `lines` for them would be quadratic in a long quote.
  open_by_depth: List<List<Size>> = [],
}

pub fn Quotes.new() -> Quotes { Quotes {} }

// Adds the paragraph's next line, which begins at this offset.
pub fn Quotes.add(edit self, line: Line, start: Size) {
  text = line.content.text
  depth = Margin.of(text).quotes
  if depth == 0 { return }

  // A comment never ends a paragraph.
  if text.bytes.all(byte => byte == '>' or byte.is_space()) and not line.has_comment {
    @end_early(depth, start)
  } else {
    @open_by_depth.grow_to(depth + 1, [])
    @open_by_depth[depth].push(@lines.size)
    @lines.push(QuotedLine { start, end: start + text.size, depth })
  }
}

// Ends the paragraph at this offset, for the open lines that are at least this deep.
fn Quotes.end_early(edit self, depth: Int, offset: Size) {
  while @open_by_depth.size > depth and @open_by_depth.pop() is some(ended) {
    for at in ended { @lines[at].early_end = offset }
  }
}

// The quote of a mark at this offset in the paragraph's text.
pub fn Quotes.at(self, text: Str, offset: Size) -> Quote {
  if @lines.get(@lines.partition_point(each => each.end <= offset)) is some(line)
      and line.start <= offset {
    return Quote { depth: line.depth, end: line.early_end else text.size }
  }

  Quote { depth: 0, end: text.size }
}

// For text that begins on the mark's own line.
pub fn Quote.without_margin(self, text: Str) -> Text {
  if @depth == 0 { text } else { join_unquoted(text.split('\n').list(), @depth) }
}

// For a name in prose. By way of `lines`, it also loses a byte order mark that it begins with.
pub fn without_any_margin(text: Str) -> Text { join_unquoted(text.lines(), most: text.size) }

// Each line but the first loses its indent, and up to `most` > signs.
fn join_unquoted(take lines: List<Str>, most: Int) -> Text {
  for at in 1..lines.size {
    lines[at] = lines[at][Margin.of_quotes(lines[at], most).size..]
  }

  lines.join("\n")
}

// For the text straight before a mark. Only a last line of nothing but a margin is cut, and it
// keeps any list marker.
pub fn without_next_margin(text: Str) -> Str {
  (_, some(last_line)) = text.cut_last('\n') else return text
  if Margin.of(last_line).size < last_line.size { return text }
  unicode.split_suffix_where(text, c => c is '>' | ' ' | '\t').0
}

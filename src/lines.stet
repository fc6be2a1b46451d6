// Reads a file as lines that have no comments, and tells prose from code.
import ./comments { without_comments }
import ./items { Items }
import ./margins { Margin }
import ./passage { Passage }
import ./place { Place }
import ./problems { Problems }

// Marks count in both, but only prose has headings. A block's fences and a file's front matter are
// code too.
pub type Role = prose | code

pub data Line { content: Passage, role: Role, has_comment: Bool = false }

// A fenced block, inside which there are no comments.
data Block { place: Place, margin: Margin, closer: Text }

// In Markdown, a fence that's indented any further than the text around it is only code.
const max_fence_indent = 3

// Returns the lines, and what's inside each comment. A line of nothing but comments is left out, so
// that it doesn't end a paragraph.
pub fn read_lines(file: Size, text: Str, edit problems: Problems) -> (List<Line>, List<Passage>) {
  written = text.lines()
  var lines = List<Line>(), comments = List<Passage>(), open_block: Block? = none
  var items = Items(), lines_read = 0
  while lines_read < written.size {
    place = Place { file, line: lines_read + 1 }
    if open_block is some(block) and not block.holds(written[lines_read], items) {
      problems.error(
        block.place,
        "this block needs a {block.closer} before line {place.line}, which is outside its quote or indent",
      )
      open_block = none
    }

    line = if open_block is some(block) {
      content = Passage(place, written[lines_read])
      if block.is_closed_by(content.text) { open_block = none }
      Line { content, role: :code }
    } else {
      content = without_comments(written, place, edit comments, edit problems)
      items.read(content.text, written[lines_read])
      open_block = block_opened_by(content)
      has_comment = content.text != written[lines_read]
      Line { content, role: if open_block is none { :prose } else { :code }, has_comment }
    }

    is_only_comments = line.has_comment and line.content.text.is_blank()
    lines_read = line.content.last_line()
    if not is_only_comments { lines.push(line) }
  }

  if open_block is some(block) {
    problems.error(block.place, "this block is never closed by {block.closer}")
  }

  for at in 0..front_matter_size(lines) { lines[at].role = :code }

  (lines, comments)
}

// The number of lines in the YAML at the top of a file. Notes may begin with a rule instead, so
// every line has to look like YAML, or real headings could be hidden.
fn front_matter_size(lines: [Line]) -> Size {
  [first, second, ..] = lines else return 0
  if first.content.text.trim_end() != "---" or second.content.text.is_blank() { return 0 }
  var has_setting = false
  for at in 1..lines.size {
    text = lines[at].content.text.trim_end()
    if text is "---" | "..." {
      return if has_setting { at + 1 } else { 0 }
    }

    if text.is_empty() or text[0] is ' ' | '#' | '-' { continue }
    (key, value) = text.cut(':')
    if value is none or key.has('@') { return 0 }
    has_setting = true
  }

  0
}

fn block_opened_by(line: Passage) -> Block? {
  margin = Margin.of(line.text)
  text = line.text[margin.size..]
  closer = text[..max(text.skip(0, "`"), text.skip(0, "~"))]
  is_inline_code = closer.starts_with("`") and text[closer.size..].has('`')
  if closer.size < 3 or is_inline_code { return none }
  Block { place: line.first_word_place(), margin, closer }
}

// Whether a block goes on through a line. Markdown ends it along with its quote, its list item or
// its indent, and reading on from there would hide headings.
fn Block.holds(self, line: Str, items: Items) -> Bool {
  margin = Margin.of_code(line, @margin.quotes) else return false

  // The indent alone can't tell where an item ends. Under "- " a fence is only two columns in, and
  // outside a list such a block may have code at the left edge.
  items.hold(line) and @keeps_indent(margin, line)
}

// This is for a block that's indented by more than any open item accounts for. It may be indented
// code, or in a list that Items has lost, as it does when a sentence wraps to the left edge.
fn Block.keeps_indent(self, margin: Margin, line: Str) -> Bool {
  margin.indent() >= @margin.indent() - max_fence_indent or line[margin.size..].is_blank()
}

fn Block.is_closed_by(self, line: Str) -> Bool {
  margin = Margin.of_code(line, @margin.quotes) else return false
  text = line[margin.size..].trim_end()
  margin.indent() <= @margin.indent() + max_fence_indent
    and text.starts_with(@closer)
    and text.bytes.all(byte => byte == @closer[0])
}

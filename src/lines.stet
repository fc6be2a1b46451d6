// Reads a file as lines that have no comments, and tells prose from fenced blocks.
import ./comments { without_comments }
import ./margins { Margin }
import ./passage { Passage }
import ./place { Place }
import ./problems { Problems }

// Marks count in both, but only prose has headings. A block's fences are code too.
pub type Role = prose | code

pub data Line { content: Passage, role: Role }

// A fenced block, inside which there are no comments.
data Block { place: Place, margin: Margin, closer: Text }

// In Markdown, a fence that's indented any further than the text around it is only code.
const max_fence_indent = 3

// Returns the lines, and what's inside each comment. A line of nothing but comments is left out, so
// that it doesn't end a paragraph.
pub fn read_lines(file: Size, text: Str, edit problems: Problems) -> (List<Line>, List<Passage>) {
  written = text.lines()
  var lines = List<Line>(), comments = List<Passage>(), open_block: Block? = none
  var lines_read = 0
  while lines_read < written.size {
    place = Place { file, line: lines_read + 1 }
    if open_block is some(block) and not block.holds(written[lines_read]) {
      problems.error(
        block.place,
        "this block needs a {block.closer} before line {place.line}, which is outside its quote or indent",
      )
      open_block = none
    }

    line = if open_block is some(block) {
      content = Passage(place, written[lines_read])
      if block.is_closed_by(content.text) { open_block = none }
      Line { content, role: :code }
    } else {
      content = without_comments(written, place, edit comments, edit problems)
      open_block = block_opened_by(content)
      Line { content, role: if open_block is none { :prose } else { :code } }
    }

    is_only_comments = line.content.text.is_blank() and not written[lines_read].is_blank()
    lines_read = line.content.last_line()
    if not is_only_comments { lines.push(line) }
  }

  if open_block is some(block) {
    problems.error(block.place, "this block is never closed by {block.closer}")
  }

  (lines, comments)
}

fn block_opened_by(line: Passage) -> Block? {
  margin = Margin.of(line.text)
  text = line.text[margin.size..]
  closer = text[..max(text.skip(0, "`"), text.skip(0, "~"))]
  is_inline_code = closer.starts_with("`") and text[closer.size..].has('`')
  if closer.size < 3 or is_inline_code { return none }
  Block { place: line.first_word_place(), margin, closer }
}

// Markdown ends a block where its quote or its list item ends. Reading on would hide headings.
fn Block.holds(self, line: Str) -> Bool {
  margin = Margin.of_code(line, @margin.quotes) else return false
  least_indent = if @margin.begins_item {
    @margin.indent
  } else {
    @margin.indent - max_fence_indent
  }

  margin.indent >= least_indent or line[margin.size..].is_blank()
}

fn Block.is_closed_by(self, line: Str) -> Bool {
  margin = Margin.of_code(line, @margin.quotes) else return false
  text = line[margin.size..].trim_end()
  margin.indent <= @margin.indent + max_fence_indent
    and text.starts_with(@closer)
    and text.bytes.all(byte => byte == @closer[0])
}

// Reads a file as lines that have no comments, and tells prose from fenced blocks.
import ./comments { without_comments }
import ./passage { Passage }
import ./place { Place }
import ./problems { Problems }

// Marks count in both, but only prose has headings. A block's fences are code too.
pub type Role = prose | code

pub data Line { content: Passage, role: Role }

// A fenced block, inside which there are no comments.
data Block { place: Place, closer: Text }

// Returns the lines, and what's inside each comment. A line of nothing but comments is left out, so
// that it doesn't end a paragraph.
pub fn read_lines(file: Size, text: Str, edit problems: Problems) -> (List<Line>, List<Passage>) {
  written = text.lines()
  var lines = List<Line>(), comments = List<Passage>(), open_block: Block? = none
  var lines_read = 0
  while lines_read < written.size {
    place = Place { file, line: lines_read + 1 }
    line = if open_block is some(block) {
      content = Passage(place, written[lines_read])
      if block.is_closed_by(content.text) { open_block = none }
      Line { content, role: :code }
    } else {
      content = without_comments(written, place, edit comments, edit problems)
      open_block = block_opened_by(content)
      Line { content, role: if open_block is none { :prose } else { :code } }
    }

    is_only_comments = line.content.text.is_blank() and not written[lines_read].is_blank()
    lines_read = line.content.last_line()
    if not is_only_comments { lines.push(line) }
  }

  if open_block is some(block) {
    problems.error(block.place, "this block is never closed by {block.closer}")
  }

  (lines, comments)
}

fn block_opened_by(line: Passage) -> Block? {
  text = line.text.trim()
  fence_size = max(text.skip(0, "`"), text.skip(0, "~"))
  if fence_size < 3 or text[fence_size..].has('`') { return none }
  Block { place: line.first_word_place(), closer: text[..fence_size] }
}

fn Block.is_closed_by(self, line: Str) -> Bool {
  text = line.trim()
  text.starts_with(@closer) and text.bytes.all(byte => byte == @closer[0])
}

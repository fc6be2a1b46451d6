// Splits a file into paragraphs and Markdown headings.
import ./place { Place }
import ./problems { Problems }

// The text keeps its line breaks. A heading's level is 1 to 6, as in Markdown.
pub data Paragraph { place: Place, text: Text, heading_level: Int? = none }

// A code block or a comment, inside which a line that begins with # is no heading.
data Block { place: Place, closer: Text }

const comment_closer = "-->"

pub fn split_paragraphs(file: Size, text: Str, edit problems: Problems) -> List<Paragraph> {
  var paragraphs = List<Paragraph>(), is_continuing = false
  var open_block: Block? = none
  for index, line in text.trim_prefix("\u{feff}").lines() {
    place = Place { file, line: index + 1 }
    may_be_heading = open_block is none
    if open_block is some(block) {
      if block.is_closed_by(line) { open_block = none }
    } else if closer_for(line) is some(closer) {
      open_block = Block { place, closer }
    }

    if line.is_blank() {
      is_continuing = false
    } else if may_be_heading and hash_level(line) is some(level) {
      paragraphs.push(Paragraph { place, text: line, heading_level: level })
      is_continuing = false
    } else if is_continuing {
      edit last = paragraphs[paragraphs.size - 1]
      if may_be_heading and underline_level(line) is some(level) and may_be_title(last.text) {
        last.heading_level = level
        is_continuing = false
      } else {
        last.text.add("\n{line}")
      }
    } else {
      paragraphs.push(Paragraph { place, text: line })
      is_continuing = true
    }
  }

  if open_block is some(block) {
    problems.error(block.place, "this block is never closed by {block.closer}")
  }

  paragraphs
}

// If the line opens a block, returns what will close it.
fn closer_for(line: Str) -> Str? {
  text = line.trim()
  if text.starts_with("<!--") and not text.contains(comment_closer) { return comment_closer }
  fence_size = max(text.skip(0, "`"), text.skip(0, "~"))
  if fence_size < 3 or text[fence_size..].has('`') { return none }
  text[..fence_size]
}

fn Block.is_closed_by(self, line: Str) -> Bool {
  if @closer == comment_closer { return line.contains(comment_closer) }
  text = line.trim()
  text.starts_with(@closer) and text.bytes.all(byte => byte == @closer[0])
}

// The level of a heading such as "## Safety".
fn hash_level(line: Str) -> Int? {
  indent = line.skip(0, " ")
  end = line.skip(indent, "#")
  is_heading = indent <= 3 and 1 <= end - indent <= 6 and (end == line.size or line[end].is_space())
  if is_heading { end - indent } else { none }
}

// The level that a line of = or - gives the title above it.
fn underline_level(line: Str) -> Int? {
  text = line.trim_end()
  if text.size < 3 { return none }
  if text.skip(0, "=") == text.size { 1 } else if text.skip(0, "-") == text.size { 2 } else { none }
}

// A rule under "@qed" or under a long paragraph isn't meant to start a section.
fn may_be_title(text: Str) -> Bool { not text.has('\n') and not text.has('@') }

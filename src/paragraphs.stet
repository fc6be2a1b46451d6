// Splits a file into paragraphs, Markdown headings and comments.
import ./comments { without_comments }
import ./margins { indent_of, marker_of }
import ./passage { Passage }
import ./place { Place }
import ./problems { Problems }

// The prose keeps its line breaks, and has no comments. A heading's level is 1 to 6, as in
// Markdown.
pub data Paragraph { prose: Passage, heading_level: Int? = none }

// A fenced block, inside which there are no headings and no comments.
data Block { place: Place, closer: Text }

// Returns the paragraphs, and what's inside each comment.
pub fn split_paragraphs(
  file: Size,
  text: Str,
  edit problems: Problems,
) -> (List<Paragraph>, List<Passage>) {
  lines = text.trim_prefix("\u{feff}").lines()
  var paragraphs = List<Paragraph>(), comments = List<Passage>(), is_continuing = false
  var open_block: Block? = none
  var lines_read = 0
  while lines_read < lines.size {
    place = Place { file, line: lines_read + 1 }
    written = lines[lines_read]
    is_prose = open_block is none
    line = if is_prose {
      without_comments(lines, place, edit comments, edit problems)
    } else {
      Passage(place, written)
    }

    lines_read = line.last_line()
    if open_block is some(block) {
      if block.is_closed_by(line.text) { open_block = none }
    } else if closer_for(line.text) is some(closer) {
      open_block = Block { place: line.first_word_place(), closer }
    }

    if line.text.is_blank() {
      // A line of nothing but comments doesn't end a paragraph, or begin one.
      if written.is_blank() { is_continuing = false }
    } else if is_prose and hash_level(line.text) is some(level) {
      paragraphs.push(Paragraph { prose: line, heading_level: level })
      is_continuing = false
    } else if is_continuing {
      edit last = paragraphs[paragraphs.size - 1]
      if is_prose and underline_level(line.text) is some(level) and may_be_title(last.prose.text) {
        if level == 2 and may_be_above_rule(last.prose.text) {
          problems.error(
            line.place,
            "write a title with #, or leave a blank line above a rule: this could be either",
          )
        } else {
          last.heading_level = level
        }

        is_continuing = false
      } else {
        last.prose.append("\n", line)
      }
    } else {
      paragraphs.push(Paragraph { prose: line })
      is_continuing = true
    }
  }

  if open_block is some(block) {
    problems.error(block.place, "this block is never closed by {block.closer}")
  }

  (paragraphs, comments)
}

// If the line opens a block, returns what will close it.
fn closer_for(line: Str) -> Str? {
  text = line.trim()
  fence_size = max(text.skip(0, "`"), text.skip(0, "~"))
  if fence_size < 3 or text[fence_size..].has('`') { return none }
  text[..fence_size]
}

fn Block.is_closed_by(self, line: Str) -> Bool {
  text = line.trim()
  text.starts_with(@closer) and text.bytes.all(byte => byte == @closer[0])
}

// The level of a heading such as "## Safety".
fn hash_level(line: Str) -> Int? {
  indent = line.skip(0, " ")
  end = line.skip(indent, "#")
  is_heading = indent <= 3 and 1 <= end - indent <= 6 and (end == line.size or line[end].is_space())
  if is_heading { end - indent } else { none }
}

// The level that a line of = or - gives the title above it.
fn underline_level(line: Str) -> Int? {
  text = line.trim_end()
  if text.size < 3 { return none }
  if text.skip(0, "=") == text.size { 1 } else if text.skip(0, "-") == text.size { 2 } else { none }
}

// A rule under "@qed", a long paragraph or any other kind of block isn't meant to start a section.
fn may_be_title(line: Str) -> Bool {
  if line.has('\n') or line.has('@') { return false }
  text = line.trim()
  is_other_block = marker_of(text) is some((:quote | :bullet, _))
    or closer_for(text) is not none
    or is_rule(text)
    or is_tag(text)
  not is_other_block
}

// Plain text has numbered and indented titles, but Markdown would show a list or code, and a rule.
fn may_be_above_rule(line: Str) -> Bool {
  indent_of(line) >= 2 or marker_of(line.trim()) is some((:number, _))
}

// As in "---" or "* * *".
fn is_rule(line: Str) -> Bool {
  dashes = line.bytes.filter(byte => not byte.is_space())
  dashes.size >= 3 and dashes[0] is '-' | '*' | '_' | '=' and dashes.all(byte => byte == dashes[0])
}

// As in "</details>".
fn is_tag(text: Str) -> Bool { text.starts_with("<") and text.find('>') == text.size - 1 }

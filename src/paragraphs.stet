// Splits a file into paragraphs, Markdown headings and comments.
import ./lines { Line, read_lines }
import ./margins { indent_of, is_rule, marker_of }
import ./passage { Passage }
import ./problems { Problems }
import ./quotes { Quotes }

// The prose keeps its line breaks, and has no comments. A heading's level is 1 to 6, as in
// Markdown.
pub data Paragraph {
  prose: Passage,
  heading_level: Int? = none,
  stray_underlines: List<Size> = [],  // Their offsets in the prose. They start no section.
  quotes: Quotes = Quotes(),
}

// What's above a line. A title has only one line, so it can't come straight after text.
type Above = boundary | rule | text

data Heading { level: Int, line_count: Size }

// Returns the paragraphs, and what's inside each comment.
pub fn split_paragraphs(
  file: Size,
  text: Str,
  edit problems: Problems,
) -> (List<Paragraph>, List<Passage>) {
  (lines, comments) = read_lines(file, text, edit problems)
  var paragraphs = List<Paragraph>(), is_continuing = false, at = 0
  while at < lines.size {
    content = lines[at].content
    above: Above = if is_continuing { kind_of(lines[at - 1]) } else { :boundary }
    var line_count = 1
    if content.text.is_blank() {
      is_continuing = false
    } else if read_heading(lines[at..], above, edit problems) is some(heading) {
      paragraphs.push(Paragraph { prose: content, heading_level: heading.level })
      is_continuing = false
      line_count = heading.line_count
    } else if is_continuing {
      edit paragraph = paragraphs[paragraphs.size - 1]
      paragraph.prose.append("\n", content)
      paragraph.quotes.add(lines[at], paragraph.prose.text.size - content.text.size)
      if above == :text and may_underline(content.text, lines[at - 1].content.text) {
        paragraph.stray_underlines.push(paragraph.prose.text.size - content.text.trim_start().size)
      }
    } else {
      var paragraph = Paragraph { prose: content }
      paragraph.quotes.add(lines[at], 0)
      paragraphs.push(paragraph)
      is_continuing = true
    }

    at += line_count
  }

  (paragraphs, comments)
}

fn kind_of(line: Line) -> Above {
  if line.role == :code { :boundary } else if is_rule(line.content.text) { :rule } else { :text }
}

// The heading that these lines begin with.
fn read_heading(lines: [Line], above: Above, edit problems: Problems) -> Heading? {
  if lines[0].role != :prose { return none }
  title = lines[0].content.text
  if hash_level(title) is some(level) { return Heading { level, line_count: 1 } }

  underline = (try lines.get(1)).content
  level = try underline_level(underline.text)
  if above == :text or not may_be_title(title) { return none }
  if level == 2 and (above == :rule or may_be_above_rule(title)) {
    problems.error(
      underline.place,
      "write a title with #, or leave a blank line above a rule: this could be either",
    )
    return none
  }

  Heading { level, line_count: 2 }
}

// The level of a heading such as "## Safety".
fn hash_level(line: Str) -> Int? {
  indent = line.skip(0, " ")
  end = line.skip(indent, "#")
  is_heading = indent <= 3 and 1 <= end - indent <= 6 and (end == line.size or line[end].is_space())
  if is_heading { end - indent } else { none }
}

// The level that a line of = or - gives the title above it.
fn underline_level(line: Str) -> Int? {
  text = line.trim_end()
  if text.size < 3 { return none }
  if text.skip(0, "=") == text.size { 1 } else if text.skip(0, "-") == text.size { 2 } else { none }
}

// Whether a writer may have meant a line to make a title of the text above it.
fn may_underline(line: Str, text_above: Str) -> Bool {
  text = line.trim()
  text.size >= 2
    and max(text.skip(0, "="), text.skip(0, "-")) == text.size
    and not text_above.replace("@@", " ").contains("@qed")
}

// A rule under "@qed", or under any other kind of block, isn't meant to start a section.
fn may_be_title(line: Str) -> Bool {
  text = line.trim()
  is_other_block = marker_of(text) is some((:quote | :bullet, _)) or is_rule(text) or is_tag(text)
  not text.has('@') and not is_other_block
}

// Plain text has numbered and indented titles, but Markdown would show a list or code, and a rule.
fn may_be_above_rule(line: Str) -> Bool {
  indent_of(line) >= 2 or marker_of(line.trim()) is some((:number, _))
}

// As in "</details>".
fn is_tag(text: Str) -> Bool { text.starts_with("<") and text.find('>') == text.size - 1 }

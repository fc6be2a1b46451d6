// Reads what follows one mark's word: its braces, and a statement's wording. What it returns has no
// quote's margin in it.
import unicode
import ./paragraphs { Paragraph }
import ./problems { Malformed }
import ./quotes { Quote, without_next_margin }
import ./words { Token }

pub type MarkReader {
  word: Str,  // With its @, for messages.
  text: Str,  // The paragraph, as far as this mark may run.
  quote: Quote,
  pub readonly at: Size,  // The offset just past the word, or past the braces once they're read.
}

pub fn MarkReader.new(paragraph: Paragraph, token: Token) -> MarkReader {
  text = paragraph.prose.text[..]
  quote = paragraph.quotes.at(text, token.start)
  MarkReader { word: text[token.start..token.end], text: text[..quote.end], quote, at: token.end }
}

pub fn MarkReader.rest(self) -> Str { @text[@at..] }

// Only plain spaces may come between a mark's word and its brace.
fn MarkReader.opening_brace(self) -> Size? {
  open = @text.skip(@at, " ")
  if @text.get(open) == '{' { open } else { none }
}

pub fn MarkReader.is_at_brace(self) -> Bool { @opening_brace() is not none }

// Passes over any white space, even a line break.
pub fn MarkReader.skip_space(edit self) {
  @at += unicode.split_prefix_where(@rest(), c => c.is_space()).0.size
}

// Returns what's inside the braces that come next. Braces nest, and one after a backslash doesn't
// count, as in TeX.
pub fn MarkReader.read_braces(edit self) -> Text {
  open = @opening_brace() else fail Malformed { message: "{@word} needs \{…} after it" }
  var depth = 0, at = open
  while at < @text.size {
    match @text[at] {
      '\\' => at += 1
      '{' => depth += 1
      '}' => depth -= 1
      else => {}
    }

    if depth == 0 {
      @at = at + 1
      return @quote.without_margin(@text[open + 1..at])
    }

    at += 1
  }

  fail Malformed { message: "the \{ after {@word} is never closed" }
}

// Returns what's inside a statement's braces, and its wording. Both end before the mark at
// `next_part`, if the paragraph hasn't ended by then.
pub fn MarkReader.read_statement(edit self, next_part: Size?) -> (Text, Text) {
  if next_part is some(end) and end < @text.size {
    statement = without_next_margin(@text[@at..end])
    @text = @text[..@at + statement.size]
  }

  inside = @read_braces()
  (inside, @quote.without_margin(@rest()))
}

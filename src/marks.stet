// Finds the marks in a file's prose. Marks count even in code, so that a stray quote can't hide a
// citation or a gap. Those in a comment don't, and so the comment gets a warning.
part marks_spec, slips

import unicode
import ./contents {
  on_one_line, read_assumption, read_known, read_name, read_names, read_satisfies,
}
import ./paragraphs { Paragraph, split_paragraphs }
import ./passage { Passage }
import ./place { Place }
import ./problems { Malformed, Problems }
import ./quotes { Quote, Quotes, without_last_margin }
import ./theory { Kind }
import ./words {
  Keyword, Token, begins_in_word, find_tokens, from_first_word, hides_mark, is_spelled,
  is_whole_word, is_written, letters, needs_mark,
}

pub type Mark =
  | next_file  // Goes between the marks of two files.
  | heading(level: Int)
  | statement(kind: Kind, name: Text, wording: Text)
  | assume(name: Text, wording: Text)
  | shelved(names: List<Text>)
  | begin_proof(name: Text?, is_empty: Bool)
  | end_proof
  | cite(names: List<Text>)
  | see(names: List<Text>)
  | satisfies(claims: List<Claimed>, evidence: List<Text>)  // It has the evidence for them all.
  | gap(description: Text)
  | slip(Slip)

// One claim in a @satisfies: "name for target by evidence".
pub data Claimed { name: Text, target: Text? = none, evidence: List<Text> = [] }

// The offset is in its paragraph.
pub data Placed { mark: Mark, place: Place, offset: Size = 0 }

pub fn find_marks(file: Size, text: Str, edit problems: Problems) -> List<Placed> {
  var marks = List<Placed>()
  (paragraphs, comments) = split_paragraphs(file, text, edit problems)
  for comment in comments {
    if hides_mark(comment.text) {
      problems.warn(comment.place, "the marks in this comment don't count")
    }
  }

  error_places = problems.error_places()
  for index, paragraph in paragraphs {
    if paragraph.heading_level is some(level) {
      marks.push(Placed { mark: :heading(level), place: paragraph.prose.first_word_place() })
    }

    later = paragraphs[index + 1..]
    written = read_marks(paragraph.prose, paragraph.quotes, later, edit problems)
    marks.append(with_slips(written, paragraph, later, error_places))
  }

  marks
}

fn read_marks(
  prose: Passage,
  quotes: Quotes,
  later_paragraphs: [Paragraph],
  edit problems: Problems,
) -> List<Placed> {
  // No mark is quietly skipped, or read as another.
  claim problems.has_errors() or every at in 0..prose.text.size {
    every keyword: Keyword {
      if is_written(prose.text, at, keyword) {
        any each in result { is_from(each, prose, at, keyword) }
      }
    }
  }

  // Any other word after an @ is an error.
  claim problems.has_errors() or every at in 0..prose.text.size {
    if needs_mark(prose.text, at) {
      any keyword: Keyword { is_spelled(prose.text, at, keyword) }
    }
  }

  // And no mark is made up.
  claim every each in result {
    any at in 0..prose.text.size {
      any keyword: Keyword {
        is_spelled(prose.text, at, keyword) and is_from(each, prose, at, keyword)
      }
    }
  }

  var marks = List<Placed>()
  tokens = find_tokens(prose.text)
  for at, token in tokens {
    invariant problems.has_errors() or every done in tokens[..at] {
      prose.text[done.start] == '@'
        and done.keyword is some(keyword)
        and any each in marks { is_from(each, prose, done.start, keyword) }
    }

    place = prose.place_at(token.start)
    quote = quotes.at(prose.text, token.start)
    mark = read_mark(prose.text, token, quote, tokens[at + 1..], later_paragraphs) catch e {
      problems.error(place, e.message)
      continue
    }

    marks.push(Placed { mark, place, offset: token.start })
  }

  marks
}

fn read_mark(
  text: Str,
  token: Token,
  quote: Quote,
  later_tokens: [Token],
  later_paragraphs: [Paragraph],
) -> Mark {
  claim if succeeds {
    token.start < text.size
      and text[token.start] == '@'
      and token.keyword is not none
      and keyword_of(result) == token.keyword
  }

  written = text[token.start..token.end]
  if not written.starts_with("@") {
    fail Malformed { message: "{written}\{ needs an @ before it, or @@ if it's prose" }
  }

  keyword = token.keyword
    else fail Malformed { message: "{written} isn't a mark; write @{written} if it's prose" }
  rest = text[token.end..quote.end]
  match keyword {
    :theorem | :lemma | :known => {
      next_part = later_tokens.first_where(each => each.keyword?.starts_part == true)
      statement = if next_part is some(next) and next.start < quote.end {
        without_last_margin(text[token.end..next.start])
      } else {
        rest
      }

      unquoted = quote.without_margin(statement)
      (inside, wording) = read_braces(written, unquoted)
      if keyword == :known { return read_known(inside, wording) }
      kind: Kind = if keyword == :theorem { :theorem } else { :lemma }
      :statement(kind, read_name(inside), on_one_line(wording))
    }
    :assume => read_assumption(read_inside(written, rest, quote))
    :shelved => :shelved(read_names(read_inside(written, rest, quote)))
    :begin_proof => {
      (name, body) = read_proof(written, rest, quote)
      :begin_proof(name, is_empty_proof(text[quote.end - body.size..], later_paragraphs))
    }
    :end_proof => :end_proof
    :cite => :cite(read_names(read_inside(written, rest, quote)))
    :see => :see(read_names(read_inside(written, rest, quote)))
    :satisfies => read_satisfies(read_inside(written, rest, quote))
    :gap => :gap(
      if opening_brace(rest) is none { "" } else { on_one_line(read_inside(written, rest, quote)) }
    )
  }
}

// Returns the name that a proof gives, if any, and the text after that.
fn read_proof(written: Str, rest: Str, quote: Quote) -> (Text?, Str) {
  // Neither "@proof(name)" nor a name that has wrapped to the next line may pass for a proof of
  // whatever was stated last.
  if opening_brace(rest) is not none or rest.first_bytes(1) is "(" | "[" {
    return read_named_proof(written, rest, quote)
  }

  (_, body) = unicode.split_prefix_where(rest, c => c.is_space())
  if not body.starts_with("\{") { return (none, rest) }
  read_named_proof(written, body, quote) catch _ { (none, rest) }
}

fn read_named_proof(written: Str, rest: Str, quote: Quote) -> (Text?, Str) {
  (name, body) = read_braces(written, rest)
  (read_name(quote.without_margin(name)), body)
}

// Punctuation and markup are no argument, so a proof is empty if its first word is @qed.
fn is_empty_proof(rest: Str, later_paragraphs: [Paragraph]) -> Bool {
  if from_first_word(rest) is some(text) { return text.starts_with("@qed") }
  for paragraph in later_paragraphs {
    if from_first_word(paragraph.prose.text) is some(text) { return text.starts_with("@qed") }
  }

  false
}

fn opening_brace(rest: Str) -> Size? {
  at = rest.skip(0, " ")
  if rest.get(at) == '{' { at } else { none }
}

// Returns what's inside the braces that `rest` begins with, and what comes after them. Braces nest,
// and one after a backslash doesn't count, as in TeX.
fn read_braces(written: Str, rest: Str) -> (Str, Str) {
  open = opening_brace(rest) else fail Malformed { message: "{written} needs \{…} after it" }
  var depth = 0, at = open
  while at < rest.size {
    match rest[at] {
      '\\' => at += 1
      '{' => depth += 1
      '}' => depth -= 1
      else => {}
    }

    if depth == 0 { return (rest[open + 1..at], rest[at + 1..]) }
    at += 1
  }

  fail Malformed { message: "the \{ after {written} is never closed" }
}

fn read_inside(written: Str, rest: Str, quote: Quote) -> Text {
  quote.without_margin(read_braces(written, rest).0)
}

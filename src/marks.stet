// Finds the marks in a file's prose. Marks count even in code, so that a stray quote can't hide a
// citation or a gap. Those in a comment don't, and so the comment gets a warning.
part marks_spec

import ./contents {
  on_one_line, read_assumption, read_known, read_name, read_names, read_satisfies,
}
import ./openings { is_empty_proof }
import ./paragraphs { Paragraph, split_paragraphs }
import ./passage { Passage }
import ./place { Place }
import ./problems { Malformed, Problems }
import ./reader { MarkReader }
import ./slips { Slip, with_slips }
import ./theory { Kind }
import ./words { Keyword, Token, find_tokens, hides_mark, is_spelled, is_written, needs_mark }

pub type Mark =
  | next_file  // Goes between the marks of two files.
  | heading(level: Int)
  | statement(kind: Kind, name: Text, wording: Text)
  | assume(name: Text, wording: Text)
  | shelved(names: List<Text>)
  | begin_proof(name: Text?, is_empty: Bool)
  | end_proof
  | cite(names: List<Text>)
  | see(names: List<Text>)
  | satisfies(claims: List<WrittenClaim>, cited_evidence: List<Text>)
  | gap(description: Text)
  | slip(Slip)

// One item of a @satisfies, "name for target by evidence", as it's read from the mark. The outline
// makes it a PlacedClaim, and the linker looks up its names to make a Claim.
//
// Its evidence is what --trust shows beside it. What the proof cites is the mark's
// `cited_evidence`, which can't be worked out from the items: "a, b by x" shows x twice but cites
// it once, and "a by x, b by x" has the same items but cites it twice.
pub data WrittenClaim { name: Text, target: Text? = none, shown_evidence: List<Text> = [] }

// A mark runs from its @ to the end of its braces, or of its word if it has none. The offsets are
// in its paragraph.
pub data Placed { mark: Mark, place: Place, start: Size = 0, end: Size = 0 }

// Returns the headings, the marks and the slips, in the order that they're written.
pub fn find_marks(file: Size, text: Str, edit problems: Problems) -> List<Placed> {
  (paragraphs, comments) = split_paragraphs(file, text, edit problems)
  for comment in comments {
    if hides_mark(comment.text) {
      problems.warn(comment.place, "the marks in this comment don't count")
    }
  }

  var marks = List<Placed>()
  error_places = problems.error_places()
  for at, paragraph in paragraphs {
    if paragraph.heading_level is some(level) {
      marks.push(Placed { mark: :heading(level), place: paragraph.prose.first_word_place() })
    }

    later = paragraphs[at + 1..]
    written = read_marks(paragraph, later, edit problems)
    marks.append(with_slips(written, paragraph, later, error_places))
  }

  marks
}

fn read_marks(
  paragraph: Paragraph,
  later_paragraphs: [Paragraph],
  edit problems: Problems,
) -> List<Placed> {
  // No mark is quietly skipped, or read as another.
  claim problems.has_errors() or every at in 0..paragraph.prose.text.size {
    every keyword: Keyword {
      if is_written(paragraph.prose.text, at, keyword) {
        any each in result { is_from(each, paragraph.prose, at, keyword) }
      }
    }
  }

  // Any other word after an @ is an error.
  claim problems.has_errors() or every at in 0..paragraph.prose.text.size {
    if needs_mark(paragraph.prose.text, at) {
      any keyword: Keyword { is_spelled(paragraph.prose.text, at, keyword) }
    }
  }

  // And no mark is made up.
  claim every each in result {
    any at in 0..paragraph.prose.text.size {
      any keyword: Keyword {
        is_spelled(paragraph.prose.text, at, keyword)
          and is_from(each, paragraph.prose, at, keyword)
      }
    }
  }

  prose = paragraph.prose
  var marks = List<Placed>()
  tokens = find_tokens(prose.text)
  for at, token in tokens {
    invariant problems.has_errors() or every done in tokens[..at] {
      prose.text[done.start] == '@'
        and done.keyword is some(keyword)
        and any each in marks { is_from(each, prose, done.start, keyword) }
    }

    place = prose.place_at(token.start)
    (mark, end) = read_mark(paragraph, token, tokens[at + 1..], later_paragraphs) catch e {
      problems.error(place, e.message)
      continue
    }

    marks.push(Placed { mark, place, start: token.start, end })
  }

  marks
}

// Returns the mark, and the offset at which it ends.
fn read_mark(
  paragraph: Paragraph,
  token: Token,
  later_tokens: [Token],
  later_paragraphs: [Paragraph],
) -> (Mark, Size) {
  claim if succeeds {
    token.start < paragraph.prose.text.size
      and paragraph.prose.text[token.start] == '@'
      and token.keyword is not none
      and keyword_of(result.0) == token.keyword
  }

  keyword = read_keyword(paragraph.prose.text, token)
  var reader = MarkReader(paragraph, token)
  mark: Mark = match keyword {
    :theorem | :lemma | :known => {
      next_part = later_tokens.first_where(each => each.keyword?.starts_part == true)
      (inside, wording) = reader.read_statement(next_part?.start)
      if keyword == :known {
        read_known(inside, wording)
      } else {
        kind: Kind = if keyword == :theorem { :theorem } else { :lemma }
        :statement(kind, read_name(inside), on_one_line(wording))
      }
    }
    :assume => read_assumption(reader.read_braces())
    :shelved => :shelved(read_names(reader.read_braces()))
    :begin_proof => {
      name = read_proof_name(edit reader)
      :begin_proof(name, is_empty_proof(paragraph.prose.text[reader.at..], later_paragraphs))
    }
    :end_proof => :end_proof
    :cite => :cite(read_names(reader.read_braces()))
    :see => :see(read_names(reader.read_braces()))
    :satisfies => read_satisfies(reader.read_braces())
    :gap => :gap(if reader.is_at_brace() { on_one_line(reader.read_braces()) } else { "" })
  }

  (mark, reader.at)
}

fn read_keyword(text: Str, token: Token) -> Keyword {
  written = text[token.start..token.end]
  if not written.starts_with("@") {
    fail Malformed { message: "{written}\{ needs an @ before it, or @@ if it's prose" }
  }

  token.keyword
    else fail Malformed { message: "{written} isn't a mark; write @{written} if it's prose" }
}

// Neither "@proof(name)" nor a name that has wrapped to the next line may pass for a proof of
// whatever was stated last.
fn read_proof_name(edit reader: MarkReader) -> Text? {
  if reader.is_at_brace() or reader.rest().first_bytes(1) is "(" | "[" {
    return read_name(reader.read_braces())
  }

  // Braces that come any later are the proof's own text, unless they hold a name.
  var ahead = reader
  ahead.skip_space()
  if not ahead.is_at_brace() { return none }
  name = read_name(ahead.read_braces()) catch _ { return none }
  reader = ahead
  name
}

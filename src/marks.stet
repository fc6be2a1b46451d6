// Finds the marks in a file's prose. Marks count even in code, so that a stray quote can't hide a
// citation or a gap. Those in a comment don't, and so the comment gets a warning.
part slips

import unicode
import ./paragraphs { Paragraph, split_paragraphs }
import ./passage { Passage }
import ./place { Place }
import ./problems { Problems }
import ./quotes { Quote, Quotes, without_last_margin }
import ./theory { Kind }

pub type Mark =
  | next_file  // Goes between the marks of two files.
  | heading(level: Int)
  | statement(kind: Kind, name: Text, wording: Text)
  | assume(name: Text, wording: Text)
  | shelved(names: List<Text>)
  | begin_proof(name: Text?, is_empty: Bool)
  | end_proof
  | cite(names: List<Text>)
  | see(names: List<Text>)
  | satisfies(claims: List<Claimed>, evidence: List<Text>)  // It has the evidence for them all.
  | gap(description: Text)
  | slip(Slip)

// One claim in a @satisfies: "name for target by evidence".
pub data Claimed { name: Text, target: Text? = none, evidence: List<Text> = [] }

// The offset is in its paragraph.
pub data Placed { mark: Mark, place: Place, offset: Size = 0 }

// The words that may follow an @. One that starts a part also ends the wording of a statement.
table Keyword | word: Str   | starts_part: Bool {
  theorem     | "theorem"   | true
  lemma       | "lemma"     | true
  known       | "known"     | true
  assume      | "assume"    | true
  shelved     | "shelved"   | true
  begin_proof | "proof"     | true
  end_proof   | "qed"       | true
  cite        | "cite"      | false
  see         | "see"       | false
  satisfies   | "satisfies" | false
  gap         | "gap"       | false
}

// A word and the @ before it, by their offsets in a passage.
data Token { start: Size, end: Size, keyword: Keyword? }

data Malformed { message: Text }

const letters = ascii_set_where(c => c is 'a'..='z' | 'A'..='Z')

pub fn find_marks(file: Size, text: Str, edit problems: Problems) -> List<Placed> {
  var marks = List<Placed>()
  (paragraphs, comments) = split_paragraphs(file, text, edit problems)
  for comment in comments {
    if find_tokens(comment, is_comment: true).any(token => token.keyword is not none) {
      problems.warn(comment.place, "the marks in this comment don't count")
    }
  }

  error_places = problems.error_places()
  for index, paragraph in paragraphs {
    if paragraph.heading_level is some(level) {
      marks.push(Placed { mark: :heading(level), place: paragraph.prose.first_word_place() })
    }

    later = paragraphs[index + 1..]
    written = read_marks(paragraph.prose, paragraph.quotes, later, edit problems)
    marks.append(with_slips(written, paragraph, later, error_places))
  }

  marks
}

fn read_marks(
  prose: Passage,
  quotes: Quotes,
  later_paragraphs: [Paragraph],
  edit problems: Problems,
) -> List<Placed> {
  // No mark is quietly skipped, or read as another.
  claim problems.has_errors() or every at in 0..prose.text.size {
    every keyword: Keyword {
      if is_written(prose.text, at, keyword) {
        any each in result { is_from(each, prose, at, keyword) }
      }
    }
  }

  // Any other word after an @ is an error.
  claim problems.has_errors() or every at in 0..prose.text.size {
    if needs_mark(prose.text, at) {
      any keyword: Keyword { is_spelled(prose.text, at, keyword) }
    }
  }

  // And no mark is made up.
  claim every each in result {
    any at in 0..prose.text.size {
      any keyword: Keyword {
        is_spelled(prose.text, at, keyword) and is_from(each, prose, at, keyword)
      }
    }
  }

  var marks = List<Placed>()
  tokens = find_tokens(prose, is_comment: false)
  for at, token in tokens {
    invariant problems.has_errors() or every done in tokens[..at] {
      prose.text[done.start] == '@'
        and done.keyword is some(keyword)
        and any each in marks { is_from(each, prose, done.start, keyword) }
    }

    place = prose.place_at(token.start)
    quote = quotes.at(prose.text, token.start)
    mark = read_mark(prose.text, token, quote, tokens[at + 1..], later_paragraphs) catch e {
      problems.error(place, e.message)
      continue
    }

    marks.push(Placed { mark, place, offset: token.start })
  }

  marks
}

// An @ and the whole of one of the eleven words.
spec fn is_spelled(text: [u8], at: Int, keyword: Keyword) -> Bool {
  end = at + 1 + keyword.word.size
  0 <= at
    and end <= text.size
    and text[at] == '@'
    and text[at + 1..end] == keyword.word.bytes
    and not continues_word(text, end)
}

// A word runs through letters and digits, and a single hyphen or underscore between two of them.
spec fn continues_word(text: [u8], at: Int) -> Bool {
  is_letter_or_digit_at(text, at)
    or (0 <= at < text.size and text[at] is '-' | '_' and is_letter_or_digit_at(text, at + 1))
}

spec fn is_letter_or_digit_at(text: [u8], at: Int) -> Bool {
  0 <= at < text.size
    and text.decode_char(at) is some((c, _))
    and (unicode.is_letter(c) or unicode.is_digit(c))
}

spec fn is_written(text: [u8], at: Int, keyword: Keyword) -> Bool {
  is_spelled(text, at, keyword) and (at == 0 or text[at - 1] != '@')
}

// A single @ and a letter of any script, outside a mail address.
spec fn needs_mark(text: [u8], at: Int) -> Bool {
  0 <= at < text.size - 1
    and text[at] == '@'
    and (at == 0 or text[at - 1] != '@')
    and text.decode_char(at + 1) is some((c, _))
    and unicode.is_letter(c)
    and not is_in_address(text, at)
}

// The @ has an ASCII letter or digit before it, and a domain with a dot in it.
spec fn is_in_address(text: [u8], at: Int) -> Bool {
  0 < at < text.size
    and (text[at - 1].is_letter() or text[at - 1].is_digit())
    and any dot in at + 1..text.size - 1 {
      text[dot] == '.'
        and every other in at + 1..=dot + 1 { other == dot or fits_domain(text[other]) }
    }
}

spec fn fits_domain(byte: u8) -> Bool {
  byte is 'a'..='z' | 'A'..='Z' | '0'..='9' | '-' | 0x80..=0xff
}

spec fn is_from(placed: Placed, prose: Passage, at: Size, keyword: Keyword) -> Bool {
  keyword_of(placed.mark) == keyword and placed.place == prose.place_at(at)
}

spec fn keyword_of(mark: Mark) -> Keyword? {
  match mark {
    :next_file | :heading(_) | :slip(_) => none
    :statement(:theorem, _, _) => :theorem
    :statement(:lemma, _, _) => :lemma
    :statement(:known(_), _, _) => :known
    :assume(_, _) => :assume
    :shelved(_) => :shelved
    :begin_proof(_, _) => :begin_proof
    :end_proof => :end_proof
    :cite(_) => :cite
    :see(_) => :see
    :satisfies(_, _) => :satisfies
    :gap(_) => :gap
  }
}

spec fn is_token(text: [u8], token: Token) -> Bool {
  token.start < token.end <= text.size
    and if text[token.start] == '@' and token.keyword is some(keyword) {
      is_spelled(text, token.start, keyword)
    }
}

// In a comment a word has only ASCII letters, so that even "@proof-sketch" gets the warning.
fn find_tokens(passage: Passage, is_comment: Bool) -> List<Token> {
  claim is_comment or every token in result { is_token(passage.text, token) }
  claim is_comment or every start in 0..passage.text.size {
    if needs_mark(passage.text, start) {
      any token in result { token.start == start }
    }
  }

  claim every start in 0..passage.text.size {
    every keyword: Keyword {
      if is_written(passage.text, start, keyword) {
        any token in result { token.start == start and token.keyword == keyword }
      }
    }
  }

  text = passage.text
  var tokens = List<Token>(), at = 0
  while at < text.size {
    invariant 0 <= at <= text.size
    invariant is_comment or every token in tokens { is_token(text, token) }
    invariant is_comment or every start in 0..at {
      if needs_mark(text, start) {
        any token in tokens { token.start == start }
      }
    }

    invariant every start in 0..at {
      every keyword: Keyword {
        if is_written(text, start, keyword) {
          any token in tokens { token.start == start and token.keyword == keyword }
        }
      }
    }

    start = at
    if text.bytes[start..].starts_with("@@") {  // This is an @ that starts no mark.
      at += 2
      continue
    }

    word_start = if text[start] == '@' { start + 1 } else { start }
    at = text.skip(word_start, letters)
    if text[start] == '@' and not is_comment and has_letter_at(text, word_start) {
      at = end_of_word(text, at)
    }

    if at == word_start {
      at = start + 1
      continue
    }

    keyword = Keyword.all.first_where(each => each.word == text[word_start..at])
    token = Token { start, end: at, keyword }
    if is_meant_as_mark(text, token) { tokens.push(token) }
  }

  tokens
}

fn has_letter_at(text: Str, at: Size) -> Bool {
  text.bytes.decode_char(at) is some((c, _)) and unicode.is_letter(c)
}

// Reads to the end of a word, through letters and digits and a single - or _ between two of them.
fn end_of_word(text: Str, from: Size) -> Size {
  require from <= text.size
  claim from <= result <= text.size and not continues_word(text, result)
  claim result == from or continues_word(text, from)
  claim every at in from..result { text[at] != '@' }

  var end = from
  loop {
    next = if text.get(end) is some('-' | '_') { end + 1 } else { end }
    (c, size) = text.bytes.decode_char(next) else return end
    if not is_in_word(c) { return end }
    end = next + size
  }
}

// This errs toward yes, since a mark that's taken for prose could hide a citation or a gap.
fn is_meant_as_mark(text: Str, token: Token) -> Bool {
  before = if token.start == 0 { ' ' } else { text[token.start - 1] }
  has_brace = text.get(token.end) == '{'
  if text[token.start] != '@' {
    // The @ was forgotten, unless this is an escaped mark or a command of TeX's.
    return token.keyword is not none and has_brace and before is not '@' | '\\'
  }

  is_mail_address =
    (before.is_letter() or before.is_digit()) and begins_domain(text[token.start + 1..])
  token.keyword is not none or not is_mail_address
}

// As in "example.org". A full stop that ends a sentence has no letter straight after it.
fn begins_domain(text: Str) -> Bool {
  dot = text.bytes.find_where(byte => not is_in_label(byte)) else return false
  text[dot] == '.' and text.get(dot + 1) is some(next) and is_in_label(next)
}

fn is_in_label(byte: u8) -> Bool {
  byte.is_letter() or byte.is_digit() or byte == '-' or byte >= 0x80
}

fn read_mark(
  text: Str,
  token: Token,
  quote: Quote,
  later_tokens: [Token],
  later_paragraphs: [Paragraph],
) -> Mark {
  claim if succeeds {
    token.start < text.size
      and text[token.start] == '@'
      and token.keyword is not none
      and keyword_of(result) == token.keyword
  }

  written = text[token.start..token.end]
  if not written.starts_with("@") {
    fail Malformed { message: "{written}\{ needs an @ before it, or @@ if it's prose" }
  }

  keyword = token.keyword
    else fail Malformed { message: "{written} isn't a mark; write @{written} if it's prose" }
  rest = text[token.end..quote.end]
  match keyword {
    :theorem | :lemma | :known => {
      next_part = later_tokens.first_where(each => each.keyword?.starts_part == true)
      statement = if next_part is some(next) and next.start < quote.end {
        without_last_margin(text[token.end..next.start])
      } else {
        rest
      }

      unquoted = quote.without_margin(statement)
      (inside, wording) = read_braces(written, unquoted)
      if keyword == :known { return read_known(inside, wording) }
      kind: Kind = if keyword == :theorem { :theorem } else { :lemma }
      :statement(kind, read_name(inside), on_one_line(wording))
    }
    :assume => read_assumption(read_inside(written, rest, quote))
    :shelved => :shelved(read_names(read_inside(written, rest, quote)))
    :begin_proof => {
      (name, body) = read_proof(written, rest, quote)
      :begin_proof(name, is_empty_proof(text[quote.end - body.size..], later_paragraphs))
    }
    :end_proof => :end_proof
    :cite => :cite(read_names(read_inside(written, rest, quote)))
    :see => :see(read_names(read_inside(written, rest, quote)))
    :satisfies => read_satisfies(read_inside(written, rest, quote))
    :gap => :gap(
      if opening_brace(rest) is none { "" } else { on_one_line(read_inside(written, rest, quote)) }
    )
  }
}

// Returns the name that a proof gives, if any, and the text after that.
fn read_proof(written: Str, rest: Str, quote: Quote) -> (Text?, Str) {
  // Neither "@proof(name)" nor a name that has wrapped to the next line may pass for a proof of
  // whatever was stated last.
  if opening_brace(rest) is not none or rest.first_bytes(1) is "(" | "[" {
    return read_named_proof(written, rest, quote)
  }

  (_, body) = unicode.split_prefix_where(rest, c => c.is_space())
  if not body.starts_with("\{") { return (none, rest) }
  read_named_proof(written, body, quote) catch _ { (none, rest) }
}

fn read_named_proof(written: Str, rest: Str, quote: Quote) -> (Text?, Str) {
  (name, body) = read_braces(written, rest)
  (read_name(quote.without_margin(name)), body)
}

// Punctuation and markup are no argument, so a proof is empty if its first word is @qed.
fn is_empty_proof(rest: Str, later_paragraphs: [Paragraph]) -> Bool {
  if from_first_word(rest) is some(text) { return text.starts_with("@qed") }
  for paragraph in later_paragraphs {
    if from_first_word(paragraph.prose.text) is some(text) { return text.starts_with("@qed") }
  }

  false
}

fn from_first_word(text: Str) -> Str? {
  for (at, c) in unicode.char_indices(text) {
    if c == '@' or is_in_word(c) { return text[at..] }
  }

  none
}

fn opening_brace(rest: Str) -> Size? {
  at = rest.skip(0, " ")
  if rest.get(at) == '{' { at } else { none }
}

// Returns what's inside the braces that `rest` begins with, and what comes after them. Braces nest,
// and one after a backslash doesn't count, as in TeX.
fn read_braces(written: Str, rest: Str) -> (Str, Str) {
  open = opening_brace(rest) else fail Malformed { message: "{written} needs \{…} after it" }
  var depth = 0, at = open
  while at < rest.size {
    match rest[at] {
      '\\' => at += 1
      '{' => depth += 1
      '}' => depth -= 1
      else => {}
    }

    if depth == 0 { return (rest[open + 1..at], rest[at + 1..]) }
    at += 1
  }

  fail Malformed { message: "the \{ after {written} is never closed" }
}

fn read_inside(written: Str, rest: Str, quote: Quote) -> Text {
  quote.without_margin(read_braces(written, rest).0)
}

// Reads "name" or "name: wording". A colon with no space after it is a part of the name.
fn read_assumption(inside: Str) -> Mark {
  text = on_one_line(inside)
  (name, wording) = text.cut_text(": ")
  :assume(read_name(name), wording else "")
}

// Reads "name: source", in the same way.
fn read_known(inside: Str, wording: Str) -> Mark {
  text = on_one_line(inside)
  (name, some(source)) = text.cut_text(": ")
    else fail Malformed { message: `@known needs a source, as in @known{name: source}` }
  :statement(:known(source), read_name(name), on_one_line(wording))
}

// Each item between commas is a claim, except that a bare name after evidence is more evidence.
fn read_satisfies(inside: Str) -> Mark {
  var claims = List<Claimed>()
  for item in read_items(inside) {
    is_bare = item.target is none and item.evidence.is_empty()
    if is_bare and edit claims.last() is some(last) and not last.evidence.is_empty() {
      last.evidence.push(item.name)
    } else {
      claims.push(item)
    }
  }

  target_count = claims.count(each => each.target is not none)
  if 0 < target_count < claims.size {
    fail Malformed { message: `either every claim in a @satisfies has "for", or none does` }
  }

  evidence = claims.flat_map(each => each.evidence)
  if target_count == 0 and claims.find_where(each => not each.evidence.is_empty()) is some(first) {
    // As in "a, b by x".
    for at in 0..first { claims[at].evidence = claims[first].evidence }
  }

  :satisfies(claims, evidence)
}

fn read_items(inside: Str) -> List<Claimed> {
  inside.split(',').list().map(written => {
    item = on_one_line(written)
    (claimed, evidence) = item.cut_text(" by ")
    (name, target) = claimed.cut_text(" for ")
    Claimed {
      name: read_name(name),
      target: target.map(cited => read_name(cited)),
      evidence: if evidence is some(cited) { [read_name(cited)] } else { [] },
    }
  })
}

fn read_names(inside: Str) -> List<Text> { inside.split(',').list().map(name => read_name(name)) }

fn read_name(written: Str) -> Text {
  name = on_one_line(written)
  if name.is_empty() { fail Malformed { message: "a name is missing" } }
  if name.ends_with(":") or name.chars.any(c => c is ' ' | ',' | '{' | '}' | '@') {
    fail Malformed {
      message: "\"{name}\" isn't a name: it can't end in a colon, or have a space, a comma, a brace or an @",
    }
  }

  // An accented letter is the same name however an editor stores it.
  unicode.nfc(name)
}

fn on_one_line(text: Str) -> Text { unicode.words(text).join(" ") }

// Finds the words that are meant as marks, and says where any word begins and ends.
part words_spec

import unicode

// The words that may follow an @. One that starts a part also ends the wording of a statement.
pub table Keyword | word: Str   | starts_part: Bool {
  theorem         | "theorem"   | true
  lemma           | "lemma"     | true
  known           | "known"     | true
  assume          | "assume"    | true
  shelved         | "shelved"   | true
  begin_proof     | "proof"     | true
  end_proof       | "qed"       | true
  cite            | "cite"      | false
  see             | "see"       | false
  satisfies       | "satisfies" | false
  gap             | "gap"       | false
}

// A word and the @ before it, by their offsets in a text. The @ may have been forgotten.
pub data Token { start: Size, end: Size, keyword: Keyword? }

const letters = ascii_set_where(c => c is 'a'..='z' | 'A'..='Z')

// Finds each word in prose that has to be read as a mark, or else be an error.
pub fn find_tokens(text: Str) -> List<Token> {
  claim every token in result { is_token(text, token) }
  claim every start in 0..text.size {
    if needs_mark(text, start) {
      any token in result { token.start == start }
    }
  }

  claim every start in 0..text.size {
    every keyword: Keyword {
      if is_written(text, start, keyword) {
        any token in result { token.start == start and token.keyword == keyword }
      }
    }
  }

  var tokens = List<Token>(), at = 0
  while at < text.size {
    invariant 0 <= at <= text.size
    invariant every token in tokens { is_token(text, token) }
    invariant every start in 0..at {
      if needs_mark(text, start) {
        any token in tokens { token.start == start }
      }
    }

    invariant every start in 0..at {
      every keyword: Keyword {
        if is_written(text, start, keyword) {
          any token in tokens { token.start == start and token.keyword == keyword }
        }
      }
    }

    if is_escape(text, at) {
      at += 2
      continue
    }

    end = if text[at] == '@' and has_letter_at(text, at + 1) {
      end_of_word(text, text.skip(at + 1, letters))
    } else {
      text.skip(at, letters)
    }

    if end == at {
      at += 1
      continue
    }

    token = token_between(text, at, end)
    if is_meant_as_mark(text, token) { tokens.push(token) }
    at = end
  }

  tokens
}

// Whether a comment holds one of the eleven marks, well formed or not. A word there has only ASCII
// letters, so that even "@proof-sketch" counts.
pub fn hides_mark(comment: Str) -> Bool {
  claim every start in 0..comment.size {
    every keyword: Keyword {
      if is_written(comment, start, keyword) { result }
    }
  }

  var at = 0
  while at < comment.size {
    invariant 0 <= at <= comment.size
    invariant every start in 0..at {
      every keyword: Keyword { not is_written(comment, start, keyword) }
    }

    if is_escape(comment, at) {
      at += 2
      continue
    }

    first_letter = after_at_sign(comment, at)
    end = comment.skip(first_letter, letters)
    if end == first_letter {
      at += 1
      continue
    }

    token = token_between(comment, at, end)
    if token.keyword is not none and is_meant_as_mark(comment, token) { return true }
    at = end
  }

  false
}

// "@@" is an @ that starts no mark.
fn is_escape(text: Str, at: Size) -> Bool { text.bytes[at..].starts_with("@@") }

fn after_at_sign(text: Str, at: Size) -> Size {
  if text[at] == '@' { at + 1 } else { at }
}

fn token_between(text: Str, start: Size, end: Size) -> Token {
  word = text[after_at_sign(text, start)..end]
  Token { start, end, keyword: Keyword.all.first_where(each => each.word == word) }
}

fn has_letter_at(text: Str, at: Size) -> Bool {
  text.bytes.decode_char(at) is some((c, _)) and unicode.is_letter(c)
}

// Reads to the end of a word, through letters and digits and a single - or _ between two of them.
fn end_of_word(text: Str, from: Size) -> Size {
  require from <= text.size
  claim from <= result <= text.size and not continues_word(text, result)
  claim result == from or continues_word(text, from)
  claim every at in from..result { text[at] != '@' }

  var end = from
  loop {
    next = if text.get(end) is some('-' | '_') { end + 1 } else { end }
    (c, size) = text.bytes.decode_char(next) else return end
    if not is_in_word(c) { return end }
    end = next + size
  }
}

// This errs toward yes, since a mark that's taken for prose could hide a citation or a gap.
fn is_meant_as_mark(text: Str, token: Token) -> Bool {
  before = if token.start == 0 { ' ' } else { text[token.start - 1] }
  has_brace = text.get(token.end) == '{'
  if text[token.start] != '@' {
    // The @ was forgotten, unless this is an escaped mark or a command of TeX's.
    return token.keyword is not none and has_brace and before is not '@' | '\\'
  }

  is_mail_address =
    (before.is_letter() or before.is_digit()) and begins_domain(text[token.start + 1..])
  token.keyword is not none or not is_mail_address
}

// As in "example.org". A full stop that ends a sentence has no letter straight after it.
fn begins_domain(text: Str) -> Bool {
  dot = text.bytes.find_where(byte => not is_in_label(byte)) else return false
  text[dot] == '.' and text.get(dot + 1) is some(next) and is_in_label(next)
}

fn is_in_label(byte: u8) -> Bool {
  byte.is_letter() or byte.is_digit() or byte == '-' or byte >= 0x80
}

// The text from its first letter, digit or @, or none if it's all spaces and punctuation.
pub fn from_first_word(text: Str) -> Str? {
  for (at, c) in unicode.char_indices(text) {
    if c == '@' or is_in_word(c) { return text[at..] }
  }

  none
}

pub fn is_whole_word(text: Str, at: Size, word: Str) -> Bool {
  after = text[at..].strip_prefix(word) else return false
  not begins_in_word(after) and not ends_in_word(text[..at])
}

pub fn begins_in_word(text: Str) -> Bool { text.chars.first() is some(c) and is_in_word(c) }

// A character has at most four bytes.
fn ends_in_word(text: Str) -> Bool { text.last_bytes(4).chars.last() is some(c) and is_in_word(c) }

fn is_in_word(c: Char) -> Bool { unicode.is_letter(c) or unicode.is_digit(c) }

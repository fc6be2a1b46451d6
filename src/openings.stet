// Looks at how a proof begins, as far as its first word, which may be in a later paragraph.
import ./contents { loose_name, read_names }
import ./paragraphs { Paragraph }
import ./reader { MarkReader }
import ./slips { Slip }
import ./words { Token, begins_in_word, from_first_word }

// Punctuation and markup are no argument, so a proof is empty if its first word is @qed.
pub fn is_empty_proof(rest: Str, later_paragraphs: [Paragraph]) -> Bool {
  if from_first_word(rest) is some(text) { return text.starts_with("@qed") }
  for paragraph in later_paragraphs {
    if from_first_word(paragraph.prose.text) is some(text) { return text.starts_with("@qed") }
  }

  false
}

// Whether a proof's first words may name a result. `rest` is what's left of its first paragraph.
pub fn read_opening(rest: Str, first: Paragraph, later: [Paragraph]) -> Slip? {
  var names = List<Text>()
  for at in 0..=later.size {
    paragraph = if at == 0 { first } else { later[at - 1] }
    text: Str = if at == 0 { rest } else { paragraph.prose.text }
    words = from_first_word(text) else ""
    if words.strip_prefix("of") is some(after) and not begins_in_word(after) {
      return :opens_with_of
    }

    names.append(names_in_brackets(text, text.size - words.size))
    if words.starts_with("@see") {
      names.append(peek_at_see(paragraph, paragraph.prose.text.size - words.size))
    }

    if not words.is_empty() { break }
  }

  if names.is_empty() { none } else { :opens_with(names) }
}

// The names in the @see at this offset. Its paragraph may not have been read yet, and reading them
// all first would be slower. If it's malformed, it gets its error when it's read as a mark.
fn peek_at_see(paragraph: Paragraph, start: Size) -> List<Text> {
  var reader = MarkReader(paragraph, Token { start, end: start + "@see".size, keyword: :see })
  read_names(reader.read_braces()) catch _ { [] }
}

// The names in the brackets that open before a text's first word.
fn names_in_brackets(text: Str, first_word: Size) -> List<Text> {
  var names = List<Text>()
  for open in 0..first_word {
    if inside_brackets(text, open, first_word) is some(inside)
        and loose_name(inside) is some(name) {
      names.push(name)
    }
  }

  names
}

// Brackets nest, as in "(3(a))". It gives up where there can be no name, or where another of the
// same kind opens before the first word, so that it doesn't read the same text again and again.
fn inside_brackets(text: Str, open: Size, first_word: Size) -> Str? {
  closer = ")]}"[try "([\{".find(text[open])]
  var depth = 1
  for at in open + 1..text.size {
    if text[at] == '@' or (text[at] == text[open] and at < first_word) { return none }
    if text[at] == text[open] { depth += 1 }
    if text[at] == closer { depth -= 1 }
    if depth == 0 { return text[open + 1..at] }
  }

  none
}

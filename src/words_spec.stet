// What the claims about words say: where a text has a mark's word, and where it needs one.
part of words

// An @ and the whole of one of the eleven words.
pub spec fn is_spelled(text: [u8], at: Int, keyword: Keyword) -> Bool {
  end = at + 1 + keyword.word.size
  0 <= at
    and end <= text.size
    and text[at] == '@'
    and text[at + 1..end] == keyword.word.bytes
    and not continues_word(text, end)
}

// A word runs through letters and digits, and a single hyphen or underscore between two of them.
spec fn continues_word(text: [u8], at: Int) -> Bool {
  is_letter_or_digit_at(text, at)
    or (0 <= at < text.size and text[at] is '-' | '_' and is_letter_or_digit_at(text, at + 1))
}

spec fn is_letter_or_digit_at(text: [u8], at: Int) -> Bool {
  0 <= at < text.size
    and text.decode_char(at) is some((c, _))
    and (unicode.is_letter(c) or unicode.is_digit(c))
}

pub spec fn is_written(text: [u8], at: Int, keyword: Keyword) -> Bool {
  is_spelled(text, at, keyword) and (at == 0 or text[at - 1] != '@')
}

// A single @ and a letter of any script, outside a mail address.
pub spec fn needs_mark(text: [u8], at: Int) -> Bool {
  0 <= at < text.size - 1
    and text[at] == '@'
    and (at == 0 or text[at - 1] != '@')
    and text.decode_char(at + 1) is some((c, _))
    and unicode.is_letter(c)
    and not is_in_address(text, at)
}

// The @ has an ASCII letter or digit before it, and a domain with a dot in it.
spec fn is_in_address(text: [u8], at: Int) -> Bool {
  0 < at < text.size
    and (text[at - 1].is_letter() or text[at - 1].is_digit())
    and any dot in at + 1..text.size - 1 {
      text[dot] == '.'
        and every other in at + 1..=dot + 1 { other == dot or fits_domain(text[other]) }
    }
}

spec fn fits_domain(byte: u8) -> Bool {
  byte is 'a'..='z' | 'A'..='Z' | '0'..='9' | '-' | 0x80..=0xff
}

pub spec fn is_token(text: [u8], token: Token) -> Bool {
  token.start < token.end <= text.size
    and if text[token.start] == '@' and token.keyword is some(keyword) {
      is_spelled(text, token.start, keyword)
    }
}

// Reads what's inside braces: names, wording, a source or claims.
import unicode
import ./marks { Mark, WrittenClaim }
import ./problems { Malformed }
import ./quotes { without_any_margin }

// Reads "name" or "name: wording". A colon with no space after it is a part of the name.
pub fn read_assumption(inside: Str) -> Mark {
  text = on_one_line(inside)
  (name, wording) = text.cut_text(": ")
  :assume(read_name(name), wording else "")
}

// Reads "name: source", in the same way.
pub fn read_known(inside: Str, wording: Str) -> Mark {
  text = on_one_line(inside)
  (name, some(source)) = text.cut_text(": ")
    else fail Malformed { message: `@known needs a source, as in @known{name: source}` }
  :statement(:known(source), read_name(name), on_one_line(wording))
}

// Each item between commas is a claim, except that a bare name after evidence is more evidence.
pub fn read_satisfies(inside: Str) -> Mark {
  var claims = List<WrittenClaim>()
  for item in read_items(inside) {
    is_bare = item.target is none and item.shown_evidence.is_empty()
    if is_bare and edit claims.last() is some(last) and not last.shown_evidence.is_empty() {
      last.shown_evidence.push(item.name)
    } else {
      claims.push(item)
    }
  }

  target_count = claims.count(each => each.target is not none)
  if 0 < target_count < claims.size {
    fail Malformed { message: `either every claim in a @satisfies has "for", or none does` }
  }

  cited_evidence = claims.flat_map(each => each.shown_evidence)
  if target_count == 0
      and claims.find_where(each => not each.shown_evidence.is_empty()) is some(first) {
    // As in "a, b by x", where x is shown for both.
    for at in 0..first { claims[at].shown_evidence = claims[first].shown_evidence }
  }

  :satisfies(claims, cited_evidence)
}

fn read_items(inside: Str) -> List<WrittenClaim> {
  inside.split(',').list().map(written => {
    item = on_one_line(written)
    (claimed, evidence) = item.cut_text(" by ")
    (name, target) = claimed.cut_text(" for ")
    WrittenClaim {
      name: read_name(name),
      target: target.map(cited => read_name(cited)),
      shown_evidence: if evidence is some(cited) { [read_name(cited)] } else { [] },
    }
  })
}

pub fn read_names(inside: Str) -> List<Text> {
  inside.split(',').list().map(name => read_name(name))
}

pub fn read_name(written: Str) -> Text {
  name = on_one_line(written)
  if name.is_empty() { fail Malformed { message: "a name is missing" } }
  if name.ends_with(":") or name.chars.any(c => c is ' ' | ',' | '{' | '}' | '@') {
    fail Malformed {
      message: "\"{name}\" isn't a name: it can't end in a colon, or have a space, a comma, a brace or an @",
    }
  }

  // An accented letter is the same name however an editor stores it.
  unicode.nfc(name)
}

// A name in prose, which may have wrapped inside a quote. It's none if it couldn't be a name.
pub fn loose_name(written: Str) -> Text? {
  read_name(without_any_margin(written)) catch _ { none }
}

pub fn on_one_line(text: Str) -> Text { unicode.words(text).join(" ") }

// Tests what's read from inside a mark's braces.
import ./marks { error_in, marks_of }

test "a name is one word" {
  expect error_in(each(`@cite{a b}`, `@lemma{a,b}`, `@assume{a:}`)).contains("isn't a name")
}

test "a known result with no source is an error" {
  expect error_in(each(`@known{k} K.`, `@known{k:}`, `@known{k: }`, `@known{k:Knuth}`, `@known{}`))
    == `@known needs a source, as in @known{name: source}`
}

// Each claim as "name/target/evidence", and then all of the mark's evidence.
fn claims_in(inside: Str) -> Text {
  [:satisfies(claims, evidence)] = marks_of("@satisfies\{{inside}}") else panic("it's one mark")
  shown = claims.map(each => "{each.name}/{each.target else ""}/{each.shown_evidence.join("+")}")
  "{shown.join(" ")}; {evidence.join(" ")}"
}

test claims_in {
  "a, b"                          => "a// b//; "
  "a, b by\nc, d"                 => "a//c+d b//c+d; c d"
  "a, b by x"                     => "a//x b//x; x"
  "a by x, b by x"                => "a//x b//x; x x"
  "a by x, b by y"                => "a//x b//y; x y"
  "a\nfor  l"                     => "a/l/; "
  "a for l,a for m"               => "a/l/ a/m/; "
  "a for l, b for m by x"         => "a/l/ b/m/x; x"
  "a for l by x, y, b for m by z" => "a/l/x+y b/m/z; x y z"
  "for, by by for"                => "for//for by//for; for"
}

test "either every claim in a mark has a for, or none does" {
  inside = each("a, b for l", "a for l, b", "a by x, b for l", "a for l by x, b by y")
  expect error_in("@satisfies\{{inside}}")
    == `either every claim in a @satisfies has "for", or none does`
}

test "a claim's parts are one name each, and for comes before by" {
  inside = each("a for", "for l", "a for l m", "a for l for m", "a by x for l", "a for l by")
  expect error_in("@satisfies\{{inside}}").contains("isn't a name")
}

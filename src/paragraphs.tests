fn paragraphs_of(text: Str) -> List<Paragraph> {
  var problems = Problems()
  (paragraphs, _) = split_paragraphs(0, text, edit problems)
  expect problems.list.is_empty()
  paragraphs
}

// The line and the level of each heading.
fn headings_of(text: Str) -> List<(Int, Int)> {
  paragraphs_of(text).filter_map(
    each => each.heading_level.map(level => (each.prose.first_word_place().line, level))
  )
}

test "blank lines and headings end paragraphs, whatever the line endings" {
  paragraphs = paragraphs_of("\u{feff}# Title\r\none\r\ntwo\r\n \r\nthree\n## More\nfour")
  expect paragraphs.map(each => each.prose.text)
    == ["# Title", "one\ntwo", "three", "## More", "four"]
  expect paragraphs.map(each => each.prose.place.line) == [1, 2, 5, 6, 7]
}

test headings_of {
  "\u{feff}# a\n   ###### b\n##"         => [(1, 1), (2, 6), (3, 2)]
  "#a\n    # b\n####### c"               => []
  "a\n===\n\nb\n---\n\n---"              => [(1, 1), (4, 2)]
  "@qed\n---\n\na\nb\n---\n\nc\n--"      => []
  "```sh\n# a\n\nb\n---\n```\n# c"       => [(7, 1)]
  "````\n```\n~~~~\n# a\n`````\n# b"     => [(6, 1)]
  "~~~\n~~~ a\n# b\n~~~\n```c``` d\n# e" => [(6, 1)]
  "<!--\n# a\n-->\n<!-- b -->\n# c"      => [(5, 1)]
}

test "a block that's never closed is an error, since it would hide the headings after it" {
  var problems = Problems()
  _ = split_paragraphs(0, "a\n```\n# b", edit problems)
  expect problems.list.map(each => "{each.place.line}: {each.message}")
    == ["2: this block is never closed by ```"]
}

test "a block that's still open where its quote, list item or indented code ends is an error" {
  block = each("> ```\n> a", "- ```\n  a", "    ```\n    a")
  var problems = Problems()
  _ = split_paragraphs(0, "{block}\n# b\n```sh\n```", edit problems)
  expect problems.list.map(each => "{each.place.line}: {each.message}")
    == ["1: this block needs a ``` before line 3, which is outside its quote or indent"]
}

test "a block's indent ends it, in a list item whose sentence wraps to the left edge" {
  var problems = Problems()
  _ = split_paragraphs(0, "10. Build\nit:\n    ```\n# b", edit problems)
  expect problems.list.map(each => "{each.place.line}: {each.message}")
    == ["3: this block needs a ``` before line 4, which is outside its quote or indent"]
}

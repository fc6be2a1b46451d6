// Writes Markdown a block at a time, and compares the headings that are found with those that were
// written. A heading too many, or one too few, can take an assumption away from a theorem.
import server/scenarios { CommandResult }
import ./commands { expect_run, joined, refused }
import ./marks { find_marks }
import ./problems { Problems }

// What a reader takes a block for, if a line of dashes comes straight after it.
type Dashed = title | rule | either

table Body | text: Str              | dashed: Dashed {
  line     | "One line."            | :title
  signed   | "-1 is *odd*"          | :title
  decimal  | "2.1 Safety"           | :title
  tagged   | "<b>Safety</b>"        | :title
  lines    | "Two\nlines."          | :rule
  marked   | "Done. @qed"           | :rule
  dash     | "- An item."           | :rule
  star     | " * An item."          | :rule
  plus     | "+\tAn item."          | :rule
  items    | "1. One.\n2. Two."     | :rule
  quote    | "> A remark."          | :rule
  nested   | ">- An item."          | :rule
  tag      | "</details>"           | :rule
  dashes   | "---"                  | :rule
  stars    | "* * *"                | :rule
  stripe   | "_____"                | :rule
  bar      | "====="                | :rule
  fenced   | "```\n# Code\n\n```"   | :rule
  numbered | "1. Safety"            | :either
  counted  | "12) Safety"           | :either
  code     | "    x = 1"            | :either
  tabbed   | "\tx = 1"              | :either
  loose    | "- An item.\n\n  More" | :either
}

table Heading | text: Str          | level: Int {
  hashed      | "### Title"        | 3
  doubled     | "Title\n==="       | 1
  dashed      | "Title\n---"       | 2
  numbered    | "1. Title\n======" | 1
  centered    | "    Title\n=====" | 1
}

// What comes before the first line of a fenced block, and before each later one.
table Nesting | first: Str           | later: Str {
  top         | ""                   | ""
  indented    | "   "                | "   "
  bullet      | "- "                 | "  "
  number      | "10. "               | "    "
  tabbed      | "*\t"                | "\t"
  inner       | "- 1) "              | "     "
  item_body   | "- An item.\n\n    " | "    "
  quote       | "> "                 | "> "
  tight_quote | ">"                  | " > "
  two_quotes  | "> > "               | "> > "
  quoted_item | "> - "               | ">   "
  item_quote  | "- > "               | "  > "
}

table Fence | opener: Str | closer: Str {
  backticks | "```"       | "```"
  named     | "```sh"     | "`````"
  tildes    | "~~~ `sh`"  | "~~~ "
}

// None of these is a heading, a comment or the end of the block.
table Code       | text: Str {
  blank          | ""
  hashed         | "# Build"
  title          | "Title"
  underline      | "==="
  opener         | "<!--"
  deep_backticks | "    ```"
  deep_tildes    | "\t\t~~~"
  quoted         | "> ```"
  listed         | "- ```"
  named          | "```sh"
}

table Setting | text: Str {
  blank       | ""
  remark      | "# Settings"
  pair        | "date created: 2027-01-09"
  address     | "author: ann@example.org"
  list        | "tags:\n- one\n  - two"
  long        | "abstract: |\n  # Safety"
  comment     | "<!--\nA remark.\n---\n-->"
}

type Block = heading(Heading) | body(Body) | above_dashes(Body) | fenced(Nesting, Fence, List<Code>)

// The line and the level of each heading, and the line of each problem.
data Reading { headings: List<(Int, Int)> = [], problems: List<Int> = [] }

data Notes { text: Text = "", expected: Reading = Reading {} }

fn Notes.add(edit self, block: Block) {
  line = @text.count("\n") + 1
  match block {
    :heading(heading) => {
      @text.add(heading.text)
      @expected.headings.push((line, heading.level))
    }
    :body(body) => @text.add(body.text)
    :above_dashes(body) => {
      @text.add("{body.text}\n---")
      match body.dashed {
        :title => @expected.headings.push((line, 2))
        :rule => {}
        :either => @expected.problems.push(@text.count("\n") + 1)
      }
    }
    :fenced(nesting, fence, code) => {
      @text.add("{nesting.first}{fence.opener}\n")
      for each in code { @text.add("{"{nesting.later}{each.text}".trim_end()}\n") }
      @text.add("{nesting.later}{fence.closer}")
    }
  }

  @text.add("\n\n")
}

fn read(text: Str) -> Reading {
  var problems = Problems()
  headings = find_marks(0, text, edit problems).filter_map(each => {
    if each.mark is :heading(level) { some((each.place.line, level)) } else { none }
  })

  Reading { headings, problems: problems.list.map(each => each.place.line) }
}

test "the headings are those that were written, and any doubt is reported" (blocks: List<Block>) {
  var notes = Notes {}
  for block in blocks { notes.add(block) }
  expect read(notes.text) == notes.expected
}

test "a heading needs no blank line after a block that has ended" (heading: Heading) {
  above =
    each("# Title", "Title\n===", "Prose.\n```\n```", "- ```\n  ```", "---\ntitle: Notes\n...")
  var notes = Notes { text: "{above}\n", expected: read(above) }
  notes.add(:heading(heading))
  expect read(notes.text) == notes.expected
}

test "a heading may follow a rule, but a line between a rule and dashes is an error" (
  heading: Heading,
) {
  var notes = Notes { text: "Two\nlines.\n{each("---", "* * *", "=====")}\n" }
  notes.add(:heading(heading))
  expect read(notes.text)
    == if heading == :dashed { Reading { problems: [5] } } else { notes.expected }
}

test "each kind of block hides each kind of code, and no heading after it" {
  var notes = Notes {}
  notes.add(:fenced(each(Nesting.all), each(Fence.all), Code.all.map(code => code)))
  notes.add(:heading(:hashed))
  expect read(notes.text) == notes.expected
}

test "front matter has no headings, and hides none" (settings: List<Setting>, blocks: List<Block>) {
  (top, end) =
    each(("# Draft\ntitle: Notes", "---"), ("title: Notes", "---"), ("title: Notes", "..."))
  var notes = Notes {
    text: "---\n{top}\n{settings.map(each => "{each.text}\n").join("")}{end}\n\n",
  }

  for block in blocks { notes.add(block) }
  expect read(notes.text) == notes.expected
}

test "a rule at the top of a file isn't front matter" {
  text = each(
    "---\n# Title\n\n---",
    "---\n# Title\nNote: this.",
    "---\n\n# Title\nNote: this.\n\n---",
    "---\n# Title\nNote: this.\nAnd prose.\n\n---",
    "---\n# Title\n@assume\{a: A.}\n\n---",
  )
  expect read(text).headings.map(((_, level)) => level) == [1]
}

// A list item or a quote, by what comes before its first line and before each later one.
table Container | first: Str | later: Str {
  dash          | "- "       | "  "
  star          | "* "       | "  "
  plus          | " + "      | "   "
  wide          | "-   "     | "    "
  number        | "1. "      | "   "
  bracket       | "10) "     | "    "
  lone_bullet   | "+\n  "    | "  "
  lone_number   | "2.\n   "  | "   "
  quote         | "> "       | "> "
}

// What a container holds before the next one, or before the block.
table Lead | lines: Str {
  nothing  | ""
  text     | "Build it:\n"
  loose    | "One.\n\nTwo.\n\n"
  sublist  | "One.\n- Inner.\n  1. Innermost.\n"
  quoted   | "One.\n> - Inner.\n\n"
  block    | "~~~\n- Code.\n~~~\n"
  comment  | "<!-- a --> One.\n<!-- b -->\n"
}

// Puts lines inside containers, of which the first is the outermost.
fn nested(containers: [(Container, Lead)], lines: Str) -> Text {
  var text = copy lines
  for (container, lead) in containers.reversed() {
    inside = "{lead.lines}{text}"
    text = ""
    for at, line in inside.lines() {
      text.add("{"{if at == 0 { container.first } else { container.later }}{line}".trim_end()}\n")
    }
  }

  text
}

fn expect_block_to_end_with(containers: [(Container, Lead)]) {
  closed = nested(containers, "```\n# Build\n\n```\n")
  expect read("{closed}# Title") == Reading { headings: [(closed.count("\n") + 1, 1)] }

  // The block is left open, and then all but the first few containers end.
  open = nested(containers, "```\nmake\n\n")
  fence_line = open.count("\n") - 2
  for kept in 0..containers.size {
    margin = containers[..kept].map(((container, _)) => container.later).join("")
    expect_error_at(fence_line, "{open}{margin}Text.")
    if containers[kept].0 != :quote {
      // The item ends even at a line that's one column short, and has the same quote marks.
      inner = containers[kept..].map(((container, _)) => container.later).join("")
      quotes = inner[inner.find_or_end('>')..]
      expect_error_at(fence_line, "{open}{margin}{containers[kept].0.later[1..]}{quotes}Text.")
    }
  }
}

// The last line of the text is the first that's outside the block.
fn expect_error_at(fence_line: Int, text: Str) {
  last = text.count("\n") + 1
  var problems = Problems()
  marks = find_marks(0, "{text}\n# Title", edit problems)
  expect marks.map(each => each.place.line) == [last + 1]
  expect problems.list.map(each => "{each.place.line}: {each.message}") == [
    "{fence_line}: this block needs a ``` before line {last}, which is outside its quote or indent",
  ]
}

type Nest = List<(Container, Lead)> where it.size <= 12

test "a block has to be closed before any list item or quote around it ends" (containers: Nest) {
  expect_block_to_end_with(containers)
}

test "a block ends with every two lists or quotes around it, whatever comes before it" {
  outer = each(Container.all)
  for inner in Container.all {
    for lead in Lead.all {
      expect_block_to_end_with([(outer, lead), (inner, :text)])
      expect_block_to_end_with([(outer, :text), (inner, lead)])
    }
  }
}

test "outside a list, a block's code may be indented less than its fence" {
  above = each("", "Text.", "- An item.\n\nText.", "-   Wide.", "> - Quoted.", "* * *", "-1", "1.5")
  text = "{above}\n   ```\n# Build\n```\n"
  expect read("{text}# Title") == Reading { headings: [(text.count("\n") + 1, 1)] }
}

// The rest are examples, which run the whole program.

test "a block that's left open in a list item doesn't hide the heading after the list"
    with scenarios {
  (marker, indent) = each(("-", "  "), ("1.", "   "))
  notes = [
    "## Setup",
    "{marker} Build it:",
    "{indent}```",
    "{indent}make",
    "",
    "# Finite systems",
    `@assume{finite}`,
    "```python",
    "step()",
    "```",
    "## Runs",
    `@theorem{t} T.`,
    "@proof By counting. @qed",
  ]
  expect_run(
    "--check",
    notes,
    refused(3, "this block needs a ``` before line 6, which is outside its quote or indent"),
  )
}

test "front matter and underlined titles are read with CR LF line endings" with scenarios {
  notes = [
    "---\r\n# Draft\r\ntitle: Notes\r\n---",
    `@assume{sync: Clocks agree.}`,
    "",
    "Finite\r\n======",
    `@assume{finite: Few states.}`,
    `@theorem{t} T.`,
    `@proof It @satisfies{finite}. @qed`,
    "",
    "Results\r\n=======",
    `@theorem{u} U.`,
    "@proof Clear. @qed",
  ].map(line => "{line}\r")
  report = [
    "theorem t (notes.md:10): conditional",
    "  > T.",
    "  assumes sync: Clocks agree.",
    "    notes.md:5: t is in a section that assumes sync",
    "  assumes finite: Few states.",
    "    notes.md:9: t is in a section that assumes finite",
    "",
    "theorem u (notes.md:15): conditional",
    "  > U.",
    "  assumes sync: Clocks agree.",
    "    notes.md:5: u is in a section that assumes sync",
    "",
    "2 theorems: 0 complete, 2 conditional, 0 incomplete",
  ]
  stderr = "notes.md:11: warning: t itself assumes finite, so it still rests on it\n"
  expect_run("--check", notes.map(line => line[..]), CommandResult {
    stdout: joined(report),
    stderr,
  })
}

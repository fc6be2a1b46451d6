// Writes Markdown a block at a time, and compares the headings that are found with those that were
// written. A heading too many, or one too few, can take an assumption away from a theorem.
import ./marks { find_marks }
import ./problems { Problems }

// What a reader takes a block for, if a line of dashes comes straight after it.
type Dashed = title | rule | either

table Body | text: Str              | dashed: Dashed {
  line     | "One line."            | :title
  signed   | "-1 is *odd*"          | :title
  decimal  | "2.1 Safety"           | :title
  tagged   | "<b>Safety</b>"        | :title
  lines    | "Two\nlines."          | :rule
  marked   | "Done. @qed"           | :rule
  dash     | "- An item."           | :rule
  star     | " * An item."          | :rule
  plus     | "+\tAn item."          | :rule
  items    | "1. One.\n2. Two."     | :rule
  quote    | "> A remark."          | :rule
  nested   | ">- An item."          | :rule
  tag      | "</details>"           | :rule
  dashes   | "---"                  | :rule
  stars    | "* * *"                | :rule
  stripe   | "_____"                | :rule
  bar      | "====="                | :rule
  fenced   | "```\n# Code\n\n```"   | :rule
  numbered | "1. Safety"            | :either
  counted  | "12) Safety"           | :either
  code     | "    x = 1"            | :either
  tabbed   | "\tx = 1"              | :either
  loose    | "- An item.\n\n  More" | :either
}

table Heading | text: Str          | level: Int {
  hashed      | "### Title"        | 3
  doubled     | "Title\n==="       | 1
  dashed      | "Title\n---"       | 2
  numbered    | "1. Title\n======" | 1
  centered    | "    Title\n=====" | 1
}

// What comes before the first line of a fenced block, and before each later one.
table Nesting | first: Str           | later: Str {
  top         | ""                   | ""
  indented    | "   "                | "   "
  bullet      | "- "                 | "  "
  number      | "10. "               | "    "
  tabbed      | "*\t"                | "\t"
  inner       | "- 1) "              | "     "
  item_body   | "- An item.\n\n    " | "    "
  quote       | "> "                 | "> "
  tight_quote | ">"                  | " > "
  two_quotes  | "> > "               | "> > "
  quoted_item | "> - "               | ">   "
  item_quote  | "- > "               | "  > "
}

table Fence | opener: Str | closer: Str {
  backticks | "```"       | "```"
  named     | "```sh"     | "`````"
  tildes    | "~~~ `sh`"  | "~~~ "
}

// None of these is a heading, a comment or the end of the block.
table Code       | text: Str {
  blank          | ""
  hashed         | "# Build"
  title          | "Title"
  underline      | "==="
  opener         | "<!--"
  deep_backticks | "    ```"
  deep_tildes    | "\t\t~~~"
  quoted         | "> ```"
  listed         | "- ```"
  named          | "```sh"
}

table Setting | text: Str {
  blank       | ""
  remark      | "# Settings"
  pair        | "date created: 2027-01-09"
  address     | "author: ann@example.org"
  list        | "tags:\n- one\n  - two"
  long        | "abstract: |\n  # Safety"
  comment     | "<!--\nA remark.\n---\n-->"
}

type Block = heading(Heading) | body(Body) | above_dashes(Body) | fenced(Nesting, Fence, List<Code>)

// The line and the level of each heading, and the line of each problem.
data Reading { headings: List<(Int, Int)> = [], problems: List<Int> = [] }

data Notes { text: Text = "", expected: Reading = Reading {} }

fn Notes.add(edit self, block: Block) {
  line = @text.count("\n") + 1
  match block {
    :heading(heading) => {
      @text.add(heading.text)
      @expected.headings.push((line, heading.level))
    }
    :body(body) => @text.add(body.text)
    :above_dashes(body) => {
      @text.add("{body.text}\n---")
      match body.dashed {
        :title => @expected.headings.push((line, 2))
        :rule => {}
        :either => @expected.problems.push(@text.count("\n") + 1)
      }
    }
    :fenced(nesting, fence, code) => {
      @text.add("{nesting.first}{fence.opener}\n")
      for each in code { @text.add("{"{nesting.later}{each.text}".trim_end()}\n") }
      @text.add("{nesting.later}{fence.closer}")
    }
  }

  @text.add("\n\n")
}

fn read(text: Str) -> Reading {
  var problems = Problems()
  headings = find_marks(0, text, edit problems).filter_map(each => {
    if each.mark is :heading(level) { some((each.place.line, level)) } else { none }
  })

  Reading { headings, problems: problems.list.map(each => each.place.line) }
}

test "the headings are those that were written, and any doubt is reported" (blocks: List<Block>) {
  var notes = Notes {}
  for block in blocks { notes.add(block) }
  expect read(notes.text) == notes.expected
}

test "a heading needs no blank line after a block that has ended" (heading: Heading) {
  above =
    each("# Title", "Title\n===", "Prose.\n```\n```", "- ```\n  ```", "---\ntitle: Notes\n...")
  var notes = Notes { text: "{above}\n", expected: read(above) }
  notes.add(:heading(heading))
  expect read(notes.text) == notes.expected
}

test "nor after a rule, but a line between a rule and dashes may only be boxed" (heading: Heading) {
  var notes = Notes { text: "Two\nlines.\n{each("---", "* * *", "=====")}\n" }
  notes.add(:heading(heading))
  expect read(notes.text)
    == if heading == :dashed { Reading { problems: [5] } } else { notes.expected }
}

test "each kind of block hides each kind of code, and no heading after it" {
  var notes = Notes {}
  notes.add(:fenced(each(Nesting.all), each(Fence.all), Code.all.map(code => code)))
  notes.add(:heading(:hashed))
  expect read(notes.text) == notes.expected
}

test "front matter has no headings, and hides none" (settings: List<Setting>, blocks: List<Block>) {
  (top, end) =
    each(("# Draft\ntitle: Notes", "---"), ("title: Notes", "---"), ("title: Notes", "..."))
  var notes = Notes {
    text: "---\n{top}\n{settings.map(each => "{each.text}\n").join("")}{end}\n\n",
  }

  for block in blocks { notes.add(block) }
  expect read(notes.text) == notes.expected
}

test "a rule at the top of a file isn't front matter" {
  text = each(
    "---\n# Title\n\n---",
    "---\n# Title\nNote: this.",
    "---\n\n# Title\nNote: this.\n\n---",
    "---\n# Title\nNote: this.\nAnd prose.\n\n---",
    "---\n# Title\n@assume\{a: A.}\n\n---",
  )
  expect read(text).headings.map(((_, level)) => level) == [1]
}

// Finds prose that may have been meant as a mark. Whether it matters depends on what's around it
// and on what names mean, so later steps decide that.
import ./contents { loose_name }
import ./marks { Placed }
import ./openings { read_opening }
import ./paragraphs { Paragraph }
import ./passage { Passage }
import ./place { Place }
import ./words { is_whole_word }

pub type Slip =
  | opens_with_of                  // A proof that names no result begins with "of",
  | opens_with(names: List<Text>)  // or with these, in brackets or in a @see.
  | refers_to(names: List<Text>)   // As in \ref{a}, or the second braces of @cite{a}{b}.
  | todo(word: Text)
  | stray_underline

// Returns a paragraph's marks with its slips among them, in the order that they're written.
pub fn with_slips(
  take marks: List<Placed>,
  paragraph: Paragraph,
  later: [Paragraph],
  error_places: Set<Place>,
) -> List<Placed> {
  prose = paragraph.prose
  slips = find_openings(marks, paragraph, later)
    + find_references(marks, prose)
    + find_todos(marks, prose)
    + find_underlines(paragraph, error_places)
  if slips.is_empty() { return marks }
  marks.append(slips)
  marks.sort_by(each => each.start)
  marks
}

fn slip_at(prose: Passage, offset: Size, take slip: Slip) -> Placed {
  Placed { mark: :slip(slip), place: prose.place_at(offset), start: offset, end: offset }
}

fn find_openings(marks: [Placed], paragraph: Paragraph, later: [Paragraph]) -> List<Placed> {
  prose = paragraph.prose
  marks.filter_map(placed => {
    if placed.mark is not :begin_proof(none, _) { return none }
    slip_at(prose, placed.start, try read_opening(prose.text[placed.end..], paragraph, later))
  })
}

// Braces are matched as in a mark, but all in one pass, since in prose they needn't close.
fn find_references(marks: [Placed], prose: Passage) -> List<Placed> {
  text = prose.text
  if not text.has('\\') and not text.contains("}\{") { return [] }
  cite_ends =
    Set.of(marks.filter_map(each => if each.mark is :cite(_) { some(each.end) } else { none }))

  // The offsets of the braces that are open, and of the commas in them.
  var cuts = List<Size>(), slips = List<Placed>(), at = 0
  while at < text.size {
    match text[at] {
      '\\' => at += 1
      '{' => cuts.push(at)
      ',' if not cuts.is_empty() => cuts.push(at)
      '}' if cuts.find_last_where(cut => text[cut] == '{') is some(first) => {
        open = cuts[first]
        if cite_ends.has(open) or ends_with_tex_reference(text[..open]) {
          cuts.push(at)
          slips.push(slip_at(prose, open, :refers_to(names_between(text, cuts[first..]))))
        }

        cuts.truncate(first)
      }
      else => {}
    }

    at += 1
  }

  slips
}

// As in "\cite" or "\eqref".
fn ends_with_tex_reference(text: Str) -> Bool {
  (text.ends_with("cite") or text.ends_with("ref"))
    and text.bytes.last_where(byte => not byte.is_letter()) == '\\'
}

fn names_between(text: Str, cuts: [Size]) -> List<Text> {
  var names = List<Text>()
  for at in 1..cuts.size {
    written = text[cuts[at - 1] + 1..cuts[at]]
    if not written.has('{') and loose_name(written) is some(name) { names.push(name) }
  }

  names
}

const todo_words: List<Text> = ["TODO", "TBD", "FIXME"]
const todo_initials = ascii_set("TF")

fn find_todos(marks: [Placed], prose: Passage) -> List<Placed> {
  text = prose.text
  var slips = List<Placed>(), from = 0, marks_passed = 0, braces_end = 0
  while text[from..].find_in(todo_initials) is some(distance) {
    at = from + distance
    from = at + 1
    word = todo_words.first_where(each => is_whole_word(text, at, each)) else continue
    while marks.get(marks_passed) is some(placed) and placed.start < at {
      // Braces that were opened before a proof began can't hide what it says.
      if placed.mark is :begin_proof(_, _) { braces_end = 0 }
      braces_end = max(braces_end, placed.end)
      marks_passed += 1
    }

    if at >= braces_end { slips.push(slip_at(prose, at, :todo(word))) }
  }

  slips
}

// One that has an error already needs no more said of it.
fn find_underlines(paragraph: Paragraph, error_places: Set<Place>) -> List<Placed> {
  slips = paragraph.stray_underlines.map(at => slip_at(paragraph.prose, at, :stray_underline))
  slips.filter(each => not error_places.has(each.place))
}

// Takes the comments out of prose, so that no later step can read what's in them.
import ./passage { Passage }
import ./place { Place }
import ./problems { Problems }

const opener = "<!--"
const closer = "-->"

// Returns the line at `start`, with a space for each comment. If a comment closes on a later line,
// the rest of that line is a part of this one. `lines` is the whole file.
pub fn without_comments(
  lines: [Str],
  start: Place,
  edit comments: List<Passage>,
  edit problems: Problems,
) -> Passage {
  (before, after_opener) = cut_at_opener(lines[start.line - 1])
  var prose = Passage(start, before), opened = after_opener
  while opened is some(rest) {
    place = Place { ..start, line: prose.last_line() }
    (comment, after_closer) = read_comment(lines, place, rest) else {
      problems.error(place, "this comment is never closed by {closer}")
      prose.append(" ", Passage(Place { ..start, line: lines.size }, ""))
      break
    }

    (between, next) = cut_at_opener(after_closer)
    prose.append(" ", Passage(Place { ..start, line: comment.last_line() }, between))
    comments.push(comment)
    opened = next
  }

  prose
}

// Returns the text before the first comment, and the text after that comment's opener.
fn cut_at_opener(text: Str) -> (Str, Str?) {
  var from = 0
  while text[from..].find_bytes(opener) is some(distance) {
    before = text[..from + distance]
    from += distance + opener.size
    if not before.ends_with("`") { return (before, text[from..]) }
  }

  (text, none)
}

// Reads a comment that begins with `rest`, on the line at `start`. Returns what's inside it and the
// rest of the line where it closes, or none if it never does.
fn read_comment(lines: [Str], start: Place, rest: Str) -> (Passage, Str)? {
  (first, after_first) = rest.cut_text(closer)
  var comment = Passage(start, first)
  if after_first is some(after) { return (comment, after) }
  for index in start.line..lines.size {
    (inside, after_inside) = lines[index].cut_text(closer)
    comment.append("\n", Passage(Place { ..start, line: index + 1 }, inside))
    if after_inside is some(after) { return (comment, after) }
  }

  none
}

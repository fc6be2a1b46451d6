// Takes the comments out of prose, so that no later step can read what's in them.
part proofs/comments

import ./passage { Passage }
import ./place { Place }
import ./problems { Problems }
import ./visible {
  Visible, opens_comment, passes_comment, passes_prose, preceded, size_of, visible_from,
}

const opener = "<!--"
const closer = "-->"

// Returns the line at `start`, with a space for each comment. If a comment closes on a later line,
// the rest of that line is a part of this one. `lines` is the whole file.
pub fn without_comments(
  lines: [Str],
  start: Place,
  edit comments: List<Passage>,
  edit problems: Problems,
) -> Passage {
  require 1 <= start.line <= lines.size
  claim result.place == start and result.last_line() <= lines.size
  claim seen(result) == visible_from(lines, start.line - 1, 0, false)

  (before, after_opener) = cut_at_opener(lines[start.line - 1])
  proof reaches_opener(lines, start.line - 1, lines[start.line - 1], before, after_opener)
  var prose = Passage(start, before), opened = after_opener
  while opened is some(rest) {
    invariant visible_from(lines, start.line - 1, 0, false)
      == preceded(prose.text.bytes, left_to_read(lines, prose.last_line() - 1, opened))

    place = Place { ..start, line: prose.last_line() }
    (comment, after_closer) = read_comment(lines, place, rest) else {
      problems.error(place, "this comment is never closed by {closer}")
      prose.append(" ", Passage(Place { ..start, line: lines.size }, ""))
      break
    }

    (between, next) = cut_at_opener(after_closer)
    proof reaches_opener(lines, comment.last_line() - 1, after_closer, between, next)
    prose.append(" ", Passage(Place { ..start, line: comment.last_line() }, between))
    comments.push(comment)
    opened = next
  }

  prose
}

// Returns the text before the first comment, and the text after that comment's opener.
fn cut_at_opener(text: Str) -> (Str, Str?) {
  claim is_cut_at_opener(text.bytes, result.0, result.1)

  var from = 0
  while text[from..].find_bytes(opener) is some(distance) {
    invariant 0 <= from <= text.size and every at in 0..from { not opens_comment(text.bytes, at) }

    before = text[..from + distance]
    from += distance + opener.size
    if not before.ends_with("`") { return (before, text[from..]) }
  }

  (text, none)
}

// Reads a comment that begins with `rest`, on the line at `start`. Returns what's inside it and the
// rest of the line where it closes, or none if it never does.
fn read_comment(lines: [Str], start: Place, rest: Str) -> (Passage, Str)? {
  proved require 1 <= start.line <= lines.size and lines[start.line - 1].ends_with(rest)
  claim if result is some((comment, after)) {
    start.line <= comment.last_line() <= lines.size
      and lines[comment.last_line() - 1].ends_with(closer.bytes + after.bytes)
      and visible_after(lines, start.line - 1, rest, true)
        == visible_after(lines, comment.last_line() - 1, after, false)
  } else {
    visible_after(lines, start.line - 1, rest, true)
      == Visible { text: [], last_row: lines.size - 1 }
  }

  (first, after_first) = cut_at_closer(rest)
  proof reaches_closer(lines, start.line - 1, rest, first, after_first)
  var comment = Passage(start, first)
  if after_first is some(after) { return (comment, after) }
  for index in start.line..lines.size {
    invariant comment.place == start and comment.last_line() == index
    invariant visible_after(lines, start.line - 1, rest, true)
      == visible_after(lines, index - 1, "", true)

    (inside, after_inside) = cut_at_closer(lines[index])
    proof reaches_closer(lines, index, lines[index], inside, after_inside)
    comment.append("\n", Passage(Place { ..start, line: index + 1 }, inside))
    if after_inside is some(after) { return (comment, after) }
  }

  none
}

fn cut_at_closer(text: Str) -> (Str, Str?) {
  claim is_cut_at_closer(text.bytes, result.0, result.1)

  at = text.find_bytes(closer) else return (text, none)
  (text[..at], text[at + closer.size..])
}

pub spec fn seen(prose: Passage) -> Visible {
  Visible { text: prose.text.bytes, last_row: prose.last_line() - 1 }
}

// A stretch of a file's text that knows which line each part of it came from. Its own line breaks
// can't tell, since those inside a comment are gone.
import ./place { Place }

pub type Passage {
  pub readonly place: Place,
  pub readonly text: Text,
  line_starts: List<Size> = [],  // The offset in the text at which each later line begins.
}

// The text has to come from that one line.
pub fn Passage.new(place: Place, text: Str) -> Passage { Passage { place, text } }

pub fn Passage.last_line(self) -> Int { @place.line + @line_starts.size }

pub fn Passage.place_at(self, offset: Size) -> Place {
  Place { ..@place, line: @place.line + @line_starts.partition_point(start => start <= offset) }
}

// Where its first word is, which may be after a comment of several lines.
pub fn Passage.first_word_place(self) -> Place { @place_at(@text.size - @text.trim_start().size) }

// Adds a passage from later in the file. The separator stands for all that's between them.
pub fn Passage.append(edit self, separator: Str, later: Passage) {
  @text.add(separator)
  @line_starts.grow_to(later.place.line - @place.line, @text.size)
  for start in later.line_starts { @line_starts.push(@text.size + start) }
  @text.add(later.text)
}

// Follows the list items of Markdown from line to line. An item ends at the first line that isn't
// blank and is indented less than its text, or where a quote around it ends.
import ./margins { Margin, is_rule, marker_of }

// The margin before the text of each item that's open, from the outside in.
pub type Items { open: List<Margin> = [] }

pub fn Items.new() -> Items { Items {} }

// Whether every open item goes on through a line.
pub fn Items.hold(self, line: Str) -> Bool { @count_holding(line) == @open.size }

// Ends the items that a line of prose is outside of, and opens those that it begins. `written` is
// the line with its comments, since an item's text may begin with one.
pub fn Items.read(edit self, prose: Str, written: Str) {
  @open.truncate(@count_holding(prose))
  @begin(if written.trim_start().starts_with("<!--") { prose } else { written })
}

fn Items.begin(edit self, text: Str) {
  // A marker may be alone on its line, and then the item's text is under it, one column further on.
  line = "{text.trim_end()} "
  var margin = Margin.before_markers(line), is_after_item = false
  while marker_of(line[margin.size..]) is some((marker, size)) {
    if marker == :bullet and not is_after_item and is_rule(line[margin.size..]) { return }
    is_after_item = marker != :quote
    margin.pass(line, size)
    if is_after_item { @open.push(margin) }
  }
}

fn Items.count_holding(self, line: Str) -> Size {
  var margin = Margin.before_markers(line)
  text_end = line.trim_end().size
  for at, item in @open {
    margin.pass_quotes(line, item.quotes)
    if margin.quotes < item.quotes { return at }
    if margin.size >= text_end {
      return @open.partition_point(each => each.quotes <= item.quotes)
    }

    if margin.indent() < item.indent() { return at }
  }

  @open.size
}

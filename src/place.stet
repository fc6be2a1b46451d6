// A line in the notes. `file` is a position in the list of files that were read.
pub data Place { file: Size, line: Int }

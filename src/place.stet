// A line in the notes. `file` is a position in the list of files that were read.
pub data Place { file: Size, line: Int }

// As in "notes.md:12", which editors can jump to.
pub fn Place.text(self, file_names: [Text]) -> Text { "{file_names[@file]}:{@line}" }

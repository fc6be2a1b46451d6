// Runs the real main on a simulated machine, for the tests of any subject.
import server/scenarios { CommandResult, run_command, write_file }
import ./main as tool
import ./notes { Source }

pub fn joined(lines: [Str]) -> Text { lines.map(line => "{line}\n").join("") }

// Inside the scene, `run_command` runs the program. The test has to say `with scenarios`.
pub fn with_tool(scene: fn()) { scenarios.run(tool.main, autostart: false, scene) }

// Runs the program on notes.md, which has these lines.
pub fn expect_run(options: Str, notes: [Str], expected: CommandResult) {
  with_tool(() => {
    write_file("notes.md", joined(notes))
    expect run_command("{options} notes.md") == expected
  })
}

// Returns the arguments that name the files.
pub fn write_files(files: [Source]) -> Text {
  for file in files { write_file(file.name, file.text) }
  files.map(file => file.name).join(" ")
}

// The outcome for a notes.md that has just this error.
pub fn refused(line: Int, message: Str) -> CommandResult {
  CommandResult { exit_code: 2, stderr: "notes.md:{line}: error: {message}\n" }
}

// The report on a notes.md that begins with "@theorem{t} T.", and has only these gaps.
pub fn report_of_gaps(gaps: [(Int, Str)]) -> Text {
  listed = gaps.map(((line, why)) => "  gap in t (notes.md:{line}): {why}\n").join("")
  summary = "1 theorem: 0 complete, 0 conditional, 1 incomplete"
  "theorem t (notes.md:1): incomplete\n  > T.\n{listed}\n{summary}\n"
}

// assumes [--lemmas] [--trust] [--check] [FILE...]
//
// Reads mathematical notes, and prints what each theorem rests on.
import cli
import io
import printf
import ./notes { Source, read_notes }
import ./problems { Problems }
import ./report { Report, are_theorems_sound }

// Shows the assumptions and gaps that each theorem in the notes rests on. With no FILE, it reads
// standard input.
data Options {
  files: List<cli.File>,
  lemmas: Bool,  // show what each lemma rests on too
  trust: Bool,   // show the claims that are used, and rank all that is taken on trust
  check: Bool,   // exit with 1 if a theorem is incomplete, or 2 if there is none
}

Options is cli.Cli { files as "FILE" }

const exit_incomplete: u8 = 1
const exit_bad_input: u8 = 2
const exit_output_lost: u8 = 3

fn main() -> u8 {
  options = cli.read<Options>("assumes") catch e { return cli.report(e) }
  run(options)
}

fn run(options: Options) -> u8 {
  // The report is on the notes that were read, and there's none if they have an error.
  claim before print_report(printed) {
    last read_notes(_, _) returned some(read) and identical(printed.theory, read)
  }

  // Once the report is out, --check exits with 1 just when a theorem that isn't shelved rests on a
  // gap or a circle.
  claim every print_report(printed) returned _ {
    result == if options.check and not are_theorems_sound(printed.theory) { 1 } else { 0 }
  }

  // --check gives no verdict on notes that have nothing to check.
  claim before print_report(printed) {
    not options.check
      or any stated in printed.theory.results { stated.kind == :theorem and not stated.is_shelved }
  }

  // Without a whole report, a run never looks like a verdict.
  claim print_report returned _ or result >= 2

  sources = read_sources(options.files) catch e { return io.report(exit_bad_input, "assumes: {e}") }
  file_names = sources.map(source => source.name)

  var problems = Problems()
  parsed = read_notes(sources, edit problems)
  print_problems(problems, file_names)
  theory = parsed else return exit_bad_input
  if options.check and not theory.results.any(stated => stated.counts_as(:theorem)) {
    return io.report(exit_bad_input, "assumes: the notes state no theorem to check")
  }

  report = Report(theory, file_names, includes_lemmas: options.lemmas, shows_trust: options.trust)
  print_report(report) catch e {
    return io.report(exit_output_lost, "assumes: output was lost: {e}")
  }

  if options.check and report.has_incomplete_theorem() { exit_incomplete } else { 0 }
}

fn read_sources(files: [cli.File]) -> List<Source> {
  if files.is_empty() {
    text = io.read_stdin().into_text() else fail io.error("stdin", :not_utf8)
    return [Source { name: "stdin", text }]
  }

  files.map(file => Source { name: file.text(), text: io.read_text(file.path()) })
}

fn print_problems(problems: Problems, file_names: [Text]) {
  for problem in problems.list.sorted_by(each => (each.place.file, each.place.line)) {
    line = "{problem.place.text(file_names)}: {problem.severity.name}: {problem.message}"
    io.print_error(printf.replace_control_chars(line))
  }
}

fn print_report(report: Report) {
  claim if succeeds {
    io.printed() is some(out) and out.starts_with(report.results_text())
  }

  // No result is left out silently.
  claim if succeeds {
    io.printed() is some(out) and out.ends_with(report.shelved_text() + report.summary() + "\n")
  }

  io.with_stdout(add => report.write(text => add(text)))
}

// species-names --species LIST [MANUSCRIPT]
//
// Reads the files, and reports the outcome. No other module uses a port.
import cli
import io
import ./findings { Finding }
import ./manuscript
import ./marks
import ./species_list

// Spells out or abbreviates the names marked as {{Apis mellifera}} in a Markdown manuscript.
data Options {
  manuscript: cli.FileOrDash?,  // the marked manuscript, or else standard input
  species: cli.File,            // a CSV file with the columns genus, species and authority
}

Options is cli.Cli { manuscript as "MANUSCRIPT", species as "-s --species LIST" }

const exit_unmarked: u8 = 1
const exit_failed: u8 = 2

table Refusal | message: Str {
  not_text    | "the manuscript isn't UTF-8 text"
}

fn report(options: Options, severity: Str, findings: [Finding]) {
  source = if options.manuscript is some(file) { file.text() } else { "-" }
  for finding in findings {
    io.print_error("{source}:{finding.line}:{finding.column}: {severity}: {finding.message}")
  }
}

fn read_manuscript(path: Path?) -> Text {
  io.reader_or_stdin(path).read_all().into_text() else fail Refusal.not_text
}

fn run(options: Options) -> u8 {
  list = species_list.parse(io.read_text(options.species.path()))
  finished = manuscript.finish(read_manuscript(options.manuscript?.path()), list)
  io.with_stdout(add => add(finished.text))
  report(options, "warning", finished.unmarked)
  if finished.unmarked.is_empty() { 0 } else { exit_unmarked }
}

fn main() -> u8 {
  options = cli.read<Options>("species-names") catch e { return cli.report(e) }
  run(options) catch failure {
    match failure {
      species_list.ListError(e) =>
        io.print_error("{options.species.text()}:{e.line}: error: {e.message}")
      marks.Mistakes(mistakes) => report(options, "error", mistakes.findings)
      Refusal(refusal) => io.print_error("species-names: {refusal.message}")
      io.Error(e) => io.print_error("species-names: {e.unquoted()}")
    }

    exit_failed
  }
}

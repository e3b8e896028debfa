// species-names --species LIST [--style FILE] [--out FILE] [MANUSCRIPT]
//
// Reads the files, and reports the outcome. No other module uses a port.
import cli
import file_details
import io
import ./findings { Finding, Mistakes }
import ./manuscript
import ./marks
import ./species_list
import ./style { Style }

// Spells out or abbreviates the names marked as {{Apis mellifera}} in a Markdown manuscript.
data Options {
  manuscript: cli.FileOrDash?,  // the marked manuscript, or else standard input
  species: cli.File,  // a CSV file of genus, species, authority, order, family and abbreviation
  style: cli.File?,  // a file that says what the journal wants after a name
  out: cli.File?,  // write the finished manuscript here, and not to standard output
}

Options is cli.Cli {
  manuscript as "MANUSCRIPT",
  species as "-s --species LIST",
  style as "--style FILE",
  out as "-o --out FILE"
}

// Only a finished manuscript is written, and only once each input has been compared with `out`.
claim before write(out, text) {
  last manuscript.finish returned finished
    and text == finished.text
    and every read_input(_, compared) returned _ { compared == out }
}

// Nor does it replace a file that was found to hold a mark.
claim before write(out, _) {
  last read_replaced(path) returned existing and path == out and not marks.has_any(existing)
}

claim never uses files except [files.read, write]

const exit_warned: u8 = 1
const exit_failed: u8 = 2

table Refusal         | message: Str {
  list_not_text       | "the species list isn't UTF-8 text"
  manuscript_not_text | "the manuscript isn't UTF-8 text"
  overwrites_input    | "--out would overwrite an input"
  overwrites_marks    | "--out would overwrite a marked manuscript"
}

fn report(options: Options, severity: Str, findings: [Finding]) {
  source = if options.manuscript is some(file) { file.text() } else { "-" }
  for finding in findings {
    io.print_error("{source}:{finding.line}:{finding.column}: {severity}: {finding.message}")
  }
}

// No input could be recovered from the finished manuscript.
fn protect(input: io.File, out: Path?) {
  path = out else return
  existing = file_details.metadata(path, true) else return
  if existing.is_same_file(file_details.metadata_of(input)) { fail Refusal.overwrites_input }
}

// Reads a file, or standard input if there's no path.
fn read_input(path: Path?, out: Path?) -> List<u8> {
  claim before io.File.into_reader(_) { last protect(_, compared) returned _ and compared == out }

  opened: io.File? = if path is some(named) { io.open(named) } else { io.open_stdin() }
  file = take opened else return io.read_stdin()
  protect(file, out)
  (take file).into_reader().read_all()
}

// Returns the text that saving to `out` would replace. A pipe or a device has none.
fn read_replaced(out: Path?) -> Text {
  path = out else return ""
  existing = io.stat(path) else return ""
  if existing.kind is not :file or existing.size == 0 { "" } else { decode(io.read(path)) }
}

// A file that isn't UTF-8 can't be an input, but may still hold marks.
fn decode(bytes: [u8]) -> Text {
  match bytes {
    [0xff, 0xfe, ..] => Text.from_utf16(bytes[2..].chunks(2).filter_map(unit => unit.le16(0)))
    [0xfe, 0xff, ..] => Text.from_utf16(bytes[2..].chunks(2).filter_map(unit => unit.be16(0)))

    // In UTF-16 with no byte order mark, each brace has a zero beside it.
    else => bytes.filter(byte => byte != 0).utf8_lossy()
  }
}

fn write(out: Path?, text: Str) { io.save_or_print(out, add => add(text)) }

fn run(options: Options) -> u8 {
  out = options.out?.path()
  journal: Style? = if options.style is some(file) {
    style.parse(read_input(file.path(), out))
  } else {
    none
  }

  rows = read_input(options.species.path(), out).into_text() else fail Refusal.list_not_text
  list = species_list.parse(rows, with_families: journal?.uses_family() == true)
  source =
    read_input(options.manuscript?.path(), out).into_text() else fail Refusal.manuscript_not_text
  finished = manuscript.finish(source, list, journal)
  if marks.has_any(read_replaced(out)) { fail Refusal.overwrites_marks }
  write(out, finished.text)
  report(options, "warning", finished.warnings)
  if finished.warnings.is_empty() { 0 } else { exit_warned }
}

pub fn main() -> u8 {
  options = cli.read<Options>("species-names") catch e { return cli.report(e) }
  run(options) catch failure {
    match failure {
      species_list.ListError(e) =>
        io.print_error("{options.species.text()}:{e.line}: error: {e.message}")
      style.StyleError(e) => {
        file = options.style else panic("only a style file has such an error")
        io.print_error("{file.text()}:{e.line}: error: {e.message}")
      }
      Mistakes(mistakes) => report(options, "error", mistakes.findings)
      Refusal(refusal) => io.print_error("species-names: {refusal.message}")
      io.Error(e) => io.print_error("species-names: {e.unquoted()}")
    }

    exit_failed
  }
}

import cli
import io
import printf
import system
import ./checker { CheckedReport }
import ./output
import ./parser
import ./syntax
import ./tokens { Mistake }

// Says what one row stands for at each stage of a report, and flags inflated totals and joins that
// may drop rows. Exits with 1 if anything is flagged, and with 2 if the input is wrong or has no
// report.
data Options {
  files: Files,        // declarations and reports, or - for standard input
  dependencies: Bool,  // also list which columns determine which others
  quiet: Bool,         // print only what's flagged, a line for each
} where not (dependencies and quiet), "--dependencies can't be used with --quiet"

type Files = List<cli.FileOrDash> where it.size > 0

Options is cli.Cli {
  files as "FILE", dependencies as "-d --dependencies", quiet as "-q --quiet"
}

fn check_files(options: Options) -> List<CheckedReport> {
  var program = syntax.Program {}
  for file in options.files {
    name = printf.replace_control_chars(file.text())
    text = io.reader_or_stdin(file.path()).read_all().into_text() else fail NotText { file: name }
    parser.parse(edit program, name, text)
  }

  checker.check(program, options.dependencies)
}

type NotText { file: Text }

fn refuse(message: Str) -> u8 { io.report(2, system.unquoted_line(message)) }

fn main() -> u8 {
  // Apart from `--help`, exiting with 0 means that at least one report was checked.
  claim if result == 0 {
    cli.report called or any checker.check(_, _) returned checked { checked.size >= 1 }
  }

  options = cli.read<Options>("joincheck") catch e { return cli.report(e) }
  reports = check_files(options) catch e {
    return match e {
      Mistake(mistake) => refuse("{mistake.place.text()}: {mistake.message}")
      NotText(not_text) => refuse("joincheck: {not_text.file} isn't UTF-8 text")
      io.Error(reason) => io.report(2, "joincheck: {reason}")
    }
  }

  if reports.is_empty() { return refuse("joincheck: no reports to check") }

  text = if options.quiet { output.findings_only(reports) } else { output.in_full(reports) }
  io.with_stdout(add => add(text)) catch e {
    return io.report(3, "joincheck: the output is incomplete: {e}")
  }

  if checker.count_remarks(reports, verdict => verdict.is_finding) > 0 { 1 } else { 0 }
}

// possession [--json] [--claim ID]... [FILE]
//
// Reads a case file, or standard input if none is named, and prints the report on its claims.
import cli
import io
import json
import system
import ./choice { UnknownClaim }
import ./possession { assess, assess_chosen }
import ./records { CaseFile }
import ./refusal { Refusal }
import ./wording { word_report }

// Counts each land claimant's years of unbroken possession, from a case file in JSON.
data Options {
  file: cli.File?,
  json: Bool,                 // print the report as JSON
  claims: List<cli.AnyText>,  // report only the claim with this id
}

Options is cli.Cli { file as "FILE", claims as "--claim ID" }

fn report_on(source: [u8], as_json: Bool = false, ids: [Text] = []) -> Text {
  file = CaseFile.from_json(source)
  report = if ids.is_empty() { assess(file) } else { assess_chosen(file, ids) }
  if as_json { json.encode(report) + "\n" } else { word_report(report) }
}

fn report_error(exit_code: u8, message: Str) -> u8 {
  io.report(exit_code, "possession: {system.unquoted_line(message)}")
}

fn main() -> u8 {
  options = cli.read<Options>("possession") catch e { return cli.report(e) }
  source = io.reader_or_stdin(options.file?.path()).read_all() catch e {
    return report_error(2, "{e}")
  }

  ids = options.claims.map(id => id.text())
  report = report_on(source, options.json, ids) catch e {
    return match e {
      json.Error(error) => report_error(1, "{error}")
      Refusal(refusal) => report_error(1, "{refusal}")
      UnknownClaim(unknown) => report_error(2, "{unknown}")
    }
  }

  io.with_stdout(print => print(report)) catch e {
    return report_error(3, "the report is incomplete: {e}")
  }

  0
}

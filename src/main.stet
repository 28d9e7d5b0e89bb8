// smallprint [--json] [FILE]
//
// Reads a campaign from the named file, or standard input if there's none, and prints its report.
import cli
import io
import json
import system
import ./campaign { Campaign }
import ./smallprint { check_campaign }
import ./summary { summarize }

// Checks that an advertisement's small print can be read in every crop and cut.
data Options {
  file: cli.FileOrDash?,  // the campaign, as JSON (standard input if it's left out)
  as_json: Bool,          // print the report as JSON
}

Options is cli.Cli { file as "FILE", as_json as "--json" }

table Outcome | exit_code: u8 {
  passed      | 0
  failed      | 1
  bad_input   | 2
  lost_output | 3
}

fn give_up(outcome: Outcome, message: Str) -> u8 {
  io.report(outcome.exit_code, "smallprint: {system.unquoted_line(message)}")
}

fn main() -> u8 {
  options = cli.read<Options>("smallprint") catch e { return cli.report(e) }
  source = io.reader_or_stdin(options.file?.path()).read_all() catch e {
    return give_up(:bad_input, "{e}")
  }

  campaign = Campaign.parse(source) catch e { return give_up(:bad_input, e.public_message()) }
  report = check_campaign(campaign) catch mistake { return give_up(:bad_input, mistake.message()) }

  output = if options.as_json { json.pretty(json.encode(report)) + "\n" } else { summarize(report) }
  io.with_stdout(add => add(output)) catch e {
    return give_up(:lost_output, "the report is incomplete: {e}")
  }

  if report.passes { Outcome.passed.exit_code } else { Outcome.failed.exit_code }
}

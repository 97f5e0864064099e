// The command that drives the library in library/.
import cli
import io
import system
import ./input
import ./library/refunds
import ./report

// Works out the refunds for a pump that failed its accuracy test. FOLDER holds pumps.csv,
// tests.csv, dips.csv, deliveries.csv, sales.csv and policy.json.
data Options {
  folder: cli.File,
  pump: Text,
  sales: Bool,  // also list each corrected sale
}

Options is cli.Cli { folder as "FOLDER", pump as "PUMP" }

fn run(options: Options) -> Text {
  folder = options.folder.path()
  assessment = refunds.assess(input.read_records(folder), input.read_policy(folder), options.pump)
  var output = report.summary(assessment)
  if options.sales { output += "\n" + report.sales_table(assessment.corrections) }
  output
}

fn report_error(exit_code: u8, message: Str) -> u8 {
  io.report(exit_code, "pump-refunds: {system.unquoted_line(message)}")
}

fn main() -> u8 {
  options = cli.read<Options>("pump-refunds") catch e { return cli.report(e) }
  output = run(options) catch e { return report_error(1, "{e}") }
  io.write_stdout(output) catch e { return report_error(3, "the output is incomplete: {e}") }

  0
}

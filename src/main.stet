// The command that drives the library in library/.
import cli
import io
import system
import ./input
import ./library/customers
import ./library/refunds
import ./library/settlements
import ./report

// Works out the refunds for a pump that failed its accuracy test, or settles the whole roadhouse.
// FOLDER holds pumps.csv, tests.csv, dips.csv, deliveries.csv, sales.csv and policy.json. A
// settlement also needs payments.csv.
data Options {
  folder: cli.File,
  pump: Text?,       // assess this pump's latest fault
  sales: Bool,       // with PUMP, also list each corrected sale
  settle: Bool,      // list every fault, and what each account is still owed
  due: Bool,         // print what's still owed on each sale, as rows for payments.csv
  statement: Text?,  // print a statement to send to this customer
}
  where [pump is not none, settle, due, statement is not none].count(is_given => is_given) == 1,
    "give just one of PUMP, --settle, --due and --statement",
    pump is not none or not sales, "--sales needs a PUMP"

Options is cli.Cli {
  folder as "FOLDER", pump as "PUMP", statement as "--statement ACCOUNT"
}

fn run(options: Options) -> Text {
  folder = options.folder.path()
  books = input.read_records(folder)
  policy = input.read_policy(folder)
  if options.pump is some(pump) {
    assessment = refunds.assess(books, policy, pump)
    var output = report.summary(assessment)
    if options.sales { output += "\n" + report.sales_table(assessment.corrections) }
    return output
  }

  settlement = settlements.settle(books, policy, input.read_payments(folder))
  if options.statement is some(account) {
    report.customer_statement(customers.statement_for(account, settlement, books))
  } else if options.due {
    report.due_rows(settlement.due())
  } else {
    report.settlement_summary(settlement)
  }
}

fn report_error(exit_code: u8, message: Str) -> u8 {
  io.report(exit_code, "pump-refunds: {system.unquoted_line(message)}")
}

fn main() -> u8 {
  options = cli.read<Options>("pump-refunds") catch e { return cli.report(e) }
  output = run(options) catch e { return report_error(1, "{e}") }
  io.write_stdout(output) catch e { return report_error(3, "the output is incomplete: {e}") }

  0
}

// Reads the owner's files from a folder.
import csv { Csv }
import io
import json
import ./library/payments { Payment }
import ./library/records { Delivery, Dip, Policy, Pump, PumpTest, Records, Sale }

pub data BadFile { name: Text, problem: Text }

BadFile is Shown {
  fn text(self) -> Text { "{@name}: {@problem}" }
}

// Every file has to be there, even if it has only a header. Otherwise a misnamed dips.csv would
// pass for weak evidence.
pub fn read_records(folder: Path) -> Records {
  Records {
    pumps: read_rows<Pump>(folder, "pumps.csv"),
    tests: read_rows<PumpTest>(folder, "tests.csv", optional_columns: ["refund_from"]),
    dips: read_rows<Dip>(folder, "dips.csv"),
    deliveries: read_rows<Delivery>(folder, "deliveries.csv"),
    sales: read_rows<Sale>(folder, "sales.csv"),
  }
}

// This has to be there too. Otherwise a misnamed file would have every refund paid again.
pub fn read_payments(folder: Path) -> List<Payment> { read_rows<Payment>(folder, "payments.csv") }

pub fn read_policy(folder: Path) -> Policy {
  name = "policy.json"
  text = io.read("{folder}/{name}")
  json.decode_strict<Policy>(text, accepts_non_finite: false) catch e {
    fail BadFile { name, problem: "{e}" }
  }
}

fn read_rows<T: Csv + Owned>(folder: Path, name: Str, optional_columns: [Str] = []) -> List<T> {
  text = io.read_text("{folder}/{name}")
  check_cells_keep_to_their_lines(name, text)
  options = csv.RecordOptions { allow_missing: optional_columns, trim_cells: true }
  csv.decode<T>(text, ',', options) catch e { fail BadFile { name, problem: "{e}" } }
}

// CSV lets a quoted cell hold line breaks, so two ditto marks would swallow the rows between them.
fn check_cells_keep_to_their_lines(name: Str, text: Str) {
  var line_number = 0
  for line in text.split('\n') {
    line_number += 1

    // A CR is a line break too. One that isn't quoted either ends the row or is refused later.
    if leaves_a_cell_open(line.cut('\r').0) {
      problem = "a quoted cell runs past the end of its line, on line {line_number}"
      fail BadFile { name, problem }
    }
  }
}

fn leaves_a_cell_open(line: Str) -> Bool {
  if line.count("\"") % 2 == 0 { return false }
  _ = csv.rows(line, ',') catch e { return e.kind is :unclosed_quote }
  false
}

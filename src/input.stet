// Reads the owner's files from a folder.
import csv { Csv }
import io
import json
import ./library/payments { Payment }
import ./library/records { Delivery, Dip, Policy, Pump, PumpTest, Records, Sale }

const blanks = ascii_set(" \t")  // what `trim_cells` takes off a heading

pub data BadFile { name: Text, problem: Text }

BadFile is Shown {
  fn text(self) -> Text { "{@name}: {@problem}" }
}

// Every file has to be there, even if it has only a header. Otherwise a misnamed dips.csv would
// pass for weak evidence.
pub fn read_records(folder: Path) -> Records {
  Records {
    pumps: read_rows<Pump>(folder, "pumps.csv"),
    tests: read_tests(folder),
    dips: read_rows<Dip>(folder, "dips.csv"),
    deliveries: read_rows<Delivery>(folder, "deliveries.csv"),
    sales: read_rows<Sale>(folder, "sales.csv"),
  }
}

// This has to be there too. Otherwise a misnamed file would have every refund paid again.
pub fn read_payments(folder: Path) -> List<Payment> { read_rows<Payment>(folder, "payments.csv") }

pub fn read_policy(folder: Path) -> Policy {
  name = "policy.json"
  text = io.read("{folder}/{name}")
  json.decode_strict<Policy>(text, accepts_non_finite: false) catch e {
    fail BadFile { name, problem: "{e}" }
  }
}

// The column of dates is optional, so a slip in its heading would otherwise lose them.
fn read_tests(folder: Path) -> List<PumpTest> {
  name = "tests.csv"
  text = read_csv(folder, name)
  var header = csv.reader(text, ',')
  _ = header.next() catch e { fail BadFile { name, problem: "{e}" } }
  for cell in header.row {
    heading = cell.trim_chars(blanks)
    if heading != "refund_from" and heading.lower_ascii().contains("refund") {
      fail BadFile {
        name,
        problem: "the heading \"{heading}\" has refund in it, but isn't refund_from",
      }
    }
  }

  decode_rows<PumpTest>(name, text, optional_columns: ["refund_from"])
}

fn read_rows<T: Csv + Owned>(folder: Path, name: Str) -> List<T> {
  decode_rows<T>(name, read_csv(folder, name))
}

fn decode_rows<T: Csv + Owned>(name: Str, text: Str, optional_columns: [Str] = []) -> List<T> {
  options = csv.RecordOptions { allow_missing: optional_columns, trim_cells: true }
  csv.decode<T>(text, ',', options) catch e { fail BadFile { name, problem: "{e}" } }
}

// CSV lets a quoted cell hold line breaks, so two ditto marks would swallow the rows between them.
fn read_csv(folder: Path, name: Str) -> Text {
  text = io.read_text("{folder}/{name}")
  var line_number = 0
  for line in text.split('\n') {
    line_number += 1

    // A CR is a line break too. One that isn't quoted either ends the row or is refused later.
    if leaves_a_cell_open(line.cut('\r').0) {
      problem = "a quoted cell runs past the end of its line, on line {line_number}"
      fail BadFile { name, problem }
    }
  }

  text
}

fn leaves_a_cell_open(line: Str) -> Bool {
  if line.count("\"") % 2 == 0 { return false }
  _ = csv.rows(line, ',') catch e { return e.kind is :unclosed_quote }
  false
}

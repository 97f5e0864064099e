// Reads the owner's files from a folder.
import csv { Csv }
import io
import json
import ./library/payments { Payment }
import ./library/records { Delivery, Dip, Policy, Pump, PumpTest, Records, Sale }

pub data BadFile { name: Text, problem: Text }

BadFile is Shown {
  fn text(self) -> Text { "{@name}: {@problem}" }
}

// Every file has to be there, even if it has only a header. Otherwise a misnamed dips.csv would
// pass for weak evidence.
pub fn read_records(folder: Path) -> Records {
  Records {
    pumps: read_rows<Pump>(folder, "pumps.csv"),
    tests: read_rows<PumpTest>(folder, "tests.csv", optional_columns: ["refund_from"]),
    dips: read_rows<Dip>(folder, "dips.csv"),
    deliveries: read_rows<Delivery>(folder, "deliveries.csv"),
    sales: read_rows<Sale>(folder, "sales.csv"),
  }
}

// This has to be there too. Otherwise a misnamed file would have every refund paid again.
pub fn read_payments(folder: Path) -> List<Payment> { read_rows<Payment>(folder, "payments.csv") }

pub fn read_policy(folder: Path) -> Policy {
  name = "policy.json"
  text = io.read("{folder}/{name}")
  json.decode_strict<Policy>(text, accepts_non_finite: false) catch e {
    fail BadFile { name, problem: "{e}" }
  }
}

fn read_rows<T: Csv + Owned>(folder: Path, name: Str, optional_columns: [Str] = []) -> List<T> {
  text = io.read_text("{folder}/{name}")
  options = csv.RecordOptions { allow_missing: optional_columns, trim_cells: true }
  csv.decode<T>(text, ',', options) catch e { fail BadFile { name, problem: "{e}" } }
}

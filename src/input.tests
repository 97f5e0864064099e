// The files that the command refuses, and the slips in them that it lets pass.
import server/scenarios { run_command, write_file }
import ./helpers/commands {
  expect_every_form_refused, expect_only_settling_refused, printed, refusal, runs_over, settled,
  settling_forms,
}
import ./helpers/sites {
  Site, one_fault, payments_header, payments_text, sales_header, site_of, tank_header, tests_header,
  tests_text, text_of, three_faults, with_site,
}
import ./library/helpers/quarter { Quarter, undelivered }

// Its refunds come to $3,600.
fn quarter() -> Site { site_of(Quarter {}.books()) }

test "a bad cell is refused by its file, line and column" with scenarios {
  (row, column) = each(
    ("2026-02-30,1,1,50,2,", "date"),
    ("2026-03-02,,1,50,2,", "pump"),
    ("2026-03-02,1,1,-50,2,", "litres"),
    ("2026-03-02,1,1,50.0005,2,", "litres"),
    ("2026-03-02,1,1,50,1000.01,", "dollars_per_litre"),
  )

  with_site(Site { ..one_fault, sales: sales_header + row }, () => {
    outcome = run_command("site 1")
    expect outcome.exit_code == 1 and outcome.stdout == ""
    expect outcome.stderr.starts_with("pump-refunds: sales.csv: {column}: ")
    expect outcome.stderr.ends_with(", on line 2\n")
  })
}

test "a policy with a missing, misspelled or impossible setting is refused" with scenarios {
  policy = each(`{}`, `{"default_days": 30, "defualt_days": 60}`, `{"default_days": 0}`)
  with_site(Site { ..one_fault, policy }, () => {
    outcome = run_command("site 1")
    expect outcome.exit_code == 1 and outcome.stderr.starts_with("pump-refunds: policy.json: ")
  })
}

test "records that contradict themselves are refused, with the reason" with scenarios {
  (site, message) = each(
    (Site { ..one_fault, pumps: one_fault.pumps + "1,unleaded\n" }, "pump 1 is listed twice"),
    (Site { ..one_fault, pumps: "pump,tank\n1,diesel\n" }, "pump 2 isn't in the list of pumps"),
    (
      Site { ..one_fault, dips: tank_header + "2026-03-02,diesel,5\n2026-03-02,diesel,6\n" },
      "tank diesel has two dips on 2026-03-02",
    ),
    (
      Site { ..one_fault, sales: sales_header + "2026-03-02,1,7,5,2,\n2026-03-02,1,7,6,2,\n" },
      "pump 1 has receipt 7 twice on 2026-03-02",
    ),
    (
      Site { ..one_fault, tests: tests_text(["03-09 1 19.4", "03-01 1 20"]) },
      "the tests of pump 1 have to be listed oldest first",
    ),
    (
      Site {
        ..one_fault,
        tests: tests_header + "9999-12-31,1,failed,20,21\n9999-12-31,1,failed,20,19.4\n",
      },
      "there's no day after the test on 9999-12-31",
    ),
  )

  with_site(site, () => { expect run_command("site 1") == refusal(message) })
}

test "a dip or a delivery under a misspelled tank is refused" with scenarios {
  (name, row_start) = each(("dips.csv", ""), ("dips.csv", "02-10"), ("deliveries.csv", "01-04"))
  with_site(quarter(), () => {
    write_file("site/{name}", text_of(name).replace("{row_start},diesel", "{row_start},Diesel"))
    expect_every_form_refused("no listed pump draws from tank Diesel")
  })
}

test "a listed tank needs no dips or deliveries" with scenarios {
  with_site(Site { ..quarter(), pumps: "pump,tank\n1,diesel\n2,unleaded\n" }, () => {
    expect printed("site 1", "Whole overcharge") == ["3,600.00"]
    expect settled("Whole roadhouse") == ["3,600.00 0.00 3,600.00 0.00"]
  })
}

test "a settlement is refused if even a sound pump's tests are out of order" with scenarios {
  site = Site { ..three_faults, tests: three_faults.tests + "2025-12-01,3,passed,20,20\n" }
  with_site(site, () => {
    expect_only_settling_refused("the tests of pump 3 have to be listed oldest first")
  })
}

test "a settlement needs payments.csv, with its header" with scenarios {
  (payments, message): (Text?, Text) = each(
    ("", "payments.csv: date: there's no column with this name, on line 1"),
    (none, `"site/payments.csv": no such file or folder`),
  )

  with_site(Site { ..three_faults, payments }, () => { expect_only_settling_refused(message) })
}

test "a bad payment is refused, saying which, and one pump can still be assessed" with scenarios {
  (row, message) = each(
    (
      "2026-02-21,1,101,Bulloo,60.00",
      "the payment of $60.00 on pump 1's receipt 101 of 2026-02-21 names no sale in the records",
    ),
    (
      "2026-02-25,1,103,Bulloo,3.15",
      "the payment of $3.15 on pump 1's receipt 103 of 2026-02-25 is to account Bulloo, but the sale was to an unidentified buyer",
    ),
    ("2026-02-20,1,101,Bulloo,0.00", "payments.csv: dollars: has to be above $0, on line 2"),
    ("2026-02-20,1,101,Bulloo,-5", "payments.csv: dollars: has to be above $0, on line 2"),
    (
      "2026-02-20,1,101,Bulloo,1.005",
      "payments.csv: dollars: must be a number with at most 2 decimal places, on line 2",
    ),
  )

  with_site(Site { ..three_faults, payments: payments_text([row]) }, () => {
    expect_only_settling_refused(message)
  })
}

test "a payment that joins a header with no line break is read as more headings" with scenarios {
  payments = "date,pump,receipt,account,dollars,note2026-02-01,1,31,Bulloo,60.00," + each("", "\n")
  with_site(Site { ..site_of(undelivered.books()), payments }, () => {
    expect settled("Whole roadhouse") == ["3,600.00 0.00 3,600.00 0.00"]
  })
}

fn noted_payments(notes: [Str]) -> Text {
  var text = payments_header.replace("\n", ",note\n")
  for at, note in notes {
    text += "2026-02-0{at + 1},1,{at + 31},Bulloo,60.00,{note}\n"
  }

  text
}

test "ditto marks in a payment's note are refused, and quotes within a line aren't" with scenarios {
  with_site(Site { ..quarter(), payments: noted_payments(["cash", `"`, `"`]) }, () => {
    for form in settling_forms {
      expect run_command("site {form}") == refusal(runs_over("payments.csv", 3))
    }

    quoted = `"cash, ""in full"""`
    write_file("site/payments.csv", noted_payments([quoted, quoted, quoted]))
    expect settled("Whole roadhouse") == ["3,600.00 180.00 3,420.00 0.00"]
  })
}

test "ditto marks for a sale's account are refused" with scenarios {
  var site = quarter()
  for receipt in [40, 50] {
    start = ",1,{receipt},1000.000,2.0000,"
    site.sales = site.sales.replace("{start}Bulloo", "{start}\"")
  }

  with_site(site, () => { expect_every_form_refused(runs_over("sales.csv", 41)) })
}

test "a sale whose account is only a line break is refused, in a settlement too" with scenarios {
  with_site(Site { ..three_faults, sales: sales_header + "2026-02-20,1,a,1000,2,\"\r\"\n" }, () => {
    expect_every_form_refused(runs_over("sales.csv", 2))
  })
}

table Note       | cell: Str    | runs_over: Bool {
  empty          | ""           | false
  plain          | "cash"       | false
  quoted         | `"a, ""b"""` | false
  quoted_empty   | `""`         | false
  ditto          | `"`          | true
  three_marks    | `"""`        | true
  opened         | `"as above`  | true
  with_line_feed | "\"a\nb\""   | true
  with_return    | "\"a\rb\""   | true
}

table CsvFile | file: Str {
  pumps       | "pumps.csv"
  tests       | "tests.csv"
  dips        | "dips.csv"
  deliveries  | "deliveries.csv"
  sales       | "sales.csv"
  payments    | "payments.csv"
}

type LineIndex = Int where 0 <= it <= 4

test "a column of notes changes nothing, or is refused where a cell first runs over" (
  which: CsvFile,
  notes: Map<LineIndex, Note>,
  comes_first: Bool,
  has_crlf: Bool,
) with scenarios {
  with_site(Site { ..quarter(), payments: noted_payments(["", "", ""]) }, () => {
    var expected = run_command("site --settle"), text = ""
    for at, line in text_of(which.file).lines() {
      note = notes.get(at) else Note.empty
      text += if comes_first { "{note.cell},{line}" } else { "{line},{note.cell}" }
      text += if has_crlf { "\r\n" } else { "\n" }
      if note.runs_over and expected.exit_code == 0 {
        expected = refusal(runs_over(which.file, at + 1))
      }
    }

    write_file("site/{which.file}", text)
    expect run_command("site --settle") == expected
  })
}

// The failure has the date 2026-01-20 in a last column.
fn dated_tests(heading: Str) -> Text {
  rows = "2026-01-01,1,passed,20,20,\n2026-04-01,1,failed,20,19.4,2026-01-20\n2026-04-01,1,passed,20,20,\n"
  tests_header.replace("\n", ",{heading}\n") + rows
}

fn misspelled(heading: Str) -> Text {
  "tests.csv: the heading \"{heading}\" has refund in it, but isn't refund_from"
}

test "a misspelled refund_from heading is refused, and another is ignored" with scenarios {
  with_site(quarter(), () => {
    for (heading, overcharge) in [("refund_from", "4,320.00"), ("serviced", "3,600.00")] {
      write_file("site/tests.csv", dated_tests(heading))
      expect printed("site 1", "Whole overcharge") == [overcharge]
    }

    for heading in ["Refund_from", "refund from", "refunds_from"] {
      write_file("site/tests.csv", dated_tests(heading))
      expect_every_form_refused(misspelled(heading))
    }
  })
}

table Affix  | text: Str {
  nothing    | ""
  from       | "_from"
  capitals   | "_FROM"
  spaced     | " from"
  plural     | "s_from"
  word       | "date of "
  hard_space | "_from\u{a0}"
}

test "dates under any heading with refund in it are used or refused, and never ignored" (
  before: Affix,
  capitals: [Bool; 6],
  after: Affix,
  is_padded: Bool,
  is_quoted: Bool,
) with scenarios {
  word = List.filled_by(6, at => (if capitals[at] { "REFUND" } else { "refund" })[at..at + 1])
  heading = "{before.text}{word.join("")}{after.text}".trim()
  cell = if is_padded { " {heading}\t " } else { heading }
  tests = dated_tests(if is_quoted { "\"{cell}\"" } else { cell })
  with_site(Site { ..quarter(), tests }, () => {
    if heading == "refund_from" {
      expect printed("site 1", "Whole overcharge") == ["4,320.00"]
    } else {
      expect run_command("site 1") == refusal(misspelled(heading))
    }
  })
}

test "only tests.csv's headings are checked for refund, even beside the right one" with scenarios {
  payments = payments_header.replace("\n", ",Refunded by\n")
  with_site(Site { ..quarter(), tests: dated_tests(" refund_from\t"), payments }, () => {
    expect settled("Whole roadhouse") == ["4,320.00 0.00 4,320.00 0.00"]

    write_file("site/tests.csv", "\u{feff}\nRefund note,refund_from," + tests_header)
    expect_every_form_refused(misspelled("Refund note"))
  })
}

// These tests run the real main on a simulated machine.
import csv
import time { Date }
import server/scenarios { CommandResult, read_file, run_command, write_file }
import ./library/records { Name, PumpTest, Records }
import ./helpers/sites {
  Site, first_visits, later_visits, one_fault, payments_header, payments_text, sales_header,
  site_of, tank_header, tests_header, tests_text, text_of, three_faults, two_faults_with_dips,
  with_site, write_payments, write_tests,
}
import ./library/helpers/exact { Seller, exact_books }
import ./library/helpers/quarter { Quarter }
import ./library/helpers/samples { day, failed, passed, sale }

fn refusal(message: Str) -> CommandResult {
  CommandResult { exit_code: 1, stderr: "pump-refunds: {message}\n" }
}

const summary = """
  Pump             1
  Failed test      2026-03-09: showed 20 L for 19.4 L, so 3.00% was missing
  Last cleared     2026-03-01
  Tank evidence    weak: there are too few usable dips
  Period           2026-03-02 onward, since the pump hasn't been retested
  Its start is     the day after the pump was last cleared
  Sales corrected  3

  Refunds                  $
  Account Arkaroo      40.66
  Account Bulloo        6.33
  Unidentified buyers   2.75
  Whole overcharge     49.74

  """

const sales_table = """
  Date        Receipt  Account  Shown L  Delivered L     $/L  Charged     Owed  Refund
  2026-03-02  102      Bulloo   100.000       97.000  2.1090   210.90   204.57    6.33
  2026-03-05  104                40.500       39.285  2.2590    91.49    88.74    2.75
  2026-03-09  105      Arkaroo  600.000      582.000  2.2590  1355.40  1314.74   40.66

  """

test "the report lists the credits, and each sale if it's asked to" with scenarios {
  with_site(one_fault, () => {
    expect run_command("site 1") == CommandResult { stdout: summary }
    expect run_command("site 1 --sales") == CommandResult { stdout: summary + "\n" + sales_table }
  })
}

test "the report gives the failed test's own figures, and a worse failure's apart" with scenarios {
  with_site(Site { ..one_fault, tests: tests_text(["03-09 1 19.8", "03-11 1 19.4"]) }, () => {
    expect run_command("site 1").stdout.lines()[1..3] == [
      "Failed test      2026-03-09: showed 20 L for 19.8 L, so 1.00% was missing",
      "Corrected at     a later failure, which showed 20 L for 19.4 L, so 3.00% was missing, for sales from 2026-03-09 on",
    ]
  })
}

test "each sale's delivered litres are at its own ratio" with scenarios {
  with_site(Site { ..one_fault, tests: tests_text(["03-05 1 19.8", "03-11 1 19.4"]) }, () => {
    expect run_command("site 1 --sales").stdout.lines().last_items(3) == [
      "2026-03-02  102      Bulloo   100.000       99.000  2.1090   210.90   208.79    2.11",
      "2026-03-05  104                40.500       39.285  2.2590    91.49    88.74    2.75",
      "2026-03-09  105      Arkaroo  600.000      582.000  2.2590  1355.40  1314.74   40.66",
    ]
  })
}

test "a missing file, a pump with no fault and a missing operand are refused" with scenarios {
  with_site(one_fault, () => {
    expect run_command("elsewhere 1") == refusal(`"elsewhere/pumps.csv": no such file or folder`)
    expect run_command("site 2")
      == refusal("pump 2 hasn't failed a test by showing more than it gave")
    expect run_command("site").exit_code == 2
  })
}

test "a bad cell is refused by its file, line and column" with scenarios {
  (row, column) = each(
    ("2026-02-30,1,1,50,2,", "date"),
    ("2026-03-02,,1,50,2,", "pump"),
    ("2026-03-02,1,1,-50,2,", "litres"),
    ("2026-03-02,1,1,50.0005,2,", "litres"),
    ("2026-03-02,1,1,50,1000.01,", "dollars_per_litre"),
  )

  with_site(Site { ..one_fault, sales: sales_header + row }, () => {
    outcome = run_command("site 1")
    expect outcome.exit_code == 1 and outcome.stdout == ""
    expect outcome.stderr.starts_with("pump-refunds: sales.csv: {column}: ")
    expect outcome.stderr.ends_with(", on line 2\n")
  })
}

test "records that contradict themselves are refused, with the reason" with scenarios {
  (site, message) = each(
    (Site { ..one_fault, pumps: one_fault.pumps + "1,unleaded\n" }, "pump 1 is listed twice"),
    (Site { ..one_fault, pumps: "pump,tank\n1,diesel\n" }, "pump 2 isn't in the list of pumps"),
    (
      Site { ..one_fault, dips: tank_header + "2026-03-02,diesel,5\n2026-03-02,diesel,6\n" },
      "tank diesel has two dips on 2026-03-02",
    ),
    (
      Site { ..one_fault, sales: sales_header + "2026-03-02,1,7,5,2,\n2026-03-02,1,7,6,2,\n" },
      "pump 1 has receipt 7 twice on 2026-03-02",
    ),
    (
      Site { ..one_fault, tests: tests_text(["03-09 1 19.4", "03-01 1 20"]) },
      "the tests of pump 1 have to be listed oldest first",
    ),
    (
      Site {
        ..one_fault,
        tests: tests_header + "9999-12-31,1,failed,20,21\n9999-12-31,1,failed,20,19.4\n",
      },
      "there's no day after the test on 9999-12-31",
    ),
  )

  with_site(site, () => { expect run_command("site 1") == refusal(message) })
}

test "a policy with a missing, misspelled or impossible setting is refused" with scenarios {
  policy = each(`{}`, `{"default_days": 30, "defualt_days": 60}`, `{"default_days": 0}`)
  with_site(Site { ..one_fault, policy }, () => {
    outcome = run_command("site 1")
    expect outcome.exit_code == 1 and outcome.stderr.starts_with("pump-refunds: policy.json: ")
  })
}

// In March, the pump shows 1,000 litres a day. By default, it draws only 970 from the 12th.
fn month_of_dips(began: Int = 12, drawn: Int = 970) -> Site {
  var dips = tank_header + "2026-03-01,diesel,30000\n", sold = Text(sales_header), level = 30_000
  for on in 2..=20 {
    date = "2026-03-{on.zero_pad(2)}"
    level -= if on < began { 1000 } else { drawn }
    if on == 5 { level += 8000 }  // Its docket is lost.
    dips += "{date},diesel,{level}\n"
    sold += "{date},1,A,1000,2,\n"
  }

  Site { ..one_fault, tests: tests_text(["03-20 1 19.4", "03-21 1 20"]), sales: sold, dips }
}

test "the report gives the tank's evidence" with scenarios {
  with_site(month_of_dips(), () => {
    expect run_command("site 1").stdout == """
      Pump             1
      Failed test      2026-03-20: showed 20 L for 19.4 L, so 3.00% was missing
      Last cleared     never
      Tank evidence    clear: the error probably began on 2026-03-12
                       it could have been any day from 2026-03-12 to 2026-03-12
                       3.00% of the pump's litres stayed in the tank (strength 186.3)
      Set aside        2026-03-05: the tank is 8,000 L over, so check its dips and dockets
      Period           2026-03-12 to 2026-03-21
      Its start is     from the tank's evidence
      Sales corrected  9

      Refunds                   $
      Unidentified buyers  540.00
      Whole overcharge     540.00

      """
  })
}

test "the report says when it falls back on the policy" with scenarios {
  with_site(Site { ..month_of_dips(), policy: `{"default_days": 5, "min_strength": 1000}` }, () => {
    expect run_command("site 1").stdout.lines()[3..7] == [
      "Tank evidence    weak: sales and tank levels don't clearly part",
      "Set aside        2026-03-05: the tank is 8,000 L over, so check its dips and dockets",
      "Period           2026-03-16 to 2026-03-21",
      "Its start is     from the policy's default period",
    ]
  })
}

test "the report says when another pump's fault hides the tank's evidence" with scenarios {
  // Pump 2 sells a little on each day, and passes its last test before pump 1's error begins.
  var sales = Text(sales_header)
  for on in 2..=20 {
    date = "2026-03-{on.zero_pad(2)}"
    sales += "{date},1,A,990,2,\n{date},2,A,10,2,\n"
  }

  tests = tests_text(["03-11 2 20", "03-20 1 19.4", "03-20 2 19.4"])
  with_site(Site { ..month_of_dips(), tests, sales }, () => {
    expect run_command("site 1").stdout.lines()[3..5] == [
      "Tank evidence    weak: another pump on the same tank may have been inaccurate too",
      "Set aside        2026-03-05: the tank is 8,000 L over, so check its dips and dockets",
    ]
  })
}

test "the report says when the gain is too brief, or the wrong size" with scenarios {
  (began, drawn, reason) = each(
    (19, 970, "for too few dips to be sure"),
    (12, 990, "by an amount that doesn't match the failed test"),
  )

  with_site(month_of_dips(began, drawn), () => {
    expect run_command("site 1").stdout.lines()[3]
      == "Tank evidence    weak: sales and tank levels part {reason}"
  })
}

test "the report says when the error may be older than the dips" with scenarios {
  with_site(month_of_dips(began: 1), () => {
    lines = run_command("site 1").stdout.lines()
    expect lines[3..5] == [
      "Tank evidence    clear: the error probably began on 2026-03-02",
      "                 it could have been any day up to 2026-03-02, even before the usable dips begin",
    ]

    expect lines[7..9] == [
      "Period           2026-02-19 to 2026-03-21",
      "Its start is     from the policy's default period",
    ]
  })
}

test "the report lists a gap that's set aside for being short" with scenarios {
  var site = month_of_dips()
  site.pumps = "pump,tank\n1,diesel\n2,unleaded\n"
  site.dips = site.dips.replace("2026-03-04,diesel", "2026-03-04,unleaded")
  site.deliveries += "2026-03-05,diesel,9500\n"
  with_site(site, () => {
    expect run_command("site 1").stdout.lines()[6]
      == "Set aside        2026-03-04 to 2026-03-05: the tank is 1,500 L short, so check its dips and dockets"
  })
}

test "a pump that gives too much, overstates and is mended in a day has no days to refund"
    with scenarios {
  with_site(Site { ..one_fault, tests: tests_text(["03-09 1 21 19.4 20"]) }, () => {
    expect run_command("site 1").stdout.lines()[4..7] == [
      "Period           no days",
      "Its start is     the day after the pump was last cleared",
      "Sales corrected  0",
    ]
  })
}

// The rest are of settlements.

// Returns the rest of each line that begins with this label, with single spaces.
fn printed(arguments: Str, label: Str) -> List<Text> {
  lines = run_command(arguments).stdout.lines()
  lines.filter_map(line => (try line.strip_prefix(label)).words().list().join(" "))
}

fn settled(label: Str) -> List<Text> { printed("site --settle", label) }

test "a settlement gives every fault, and then each buyer's totals" with scenarios {
  with_site(three_faults, () => {
    expect run_command("site --settle") == CommandResult {
      stdout: """
        Pump             1
        Failed test      2026-03-02: showed 20 L for 19.4 L, so 3.00% was missing
        Last cleared     2026-01-01
        Tank evidence    weak: there are too few usable dips
        Period           2026-02-17 to 2026-03-02
        Its start is     from the policy's default period
        Sales corrected  2
        Overcharge       $63.15

        Pump             2
        Failed test      2026-03-02: showed 20 L for 19.6 L, so 2.00% was missing
        Last cleared     2026-01-01
        Tank evidence    weak: there are too few usable dips
        Period           2026-02-17 to 2026-03-07
        Its start is     from the policy's default period
        Sales corrected  2
        Overcharge       $15.00

        Pump             1
        Failed test      2026-06-01: showed 20 L for 19.8 L, so 1.00% was missing
        Last cleared     2026-03-02
        Tank evidence    weak: there are too few usable dips
        Period           2026-05-19 to 2026-06-01
        Its start is     from the policy's default period
        Sales corrected  1
        Overcharge       $22.00

        Settlement in $       Refund  Paid  Still owed  Overpaid
        Account Bulloo         92.00  0.00       92.00      0.00
        Account Kidman, Sons    5.00  0.00        5.00      0.00
        Unidentified buyers     3.15  0.00        3.15      0.00
        Whole roadhouse       100.15  0.00      100.15      0.00

        """,
    }
  })
}

test "a roadhouse with no faults is settled, and any payment there is overpaid" with scenarios {
  with_site(Site { ..three_faults, tests: tests_text(first_visits) }, () => {
    expect run_command("site --settle") == CommandResult {
      stdout: """
        There are no faults.

        Settlement in $      Refund  Paid  Still owed  Overpaid
        Unidentified buyers    0.00  0.00        0.00      0.00
        Whole roadhouse        0.00  0.00        0.00      0.00

        """,
    }

    write_file("site/sales.csv", one_fault.sales)
    write_payments(["2026-03-01,1,101,Bulloo,2", "2026-03-09,1,105,Arkaroo,1000"])
    expect settled("Account")
      == ["Arkaroo 0.00 1,000.00 0.00 1,000.00", "Bulloo 0.00 2.00 0.00 2.00"]
  })
}

const partly_paid = Site {
  ..three_faults,
  payments: payments_text([
    "2026-02-20,1,101,Bulloo,40.00", "2026-02-20,1,101,Bulloo,15.00", "2026-02-25,1,103,,3.15",
  ]),
}

test "payments are taken off, and their file may have other columns" with scenarios {
  with_site(partly_paid, () => {
    expect settled("Whole roadhouse") == ["100.15 58.15 42.00 0.00"]

    write_file("site/payments.csv", "how," + payments_header + "cash,2026-02-25,1,103,,3\n")
    expect settled("Unidentified buyers") == ["3.15 3.00 0.15 0.00"]
  })
}

test "a bad payment is refused, saying which, and one pump can still be assessed" with scenarios {
  (row, message) = each(
    (
      "2026-02-21,1,101,Bulloo,60.00",
      "the payment of $60.00 on pump 1's receipt 101 of 2026-02-21 names no sale in the records",
    ),
    (
      "2026-02-25,1,103,Bulloo,3.15",
      "the payment of $3.15 on pump 1's receipt 103 of 2026-02-25 is to account Bulloo, but the sale was to an unidentified buyer",
    ),
    ("2026-02-20,1,101,Bulloo,0.00", "payments.csv: dollars: has to be above $0, on line 2"),
    ("2026-02-20,1,101,Bulloo,-5", "payments.csv: dollars: has to be above $0, on line 2"),
    (
      "2026-02-20,1,101,Bulloo,1.005",
      "payments.csv: dollars: must be a number with at most 2 decimal places, on line 2",
    ),
  )

  with_site(Site { ..three_faults, payments: payments_text([row]) }, () => {
    expect_only_settling_refused(message)
  })
}

const settling_forms = ["--settle", "--due", "--statement Bulloo"]

fn expect_only_settling_refused(message: Str) {
  for form in settling_forms { expect run_command("site {form}") == refusal(message) }
  expect printed("site 1", "Whole overcharge") == ["22.00"]
}

test "a settlement needs payments.csv, with its header" with scenarios {
  (payments, message): (Text?, Text) = each(
    ("", "payments.csv: date: there's no column with this name, on line 1"),
    (none, `"site/payments.csv": no such file or folder`),
  )

  with_site(Site { ..three_faults, payments }, () => { expect_only_settling_refused(message) })
}

test "a settlement is refused if even a sound pump's tests are out of order" with scenarios {
  with_site(
    Site { ..three_faults, tests: three_faults.tests + "2025-12-01,3,passed,20,20\n" },
    () => {
      expect_only_settling_refused("the tests of pump 3 have to be listed oldest first")
    },
  )
}

test "a command line has just one form" with scenarios {
  with_site(three_faults, () => {
    for form in settling_forms {
      for other in settling_forms[..].filter(each => each != form) + ["1", "--sales", "1 --sales"] {
        outcome = run_command("site {form} {other}")
        expect outcome.exit_code == 2 and outcome.stdout == ""
      }
    }

    expect run_command("site --sales").exit_code == 2
  })
}

const all_due = [
  "2026-02-20,1,101,Bulloo,60.00",
  "2026-02-20,2,101,Bulloo,10.00",
  "2026-02-25,1,103,,3.15",
  `2026-03-05,2,104,"Kidman, Sons",5.00`,
  "2026-05-25,1,105,Bulloo,22.00",
]

fn expect_due(rows: [Str]) {
  expect run_command("site --due") == CommandResult { stdout: payments_text(rows) }
}

test "what's due is listed until it's paid, and a longer period adds only its own sales"
    with scenarios {
  with_site(three_faults, () => {
    expect_due(all_due)
    write_payments(all_due)
    expect_due([])

    write_file("site/policy.json", `{"default_days": 30}`)
    expect_due(["2026-02-10,1,100,Bulloo,30.00"])
    expect settled("Whole roadhouse") == ["130.15 100.15 30.00 0.00"]
  })
}

test "a sale that's no longer corrected is overpaid, and the account's others are still due"
    with scenarios {
  tests = tests_text(first_visits[..] + ["02-22 1 20"] + later_visits)
  with_site(Site { ..three_faults, tests, payments: payments_text(all_due[..4]) }, () => {
    expect settled("Period")[0] == "2026-02-23 to 2026-03-02"
    expect settled("Account Bulloo") == ["32.00 70.00 22.00 60.00"]
    expect settled("Whole roadhouse") == ["40.15 78.15 22.00 60.00"]
    expect_due(["2026-05-25,1,105,Bulloo,22.00"])
    expect printed("site --statement Bulloo", "2026-02-20  1")
      == ["101 1000.000 1000.000 2.0000 0.00 60.00 0.00"]
    expect printed("site --statement Bulloo", "Account Bulloo") == ["32.00 70.00 22.00 60.00"]
  })
}

test "if a pump is found worse after its buyers are paid, only the difference is due"
    with scenarios {
  visits = first_visits[..] + later_visits[..].filter(visit => not visit.starts_with("03-07"))
  with_site(Site { ..three_faults, tests: tests_text(visits) }, () => {
    expect settled("Period")[1] == "2026-02-17 onward, since the pump hasn't been retested"
    expect_due(all_due)

    write_payments(all_due)
    write_tests(visits + ["03-07 2 19.2 20"])
    expect_due([`2026-03-05,2,104,"Kidman, Sons",5.00`])
    expect settled("Whole roadhouse") == ["105.15 100.15 5.00 0.00"]
    expect printed(`site --statement "Kidman, Sons"`, "2 ") == [
      "2026-03-02 showed 20 L for 19.6 L, so 2.00% was missing",
      "2026-03-07 showed 20 L for 19.2 L, so 4.00% was missing",
    ]
  })
}

test "each of a pump's faults has its own evidence" with scenarios {
  with_site(two_faults_with_dips(), () => {
    expect settled("Tank evidence") == [
      "clear: the error probably began on 2026-01-20",
      "clear: the error probably began on 2026-04-02",
    ]

    expect settled("Overcharge") == ["$2,520.00", "$1,200.00"]
    expect settled("Account Bulloo") == ["3,720.00 0.00 3,720.00 0.00"]
    expect printed("site --due", "2026-").size == 72
    expect printed("site 1", "Whole overcharge") == ["1,200.00"]
  })
}

test "due rows keep the order of sales.csv, and have no separators" with scenarios {
  sales = sales_header + "2026-05-25,1,9,100000,2,\n2026-02-20,2,9,50,2,\n"
  with_site(Site { ..three_faults, sales }, () => {
    expect_due(["2026-05-25,1,9,,2000.00", "2026-02-20,2,9,,2.00"])
  })
}

fn expect_due_rows_read_back(receipt: Text, account: Text) {
  var sold = csv.Writer.for_programs(',')
  sold.write_row(["2026-02-20", "1", receipt, "1000", "2", account])
  with_site(Site { ..three_faults, sales: sales_header + sold.take_text() }, () => {
    due = run_command("site --due")
    if [receipt, account].any(name => name.has('\n') or name.has('\r')) {
      expect due == refusal(runs_over("sales.csv", 2))
      return
    }

    write_file("site/payments.csv", due.stdout)
    expect settled("Whole roadhouse") == ["60.00 60.00 0.00 0.00"]
  })
}

// A name with a line break is refused, so it's never in a due row.
test "due rows are read back as payments, with awkward names" with scenarios {
  name = each("007", "=1+1", "'quoted", ` a "b", c `, "two\r\nlines", "\u{feff}Bulloo\u{a0}")
  expect_due_rows_read_back(name, name)
}

test "due rows are read back as payments, with any names" (receipt: Name, account: Name?)
    with scenarios {
  expect_due_rows_read_back(receipt, account else "  ")
}

test "a sale whose account is only a line break is refused, in a settlement too" with scenarios {
  with_site(Site { ..three_faults, sales: sales_header + "2026-02-20,1,a,1000,2,\"\r\"\n" }, () => {
    expect_every_form_refused(runs_over("sales.csv", 2))
  })
}

test "a statement has the customer's own failed tests, sales and totals" with scenarios {
  with_site(partly_paid, () => {
    expect run_command("site --statement Bulloo") == CommandResult {
      stdout: """
        Refund statement for Bulloo

        Pump  Failed test  Shortfall
        1     2026-03-02   showed 20 L for 19.4 L, so 3.00% was missing
        2     2026-03-02   showed 20 L for 19.6 L, so 2.00% was missing
        1     2026-06-01   showed 20 L for 19.8 L, so 1.00% was missing

        Date        Pump  Receipt   Shown L  Delivered L     $/L  Refund   Paid  Still owed
        2026-02-20  1     101      1000.000      970.000  2.0000   60.00  55.00        5.00
        2026-02-20  2     101       200.000      196.000  2.5000   10.00   0.00       10.00
        2026-05-25  1     105      1000.000      990.000  2.2000   22.00   0.00       22.00

        Settlement in $  Refund   Paid  Still owed  Overpaid
        Account Bulloo    92.00  55.00       37.00      0.00

        """,
    }
  })
}

test "an account with no refund gets a statement, and one with no sale is refused" with scenarios {
  with_site(partly_paid, () => {
    expect run_command("site --statement Shire") == CommandResult {
      stdout: """
        Refund statement for Shire

        None of your purchases has a refund or a payment.

        Settlement in $  Refund  Paid  Still owed  Overpaid
        Account Shire      0.00  0.00        0.00      0.00

        """,
    }

    expect run_command("site --statement bulloo")
      == refusal("account bulloo has no sale in the records")

    // An empty name doesn't stand for the unidentified buyers.
    expect run_command("site --statement=") == refusal("account  has no sale in the records")
  })
}

// The rest are of the dates that are given in refund_from.

// Two pumps pass on 1 January, and then have these visits. There are no dips.
fn two_pumps(
  march: [Str] = ["03-02 1 19.4 20"],
  june: Str = "06-01 1 19.8 20",
  pump_2: Str = "03-02 2 19.6 20",
) -> Site {
  Site {
    pumps: "pump,tank\n1,diesel\n2,unleaded\n",
    tests: tests_text(first_visits[..2] + march + [june, pump_2]),
    sales: sales_header + """
      2026-02-09,1,99,100,2,
      2026-02-10,1,100,500,2,Bulloo
      2026-02-10,2,100,200,2.5,Bulloo
      2026-02-20,1,101,1000,2,Bulloo
      2026-04-10,1,102,400,2.5,Shire
      2026-05-25,1,103,1000,2.2,Bulloo

      """,
  }
}

fn run_every_form() -> List<CommandResult> {
  (settling_forms[..] + ["1 --sales", "2"]).map(form => run_command("site {form}"))
}

test "a refund_from column that's empty changes nothing" with scenarios {
  with_site(two_pumps(), () => {
    without = run_every_form()
    write_file("site/tests.csv", two_pumps(["03-02 1 19.4@ 20"]).tests)
    expect run_every_form() == without
    expect settled("Whole roadhouse") == ["82.00 0.00 82.00 0.00"]
  })
}

fn misplaced_date(pump: Str, tested_on: Str) -> Text {
  "pump {pump}'s test on {tested_on} has a refund_from, but isn't a fault's first failure"
}

test "a date that's late, impossible or on the wrong test is refused" with scenarios {
  (march, message): (List<Str>, Text) = each(
    (
      ["03-02 1 19.4@2026-03-03 20"],
      "pump 1's test on 2026-03-02 has a refund_from that's after that day",
    ),
    (
      ["03-02 1 19.4@2026-02-30 20"],
      "tests.csv: refund_from: must be a date, such as 2026-01-02, on line 4",
    ),
    (["03-02 1 19.4 20@2026-02-10"], misplaced_date("1", "2026-03-02")),
    (["03-02 1 19.4", "03-05 1 19@2026-02-10 20"], misplaced_date("1", "2026-03-05")),
  )

  with_site(two_pumps(march), () => { expect_every_form_refused(message) })
}

test "another pump's misplaced date stops only a settlement, even if it has no fault"
    with scenarios {
  with_site(two_pumps(pump_2: each("03-02 2 19.6 20@2026-02-10", "03-02 2 20@2026-02-10")), () => {
    expect_only_settling_refused(misplaced_date("2", "2026-03-02"))
  })
}

const from_given_date = "from the date given with the failed test"
const from_policy = "from the policy's default period"

test "an earlier date starts its own fault's period, and no other's" with scenarios {
  with_site(two_pumps(["03-02 1 19.4@2026-02-10 20"]), () => {
    expect run_command("site --settle").stdout.lines()[..8] == [
      "Pump             1",
      "Failed test      2026-03-02: showed 20 L for 19.4 L, so 3.00% was missing",
      "Last cleared     2026-01-01",
      "Tank evidence    weak: there are too few usable dips",
      "Period           2026-02-10 to 2026-03-02",
      "Its start is     from the date given with the failed test",
      "Sales corrected  2",
      "Overcharge       $90.00",
    ]

    expect settled("Period")[1..] == ["2026-02-17 to 2026-03-02", "2026-05-19 to 2026-06-01"]
    expect settled("Its start is")[1..] == [from_policy, from_policy]
    expect settled("Overcharge")[1..] == ["$0.00", "$22.00"]
    expect settled("Whole roadhouse") == ["112.00 0.00 112.00 0.00"]
  })
}

test "assessing one pump uses the date that's given with its latest fault" with scenarios {
  with_site(two_pumps(june: "06-01 1 19.8@2026-04-01 20"), () => {
    expect printed("site 1", "Period") == ["2026-04-01 to 2026-06-01"]
    expect printed("site 1", "Its start is") == [from_given_date]
    expect printed("site 1", "Account") == ["Bulloo 22.00", "Shire 10.00"]
    expect printed("site 1", "Whole overcharge") == ["32.00"]
  })
}

test "a date that isn't earlier changes nothing, even in the report" with scenarios {
  with_site(two_pumps(), () => {
    without = run_every_form()
    given = each("2026-02-17", "2026-02-25", "2026-03-02")
    write_file("site/tests.csv", two_pumps(["03-02 1 19.4@{given} 20"]).tests)
    expect run_every_form() == without
  })
}

test "if a date is given after the buyers are paid, only the sales that it brings in are due"
    with scenarios {
  with_site(two_pumps(["03-02 1 19.4@2026-02-10 20"]), () => {
    write_payments(["2026-02-20,1,101,Bulloo,60.00", "2026-05-25,1,103,Bulloo,22.00"])
    expect_due(["2026-02-10,1,100,Bulloo,30.00"])
    expect printed("site --statement Bulloo", "2026-") == [
      "02-10 1 100 500.000 485.000 2.0000 30.00 0.00 30.00",
      "02-20 1 101 1000.000 970.000 2.0000 60.00 60.00 0.00",
      "05-25 1 103 1000.000 990.000 2.2000 22.00 22.00 0.00",
    ]

    expect printed("site --statement Bulloo", "Account Bulloo") == ["112.00 82.00 30.00 0.00"]
  })
}

test "the sales that a date brings in are corrected at the first failure's ratio" with scenarios {
  with_site(two_pumps(["03-02 1 19.4@2026-02-10", "03-05 1 19 20"]), () => {
    expect settled("Period")[0] == "2026-02-10 to 2026-03-05"
    expect settled("Sales corrected")[0] == "2" and settled("Overcharge")[0] == "$90.00"
  })
}

test "a date has to be earlier than clear evidence to replace it, and leaves it as it was"
    with scenarios {
  (given, first, reason, count, overcharge) = each(
    ("2026-01-15", "2026-01-15", from_given_date, "47", "2,820.00"),
    ("2026-01-20", "2026-01-20", "from the tank's evidence", "42", "2,520.00"),
    ("2026-02-01", "2026-01-20", "from the tank's evidence", "42", "2,520.00"),
  )

  site = two_faults_with_dips(last: Date { year: 2026, month: 3, day: 2 })
  with_site(Site { ..site, tests: tests_text(["01-01 1 20", "03-02 1 19.4 20"]) }, () => {
    without = run_command("site 1").stdout.lines()[..6].join("\n")
    write_tests(["01-01 1 20", "03-02 1 19.4@{given} 20"])
    expect run_command("site 1").stdout.starts_with(without)
    for form in ["site 1", "site --settle"] {
      expect printed(form, "Tank evidence") == ["clear: the error probably began on 2026-01-20"]
      expect printed(form, "Period") == ["{first} to 2026-03-02"]
      expect printed(form, "Its start is") == [reason]
      expect printed(form, "Sales corrected") == [count]
      expect printed(form, "Account Bulloo")[0].starts_with(overcharge)
    }
  })
}

const after_clearing = "the day after the pump was last cleared"

test "a date reaches back no further than the day after the pump was cleared" with scenarios {
  cleared = each("02-09 1 20", "02-09 1 21")
  (given, reason) = each(
    ("2026-02-10", from_given_date),
    ("2026-02-09", after_clearing),
    ("0000-01-01", after_clearing),
  )

  with_site(two_pumps([cleared, "03-02 1 19.4@{given} 20"]), () => {
    expect settled("Period")[0] == "2026-02-10 to 2026-03-02"
    expect settled("Its start is")[0] == reason and settled("Overcharge")[0] == "$90.00"
  })
}

test "a date inside an earlier fault doesn't have its sales refunded again" with scenarios {
  with_site(two_pumps(june: "06-01 1 19.8@2026-02-01 20"), () => {
    expect settled("Period")[2] == "2026-03-03 to 2026-06-01"
    expect settled("Overcharge") == ["$60.00", "$0.00", "$32.00"]
  })
}

test "a date changes nothing if the period already starts just after the pump was cleared"
    with scenarios {
  with_site(two_pumps(["02-19 1 20", "03-02 1 19.4 20"]), () => {
    without = run_every_form()
    given = each("2026-02-10", "2026-02-19", "2026-02-20")
    write_file("site/tests.csv", two_pumps(["02-19 1 20", "03-02 1 19.4@{given} 20"]).tests)
    expect run_every_form() == without and settled("Its start is")[0] == after_clearing
  })
}

// The rest are of slips in the files, at a site whose refunds come to $3,600.

fn quarter() -> Site { site_of(Quarter {}.books()) }

fn expect_every_form_refused(message: Str) {
  for form in settling_forms[..] + ["1"] { expect run_command("site {form}") == refusal(message) }
}

fn runs_over(name: Str, line: Int) -> Text {
  "{name}: a quoted cell runs past the end of its line, on line {line}"
}

fn noted_payments(notes: [Str]) -> Text {
  var text = payments_header.replace("\n", ",note\n")
  for at, note in notes {
    text += "2026-02-0{at + 1},1,{at + 31},Bulloo,60.00,{note}\n"
  }

  text
}

test "ditto marks in a payment's note are refused, and quotes within a line aren't" with scenarios {
  with_site(Site { ..quarter(), payments: noted_payments(["cash", `"`, `"`]) }, () => {
    for form in settling_forms {
      expect run_command("site {form}") == refusal(runs_over("payments.csv", 3))
    }

    quoted = `"cash, ""in full"""`
    write_file("site/payments.csv", noted_payments([quoted, quoted, quoted]))
    expect settled("Whole roadhouse") == ["3,600.00 180.00 3,420.00 0.00"]
  })
}

test "ditto marks for a sale's account are refused" with scenarios {
  var site = quarter()
  for receipt in [40, 50] {
    start = ",1,{receipt},1000.000,2.0000,"
    site.sales = site.sales.replace("{start}Bulloo", "{start}\"")
  }

  with_site(site, () => { expect_every_form_refused(runs_over("sales.csv", 41)) })
}

table Note       | cell: Str    | runs_over: Bool {
  empty          | ""           | false
  plain          | "cash"       | false
  quoted         | `"a, ""b"""` | false
  quoted_empty   | `""`         | false
  ditto          | `"`          | true
  three_marks    | `"""`        | true
  opened         | `"as above`  | true
  with_line_feed | "\"a\nb\""   | true
  with_return    | "\"a\rb\""   | true
}

table CsvFile | file: Str {
  pumps       | "pumps.csv"
  tests       | "tests.csv"
  dips        | "dips.csv"
  deliveries  | "deliveries.csv"
  sales       | "sales.csv"
  payments    | "payments.csv"
}

type LineIndex = Int where 0 <= it <= 4

test "a column of notes changes nothing, or is refused where a cell first runs over" (
  which: CsvFile,
  notes: Map<LineIndex, Note>,
  comes_first: Bool,
  has_crlf: Bool,
) with scenarios {
  with_site(Site { ..quarter(), payments: noted_payments(["", "", ""]) }, () => {
    var expected = run_command("site --settle"), text = ""
    for at, line in text_of(which.file).lines() {
      note = notes.get(at) else Note.empty
      text += if comes_first { "{note.cell},{line}" } else { "{line},{note.cell}" }
      text += if has_crlf { "\r\n" } else { "\n" }
      if note.runs_over and expected.exit_code == 0 {
        expected = refusal(runs_over(which.file, at + 1))
      }
    }

    write_file("site/{which.file}", text)
    expect run_command("site --settle") == expected
  })
}

test "a dip or a delivery under a misspelled tank is refused" with scenarios {
  (name, row_start) = each(("dips.csv", ""), ("dips.csv", "02-10"), ("deliveries.csv", "01-04"))
  with_site(quarter(), () => {
    write_file("site/{name}", text_of(name).replace("{row_start},diesel", "{row_start},Diesel"))
    expect_every_form_refused("no listed pump draws from tank Diesel")
  })
}

test "a listed tank needs no dips or deliveries" with scenarios {
  with_site(Site { ..quarter(), pumps: "pump,tank\n1,diesel\n2,unleaded\n" }, () => {
    expect printed("site 1", "Whole overcharge") == ["3,600.00"]
    expect settled("Whole roadhouse") == ["3,600.00 0.00 3,600.00 0.00"]
  })
}

// The failure has the date 2026-01-20 in a last column.
fn dated_tests(heading: Str) -> Text {
  rows = "2026-01-01,1,passed,20,20,\n2026-04-01,1,failed,20,19.4,2026-01-20\n2026-04-01,1,passed,20,20,\n"
  tests_header.replace("\n", ",{heading}\n") + rows
}

fn misspelled(heading: Str) -> Text {
  "tests.csv: the heading \"{heading}\" has refund in it, but isn't refund_from"
}

test "a misspelled refund_from heading is refused, and another is ignored" with scenarios {
  with_site(quarter(), () => {
    for (heading, overcharge) in [("refund_from", "4,320.00"), ("serviced", "3,600.00")] {
      write_file("site/tests.csv", dated_tests(heading))
      expect printed("site 1", "Whole overcharge") == [overcharge]
    }

    for heading in ["Refund_from", "refund from", "refunds_from"] {
      write_file("site/tests.csv", dated_tests(heading))
      expect_every_form_refused(misspelled(heading))
    }
  })
}

table Affix  | text: Str {
  nothing    | ""
  from       | "_from"
  capitals   | "_FROM"
  spaced     | " from"
  plural     | "s_from"
  word       | "date of "
  hard_space | "_from\u{a0}"
}

test "dates under any heading with refund in it are used or refused, and never ignored" (
  before: Affix,
  capitals: [Bool; 6],
  after: Affix,
  is_padded: Bool,
  is_quoted: Bool,
) with scenarios {
  word = List.filled_by(6, at => (if capitals[at] { "REFUND" } else { "refund" })[at..at + 1])
  heading = "{before.text}{word.join("")}{after.text}".trim()
  cell = if is_padded { " {heading}\t " } else { heading }
  tests = dated_tests(if is_quoted { "\"{cell}\"" } else { cell })
  with_site(Site { ..quarter(), tests }, () => {
    if heading == "refund_from" {
      expect printed("site 1", "Whole overcharge") == ["4,320.00"]
    } else {
      expect run_command("site 1") == refusal(misspelled(heading))
    }
  })
}

test "only tests.csv's headings are checked for refund, even beside the right one" with scenarios {
  payments = payments_header.replace("\n", ",Refunded by\n")
  with_site(Site { ..quarter(), tests: dated_tests(" refund_from\t"), payments }, () => {
    expect settled("Whole roadhouse") == ["4,320.00 0.00 4,320.00 0.00"]

    write_file("site/tests.csv", "\u{feff}\nRefund note,refund_from," + tests_header)
    expect_every_form_refused(misspelled("Refund note"))
  })
}

// The tank holds 300,000 litres at first, and takes no delivery in the quarter.
const undelivered = Quarter { days_between_loads: none, full: 300_000 }

test "a neighbour's later failure lowers a refund that's been paid, and a date restores it"
    with scenarios {
  sellers = [Seller { faults: [(32, 91)] }, Seller { pump: "2", faults: [] }]
  site = site_of(exact_books(sellers, [], full: 300_000, last_dip: 91))
  with_site(
    Site { ..site, tests: tests_text(["01-01 1 20", "01-01 2 20", "04-01 1 19.4 20"]) },
    () => {
      write_file("site/payments.csv", run_command("site --due").stdout)
      expect settled("Whole roadhouse") == ["3,600.00 3,600.00 0.00 0.00"]

      hidden = "weak: another pump on the same tank may have been inaccurate too"
      write_tests(["01-01 1 20", "01-01 2 20", "04-01 1 19.4 20", "12-01 2 19.85 20"])
      expect settled("Tank evidence")[0] == hidden
      expect settled("Whole roadhouse") == ["840.00 3,600.00 0.00 2,760.00"]

      write_tests(["01-01 1 20", "01-01 2 20", "04-01 1 19.4@2026-02-01 20", "12-01 2 19.85 20"])
      expect settled("Tank evidence")[0] == hidden
      expect settled("Whole roadhouse") == ["3,600.00 3,600.00 0.00 0.00"]
    },
  )
}

test "a pass is believed, whatever it measured" with scenarios {
  var books = undelivered.books()
  books.tests.insert(1, PumpTest { ..passed(60), measured_litres: 19.4 })
  with_site(site_of(books), () => {
    expect printed("site 1", "Tank evidence") == ["clear: the error probably began on 2026-02-01"]
    expect printed("site 1", "Period") == ["2026-03-02 to 2026-04-01"]
    expect printed("site 1", "Sales corrected") == ["31"]
    expect printed("site 1", "Whole overcharge") == ["1,860.00"]
  })
}

test "if the price changes during a day, each sale is refunded at its own" with scenarios {
  var books = undelivered.books()
  books.sales[30].litres = 600
  books.sales.insert(31, sale(32, 400, 2.5, "Bulloo", receipt: "31b"))
  with_site(site_of(books), () => {
    expect printed("site 1 --sales", "2026-02-01") == [
      "31 Bulloo 600.000 582.000 2.0000 1200.00 1164.00 36.00",
      "31b Bulloo 400.000 388.000 2.5000 1000.00 970.00 30.00",
    ]

    expect printed("site 1", "Sales corrected") == ["61"]
    expect printed("site 1", "Whole overcharge") == ["3,606.00"]
  })
}

test "a failure whose shown and measured litres are swapped is no fault" with scenarios {
  var books = undelivered.books()
  books.tests[1] = PumpTest { ..failed(91), shown_litres: 19.4, measured_litres: 20 }
  with_site(site_of(books), () => {
    expect run_command("site --settle").stdout.starts_with("There are no faults.\n")
    expect run_command("site 1")
      == refusal("pump 1 hasn't failed a test by showing more than it gave")
  })
}

test "accounts differ by their capitals, and a repeated --statement takes the last" with scenarios {
  var books = undelivered.books()
  books.sales[39].account = "bulloo"
  with_site(site_of(books), () => {
    expect printed("site 1", "Account") == ["Bulloo 3,540.00", "bulloo 60.00"]

    both = "site --statement Bulloo --statement bulloo"
    expect run_command(both) == run_command("site --statement bulloo")
    expect printed(both, "2026-") == ["02-10 1 40 1000.000 970.000 2.0000 60.00 0.00 60.00"]
    expect printed(both, "Account") == ["bulloo 60.00 0.00 60.00 0.00"]
  })
}

test "a payment that joins a header with no line break is read as more headings" with scenarios {
  payments = "date,pump,receipt,account,dollars,note2026-02-01,1,31,Bulloo,60.00," + each("", "\n")
  with_site(Site { ..site_of(undelivered.books()), payments }, () => {
    expect settled("Whole roadhouse") == ["3,600.00 0.00 3,600.00 0.00"]
  })
}

test "a report that can't be written exits with 3" with scenarios {
  with_site(one_fault, () => {
    command = scenarios.start_command("site 1")
    command.close_output()
    expect command.wait_for_exit(1s) == 3
    expect command.stderr().starts_with("pump-refunds: the output is incomplete: ")
  })
}

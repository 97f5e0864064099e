// The command's settlements, due rows and customers' statements.
import csv
import server/scenarios { CommandResult, run_command, write_file }
import ./library/records { Name }
import ./helpers/commands { expect_due, printed, refusal, runs_over, settled }
import ./helpers/sites {
  Site, first_visits, later_visits, one_fault, payments_header, payments_text, sales_header,
  site_of, tests_text, three_faults, two_faults_with_dips, with_site, write_payments, write_tests,
}
import ./library/helpers/exact { Seller, exact_books }

test "a settlement gives every fault, and then each buyer's totals" with scenarios {
  with_site(three_faults, () => {
    expect run_command("site --settle") == CommandResult {
      stdout: """
        Pump             1
        Failed test      2026-03-02: showed 20 L for 19.4 L, so 3.00% was missing
        Last cleared     2026-01-01
        Tank evidence    weak: there are too few usable dips
        Period           2026-02-17 to 2026-03-02
        Its start is     from the policy's default period
        Sales corrected  2
        Overcharge       $63.15

        Pump             2
        Failed test      2026-03-02: showed 20 L for 19.6 L, so 2.00% was missing
        Last cleared     2026-01-01
        Tank evidence    weak: there are too few usable dips
        Period           2026-02-17 to 2026-03-07
        Its start is     from the policy's default period
        Sales corrected  2
        Overcharge       $15.00

        Pump             1
        Failed test      2026-06-01: showed 20 L for 19.8 L, so 1.00% was missing
        Last cleared     2026-03-02
        Tank evidence    weak: there are too few usable dips
        Period           2026-05-19 to 2026-06-01
        Its start is     from the policy's default period
        Sales corrected  1
        Overcharge       $22.00

        Settlement in $       Refund  Paid  Still owed  Overpaid
        Account Bulloo         92.00  0.00       92.00      0.00
        Account Kidman, Sons    5.00  0.00        5.00      0.00
        Unidentified buyers     3.15  0.00        3.15      0.00
        Whole roadhouse       100.15  0.00      100.15      0.00

        """,
    }
  })
}

test "a roadhouse with no faults is settled, and any payment there is overpaid" with scenarios {
  with_site(Site { ..three_faults, tests: tests_text(first_visits) }, () => {
    expect run_command("site --settle") == CommandResult {
      stdout: """
        There are no faults.

        Settlement in $      Refund  Paid  Still owed  Overpaid
        Unidentified buyers    0.00  0.00        0.00      0.00
        Whole roadhouse        0.00  0.00        0.00      0.00

        """,
    }

    write_file("site/sales.csv", one_fault.sales)
    write_payments(["2026-03-01,1,101,Bulloo,2", "2026-03-09,1,105,Arkaroo,1000"])
    expect settled("Account")
      == ["Arkaroo 0.00 1,000.00 0.00 1,000.00", "Bulloo 0.00 2.00 0.00 2.00"]
  })
}

test "each of a pump's faults has its own evidence" with scenarios {
  with_site(two_faults_with_dips(), () => {
    expect settled("Tank evidence") == [
      "clear: the error probably began on 2026-01-20",
      "clear: the error probably began on 2026-04-02",
    ]

    expect settled("Overcharge") == ["$2,520.00", "$1,200.00"]
    expect settled("Account Bulloo") == ["3,720.00 0.00 3,720.00 0.00"]
    expect printed("site --due", "2026-").size == 72
    expect printed("site 1", "Whole overcharge") == ["1,200.00"]
  })
}

const partly_paid = Site {
  ..three_faults,
  payments: payments_text([
    "2026-02-20,1,101,Bulloo,40.00", "2026-02-20,1,101,Bulloo,15.00", "2026-02-25,1,103,,3.15",
  ]),
}

test "payments are taken off, and their file may have other columns" with scenarios {
  with_site(partly_paid, () => {
    expect settled("Whole roadhouse") == ["100.15 58.15 42.00 0.00"]

    write_file("site/payments.csv", "how," + payments_header + "cash,2026-02-25,1,103,,3\n")
    expect settled("Unidentified buyers") == ["3.15 3.00 0.15 0.00"]
  })
}

const all_due = [
  "2026-02-20,1,101,Bulloo,60.00",
  "2026-02-20,2,101,Bulloo,10.00",
  "2026-02-25,1,103,,3.15",
  `2026-03-05,2,104,"Kidman, Sons",5.00`,
  "2026-05-25,1,105,Bulloo,22.00",
]

test "what's due is listed until it's paid, and a longer period adds only its own sales"
    with scenarios {
  with_site(three_faults, () => {
    expect_due(all_due)
    write_payments(all_due)
    expect_due([])

    write_file("site/policy.json", `{"default_days": 30}`)
    expect_due(["2026-02-10,1,100,Bulloo,30.00"])
    expect settled("Whole roadhouse") == ["130.15 100.15 30.00 0.00"]
  })
}

test "a sale that's no longer corrected is overpaid, and the account's others are still due"
    with scenarios {
  tests = tests_text(first_visits[..] + ["02-22 1 20"] + later_visits)
  with_site(Site { ..three_faults, tests, payments: payments_text(all_due[..4]) }, () => {
    expect settled("Period")[0] == "2026-02-23 to 2026-03-02"
    expect settled("Account Bulloo") == ["32.00 70.00 22.00 60.00"]
    expect settled("Whole roadhouse") == ["40.15 78.15 22.00 60.00"]
    expect_due(["2026-05-25,1,105,Bulloo,22.00"])
    expect printed("site --statement Bulloo", "2026-02-20  1")
      == ["101 1000.000 1000.000 2.0000 0.00 60.00 0.00"]
    expect printed("site --statement Bulloo", "Account Bulloo") == ["32.00 70.00 22.00 60.00"]
  })
}

test "if a pump is found worse after its buyers are paid, only the difference is due"
    with scenarios {
  visits = first_visits[..] + later_visits[..].filter(visit => not visit.starts_with("03-07"))
  with_site(Site { ..three_faults, tests: tests_text(visits) }, () => {
    expect settled("Period")[1] == "2026-02-17 onward, since the pump hasn't been retested"
    expect_due(all_due)

    write_payments(all_due)
    write_tests(visits + ["03-07 2 19.2 20"])
    expect_due([`2026-03-05,2,104,"Kidman, Sons",5.00`])
    expect settled("Whole roadhouse") == ["105.15 100.15 5.00 0.00"]
    expect printed(`site --statement "Kidman, Sons"`, "2 ") == [
      "2026-03-02 showed 20 L for 19.6 L, so 2.00% was missing",
      "2026-03-07 showed 20 L for 19.2 L, so 4.00% was missing",
    ]
  })
}

test "a neighbour's later failure lowers a refund that's been paid, and a date restores it"
    with scenarios {
  sellers = [Seller { faults: [(32, 91)] }, Seller { pump: "2", faults: [] }]
  var site = site_of(exact_books(sellers, [], full: 300_000, last_dip: 91))
  site.tests = tests_text(["01-01 1 20", "01-01 2 20", "04-01 1 19.4 20"])
  with_site(site, () => {
    write_file("site/payments.csv", run_command("site --due").stdout)
    expect settled("Whole roadhouse") == ["3,600.00 3,600.00 0.00 0.00"]

    hidden = "weak: another pump on the same tank may have been inaccurate too"
    write_tests(["01-01 1 20", "01-01 2 20", "04-01 1 19.4 20", "12-01 2 19.85 20"])
    expect settled("Tank evidence")[0] == hidden
    expect settled("Whole roadhouse") == ["840.00 3,600.00 0.00 2,760.00"]

    write_tests(["01-01 1 20", "01-01 2 20", "04-01 1 19.4@2026-02-01 20", "12-01 2 19.85 20"])
    expect settled("Tank evidence")[0] == hidden
    expect settled("Whole roadhouse") == ["3,600.00 3,600.00 0.00 0.00"]
  })
}

test "due rows keep the order of sales.csv, and have no separators" with scenarios {
  sales = sales_header + "2026-05-25,1,9,100000,2,\n2026-02-20,2,9,50,2,\n"
  with_site(Site { ..three_faults, sales }, () => {
    expect_due(["2026-05-25,1,9,,2000.00", "2026-02-20,2,9,,2.00"])
  })
}

fn expect_due_rows_read_back(receipt: Text, account: Text) {
  var sold = csv.Writer.for_programs(',')
  sold.write_row(["2026-02-20", "1", receipt, "1000", "2", account])
  with_site(Site { ..three_faults, sales: sales_header + sold.take_text() }, () => {
    due = run_command("site --due")
    if [receipt, account].any(name => name.has('\n') or name.has('\r')) {
      expect due == refusal(runs_over("sales.csv", 2))
      return
    }

    write_file("site/payments.csv", due.stdout)
    expect settled("Whole roadhouse") == ["60.00 60.00 0.00 0.00"]
  })
}

// A name with a line break is refused, so it's never in a due row.
test "due rows are read back as payments, with awkward names" with scenarios {
  name = each("007", "=1+1", "'quoted", ` a "b", c `, "two\r\nlines", "\u{feff}Bulloo\u{a0}")
  expect_due_rows_read_back(name, name)
}

test "due rows are read back as payments, with any names" (receipt: Name, account: Name?)
    with scenarios {
  expect_due_rows_read_back(receipt, account else "  ")
}

test "a statement has the customer's own failed tests, sales and totals" with scenarios {
  with_site(partly_paid, () => {
    expect run_command("site --statement Bulloo") == CommandResult {
      stdout: """
        Refund statement for Bulloo

        Pump  Failed test  Shortfall
        1     2026-03-02   showed 20 L for 19.4 L, so 3.00% was missing
        2     2026-03-02   showed 20 L for 19.6 L, so 2.00% was missing
        1     2026-06-01   showed 20 L for 19.8 L, so 1.00% was missing

        Date        Pump  Receipt   Shown L  Delivered L     $/L  Refund   Paid  Still owed
        2026-02-20  1     101      1000.000      970.000  2.0000   60.00  55.00        5.00
        2026-02-20  2     101       200.000      196.000  2.5000   10.00   0.00       10.00
        2026-05-25  1     105      1000.000      990.000  2.2000   22.00   0.00       22.00

        Settlement in $  Refund   Paid  Still owed  Overpaid
        Account Bulloo    92.00  55.00       37.00      0.00

        """,
    }
  })
}

test "an account with no refund gets a statement, and one with no sale is refused" with scenarios {
  with_site(partly_paid, () => {
    expect run_command("site --statement Shire") == CommandResult {
      stdout: """
        Refund statement for Shire

        None of your purchases has a refund or a payment.

        Settlement in $  Refund  Paid  Still owed  Overpaid
        Account Shire      0.00  0.00        0.00      0.00

        """,
    }

    expect run_command("site --statement bulloo")
      == refusal("account bulloo has no sale in the records")

    // An empty name doesn't stand for the unidentified buyers.
    expect run_command("site --statement=") == refusal("account  has no sale in the records")
  })
}

// What the command prints when it assesses one pump.
import server/scenarios { CommandResult, run_command }
import ./library/records { PumpTest }
import ./helpers/commands { printed, refusal }
import ./helpers/sites {
  Site, one_fault, sales_header, site_of, tank_header, tests_text, with_site,
}
import ./library/helpers/quarter { undelivered }
import ./library/helpers/samples { failed, passed, sale }

const expected_summary = """
  Pump             1
  Failed test      2026-03-09: showed 20 L for 19.4 L, so 3.00% was missing
  Last cleared     2026-03-01
  Tank evidence    weak: there are too few usable dips
  Period           2026-03-02 onward, since the pump hasn't been retested
  Its start is     the day after the pump was last cleared
  Sales corrected  3

  Refunds                  $
  Account Arkaroo      40.66
  Account Bulloo        6.33
  Unidentified buyers   2.75
  Whole overcharge     49.74

  """

const expected_sales = """
  Date        Receipt  Account  Shown L  Delivered L     $/L  Charged     Owed  Refund
  2026-03-02  102      Bulloo   100.000       97.000  2.1090   210.90   204.57    6.33
  2026-03-05  104                40.500       39.285  2.2590    91.49    88.74    2.75
  2026-03-09  105      Arkaroo  600.000      582.000  2.2590  1355.40  1314.74   40.66

  """

test "the report lists the credits, and each sale if it's asked to" with scenarios {
  with_site(one_fault, () => {
    expect run_command("site 1") == CommandResult { stdout: expected_summary }
    expect run_command("site 1 --sales")
      == CommandResult { stdout: expected_summary + "\n" + expected_sales }
  })
}

test "the report gives the failed test's own figures, and a worse failure's apart" with scenarios {
  with_site(Site { ..one_fault, tests: tests_text(["03-09 1 19.8", "03-11 1 19.4"]) }, () => {
    expect run_command("site 1").stdout.lines()[1..3] == [
      "Failed test      2026-03-09: showed 20 L for 19.8 L, so 1.00% was missing",
      "Corrected at     a later failure, which showed 20 L for 19.4 L, so 3.00% was missing, for sales from 2026-03-09 on",
    ]
  })
}

test "each sale's delivered litres are at its own ratio" with scenarios {
  with_site(Site { ..one_fault, tests: tests_text(["03-05 1 19.8", "03-11 1 19.4"]) }, () => {
    expect run_command("site 1 --sales").stdout.lines().last_items(3) == [
      "2026-03-02  102      Bulloo   100.000       99.000  2.1090   210.90   208.79    2.11",
      "2026-03-05  104                40.500       39.285  2.2590    91.49    88.74    2.75",
      "2026-03-09  105      Arkaroo  600.000      582.000  2.2590  1355.40  1314.74   40.66",
    ]
  })
}

test "if the price changes during a day, each sale is refunded at its own" with scenarios {
  var books = undelivered.books()
  books.sales[30].litres = 600
  books.sales.insert(31, sale(32, 400, 2.5, "Bulloo", receipt: "31b"))
  with_site(site_of(books), () => {
    expect printed("site 1 --sales", "2026-02-01") == [
      "31 Bulloo 600.000 582.000 2.0000 1200.00 1164.00 36.00",
      "31b Bulloo 400.000 388.000 2.5000 1000.00 970.00 30.00",
    ]

    expect printed("site 1", "Sales corrected") == ["61"]
    expect printed("site 1", "Whole overcharge") == ["3,606.00"]
  })
}

test "a pump that gives too much, overstates and is mended in a day has no days to refund"
    with scenarios {
  with_site(Site { ..one_fault, tests: tests_text(["03-09 1 21 19.4 20"]) }, () => {
    expect run_command("site 1").stdout.lines()[4..7] == [
      "Period           no days",
      "Its start is     the day after the pump was last cleared",
      "Sales corrected  0",
    ]
  })
}

test "a pass is believed, whatever it measured" with scenarios {
  var books = undelivered.books()
  books.tests.insert(1, PumpTest { ..passed(60), measured_litres: 19.4 })
  with_site(site_of(books), () => {
    expect printed("site 1", "Tank evidence") == ["clear: the error probably began on 2026-02-01"]
    expect printed("site 1", "Period") == ["2026-03-02 to 2026-04-01"]
    expect printed("site 1", "Sales corrected") == ["31"]
    expect printed("site 1", "Whole overcharge") == ["1,860.00"]
  })
}

test "a failure whose shown and measured litres are swapped is no fault" with scenarios {
  var books = undelivered.books()
  books.tests[1] = PumpTest { ..failed(91), shown_litres: 19.4, measured_litres: 20 }
  with_site(site_of(books), () => {
    expect run_command("site --settle").stdout.starts_with("There are no faults.\n")
    expect run_command("site 1")
      == refusal("pump 1 hasn't failed a test by showing more than it gave")
  })
}

// In March, the pump shows 1,000 litres a day. By default, it draws only 970 from the 12th.
fn month_of_dips(began: Int = 12, drawn: Int = 970) -> Site {
  var dips = tank_header + "2026-03-01,diesel,30000\n", sold = Text(sales_header), level = 30_000
  for on in 2..=20 {
    date = "2026-03-{on.zero_pad(2)}"
    level -= if on < began { 1000 } else { drawn }
    if on == 5 { level += 8000 }  // Its docket is lost.
    dips += "{date},diesel,{level}\n"
    sold += "{date},1,A,1000,2,\n"
  }

  Site { ..one_fault, tests: tests_text(["03-20 1 19.4", "03-21 1 20"]), sales: sold, dips }
}

test "the report gives the tank's evidence" with scenarios {
  with_site(month_of_dips(), () => {
    expect run_command("site 1").stdout == """
      Pump             1
      Failed test      2026-03-20: showed 20 L for 19.4 L, so 3.00% was missing
      Last cleared     never
      Tank evidence    clear: the error probably began on 2026-03-12
                       it could have been any day from 2026-03-12 to 2026-03-12
                       3.00% of the pump's litres stayed in the tank (strength 186.3)
      Set aside        2026-03-05: the tank is 8,000 L over, so check its dips and dockets
      Period           2026-03-12 to 2026-03-21
      Its start is     from the tank's evidence
      Sales corrected  9

      Refunds                   $
      Unidentified buyers  540.00
      Whole overcharge     540.00

      """
  })
}

test "the report says when it falls back on the policy" with scenarios {
  with_site(Site { ..month_of_dips(), policy: `{"default_days": 5, "min_strength": 1000}` }, () => {
    expect run_command("site 1").stdout.lines()[3..7] == [
      "Tank evidence    weak: sales and tank levels don't clearly part",
      "Set aside        2026-03-05: the tank is 8,000 L over, so check its dips and dockets",
      "Period           2026-03-16 to 2026-03-21",
      "Its start is     from the policy's default period",
    ]
  })
}

test "the report says when another pump's fault hides the tank's evidence" with scenarios {
  // Pump 2 sells a little on each day, and passes its last test before pump 1's error begins.
  var sales = Text(sales_header)
  for on in 2..=20 {
    date = "2026-03-{on.zero_pad(2)}"
    sales += "{date},1,A,990,2,\n{date},2,A,10,2,\n"
  }

  tests = tests_text(["03-11 2 20", "03-20 1 19.4", "03-20 2 19.4"])
  with_site(Site { ..month_of_dips(), tests, sales }, () => {
    expect run_command("site 1").stdout.lines()[3..5] == [
      "Tank evidence    weak: another pump on the same tank may have been inaccurate too",
      "Set aside        2026-03-05: the tank is 8,000 L over, so check its dips and dockets",
    ]
  })
}

test "the report says when the gain is too brief, or the wrong size" with scenarios {
  (began, drawn, reason) = each(
    (19, 970, "for too few dips to be sure"),
    (12, 990, "by an amount that doesn't match the failed test"),
  )

  with_site(month_of_dips(began, drawn), () => {
    expect run_command("site 1").stdout.lines()[3]
      == "Tank evidence    weak: sales and tank levels part {reason}"
  })
}

test "the report says when the error may be older than the dips" with scenarios {
  with_site(month_of_dips(began: 1), () => {
    lines = run_command("site 1").stdout.lines()
    expect lines[3..5] == [
      "Tank evidence    clear: the error probably began on 2026-03-02",
      "                 it could have been any day up to 2026-03-02, even before the usable dips begin",
    ]

    expect lines[7..9] == [
      "Period           2026-02-19 to 2026-03-21",
      "Its start is     from the policy's default period",
    ]
  })
}

test "the report lists a gap that's set aside for being short" with scenarios {
  var site = month_of_dips()
  site.pumps = "pump,tank\n1,diesel\n2,unleaded\n"
  site.dips = site.dips.replace("2026-03-04,diesel", "2026-03-04,unleaded")
  site.deliveries += "2026-03-05,diesel,9500\n"
  with_site(site, () => {
    expect run_command("site 1").stdout.lines()[6]
      == "Set aside        2026-03-04 to 2026-03-05: the tank is 1,500 L short, so check its dips and dockets"
  })
}

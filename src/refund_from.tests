// What the command does with the dates that are given in refund_from.
import time { Date }
import server/scenarios { CommandResult, run_command, write_file }
import ./helpers/commands {
  expect_due, expect_every_form_refused, expect_only_settling_refused, printed, settled,
  settling_forms,
}
import ./helpers/sites {
  Site, first_visits, sales_header, tests_text, two_faults_with_dips, with_site, write_payments,
  write_tests,
}

const from_given_date = "from the date given with the failed test"
const from_policy = "from the policy's default period"
const after_clearing = "the day after the pump was last cleared"

// Two pumps pass on 1 January, and then have these visits. There are no dips.
fn two_pumps(
  march: [Str] = ["03-02 1 19.4 20"],
  june: Str = "06-01 1 19.8 20",
  pump_2: Str = "03-02 2 19.6 20",
) -> Site {
  Site {
    pumps: "pump,tank\n1,diesel\n2,unleaded\n",
    tests: tests_text(first_visits[..2] + march + [june, pump_2]),
    sales: sales_header + """
      2026-02-09,1,99,100,2,
      2026-02-10,1,100,500,2,Bulloo
      2026-02-10,2,100,200,2.5,Bulloo
      2026-02-20,1,101,1000,2,Bulloo
      2026-04-10,1,102,400,2.5,Shire
      2026-05-25,1,103,1000,2.2,Bulloo

      """,
  }
}

fn run_every_form() -> List<CommandResult> {
  (settling_forms[..] + ["1 --sales", "2"]).map(form => run_command("site {form}"))
}

test "an earlier date starts its own fault's period, and no other's" with scenarios {
  with_site(two_pumps(["03-02 1 19.4@2026-02-10 20"]), () => {
    expect run_command("site --settle").stdout.lines()[..8] == [
      "Pump             1",
      "Failed test      2026-03-02: showed 20 L for 19.4 L, so 3.00% was missing",
      "Last cleared     2026-01-01",
      "Tank evidence    weak: there are too few usable dips",
      "Period           2026-02-10 to 2026-03-02",
      "Its start is     from the date given with the failed test",
      "Sales corrected  2",
      "Overcharge       $90.00",
    ]

    expect settled("Period")[1..] == ["2026-02-17 to 2026-03-02", "2026-05-19 to 2026-06-01"]
    expect settled("Its start is")[1..] == [from_policy, from_policy]
    expect settled("Overcharge")[1..] == ["$0.00", "$22.00"]
    expect settled("Whole roadhouse") == ["112.00 0.00 112.00 0.00"]
  })
}

test "assessing one pump uses the date that's given with its latest fault" with scenarios {
  with_site(two_pumps(june: "06-01 1 19.8@2026-04-01 20"), () => {
    expect printed("site 1", "Period") == ["2026-04-01 to 2026-06-01"]
    expect printed("site 1", "Its start is") == [from_given_date]
    expect printed("site 1", "Account") == ["Bulloo 22.00", "Shire 10.00"]
    expect printed("site 1", "Whole overcharge") == ["32.00"]
  })
}

test "the sales that a date brings in are corrected at the first failure's ratio" with scenarios {
  with_site(two_pumps(["03-02 1 19.4@2026-02-10", "03-05 1 19 20"]), () => {
    expect settled("Period")[0] == "2026-02-10 to 2026-03-05"
    expect settled("Sales corrected")[0] == "2" and settled("Overcharge")[0] == "$90.00"
  })
}

test "if a date is given after the buyers are paid, only the sales that it brings in are due"
    with scenarios {
  with_site(two_pumps(["03-02 1 19.4@2026-02-10 20"]), () => {
    write_payments(["2026-02-20,1,101,Bulloo,60.00", "2026-05-25,1,103,Bulloo,22.00"])
    expect_due(["2026-02-10,1,100,Bulloo,30.00"])
    expect printed("site --statement Bulloo", "2026-") == [
      "02-10 1 100 500.000 485.000 2.0000 30.00 0.00 30.00",
      "02-20 1 101 1000.000 970.000 2.0000 60.00 60.00 0.00",
      "05-25 1 103 1000.000 990.000 2.2000 22.00 22.00 0.00",
    ]

    expect printed("site --statement Bulloo", "Account Bulloo") == ["112.00 82.00 30.00 0.00"]
  })
}

test "a date has to be earlier than clear evidence to replace it, and leaves it as it was"
    with scenarios {
  (given, first, reason, count, overcharge) = each(
    ("2026-01-15", "2026-01-15", from_given_date, "47", "2,820.00"),
    ("2026-01-20", "2026-01-20", "from the tank's evidence", "42", "2,520.00"),
    ("2026-02-01", "2026-01-20", "from the tank's evidence", "42", "2,520.00"),
  )

  site = two_faults_with_dips(last: Date { year: 2026, month: 3, day: 2 })
  with_site(Site { ..site, tests: tests_text(["01-01 1 20", "03-02 1 19.4 20"]) }, () => {
    without = run_command("site 1").stdout.lines()[..6].join("\n")
    write_tests(["01-01 1 20", "03-02 1 19.4@{given} 20"])
    expect run_command("site 1").stdout.starts_with(without)
    for form in ["site 1", "site --settle"] {
      expect printed(form, "Tank evidence") == ["clear: the error probably began on 2026-01-20"]
      expect printed(form, "Period") == ["{first} to 2026-03-02"]
      expect printed(form, "Its start is") == [reason]
      expect printed(form, "Sales corrected") == [count]
      expect printed(form, "Account Bulloo")[0].starts_with(overcharge)
    }
  })
}

test "a date reaches back no further than the day after the pump was cleared" with scenarios {
  cleared = each("02-09 1 20", "02-09 1 21")
  (given, reason) = each(
    ("2026-02-10", from_given_date),
    ("2026-02-09", after_clearing),
    ("0000-01-01", after_clearing),
  )

  with_site(two_pumps([cleared, "03-02 1 19.4@{given} 20"]), () => {
    expect settled("Period")[0] == "2026-02-10 to 2026-03-02"
    expect settled("Its start is")[0] == reason and settled("Overcharge")[0] == "$90.00"
  })
}

test "a date inside an earlier fault doesn't have its sales refunded again" with scenarios {
  with_site(two_pumps(june: "06-01 1 19.8@2026-02-01 20"), () => {
    expect settled("Period")[2] == "2026-03-03 to 2026-06-01"
    expect settled("Overcharge") == ["$60.00", "$0.00", "$32.00"]
  })
}

test "a refund_from column that's empty changes nothing" with scenarios {
  with_site(two_pumps(), () => {
    without = run_every_form()
    write_file("site/tests.csv", two_pumps(["03-02 1 19.4@ 20"]).tests)
    expect run_every_form() == without
    expect settled("Whole roadhouse") == ["82.00 0.00 82.00 0.00"]
  })
}

test "a date that isn't earlier changes nothing, even in the report" with scenarios {
  with_site(two_pumps(), () => {
    without = run_every_form()
    given = each("2026-02-17", "2026-02-25", "2026-03-02")
    write_file("site/tests.csv", two_pumps(["03-02 1 19.4@{given} 20"]).tests)
    expect run_every_form() == without
  })
}

test "a date changes nothing if the period already starts just after the pump was cleared"
    with scenarios {
  with_site(two_pumps(["02-19 1 20", "03-02 1 19.4 20"]), () => {
    without = run_every_form()
    given = each("2026-02-10", "2026-02-19", "2026-02-20")
    write_file("site/tests.csv", two_pumps(["02-19 1 20", "03-02 1 19.4@{given} 20"]).tests)
    expect run_every_form() == without and settled("Its start is")[0] == after_clearing
  })
}

fn misplaced_date(pump: Str, tested_on: Str) -> Text {
  "pump {pump}'s test on {tested_on} has a refund_from, but isn't a fault's first failure"
}

test "a date that's late, impossible or on the wrong test is refused" with scenarios {
  (march, message): (List<Str>, Text) = each(
    (
      ["03-02 1 19.4@2026-03-03 20"],
      "pump 1's test on 2026-03-02 has a refund_from that's after that day",
    ),
    (
      ["03-02 1 19.4@2026-02-30 20"],
      "tests.csv: refund_from: must be a date, such as 2026-01-02, on line 4",
    ),
    (["03-02 1 19.4 20@2026-02-10"], misplaced_date("1", "2026-03-02")),
    (["03-02 1 19.4", "03-05 1 19@2026-02-10 20"], misplaced_date("1", "2026-03-05")),
  )

  with_site(two_pumps(march), () => { expect_every_form_refused(message) })
}

test "another pump's misplaced date stops only a settlement, even if it has no fault"
    with scenarios {
  with_site(two_pumps(pump_2: each("03-02 2 19.6 20@2026-02-10", "03-02 2 20@2026-02-10")), () => {
    expect_only_settling_refused(misplaced_date("2", "2026-03-02"))
  })
}

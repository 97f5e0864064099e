// The command line and the exit codes. The other .tests files here also run the real main.
import server/scenarios { run_command }
import ./helpers/commands { printed, refusal, settling_forms }
import ./helpers/sites { one_fault, site_of, three_faults, with_site }
import ./library/helpers/quarter { undelivered }

test "a missing file, a pump with no fault and a missing operand are refused" with scenarios {
  with_site(one_fault, () => {
    expect run_command("elsewhere 1") == refusal(`"elsewhere/pumps.csv": no such file or folder`)
    expect run_command("site 2")
      == refusal("pump 2 hasn't failed a test by showing more than it gave")
    expect run_command("site").exit_code == 2
  })
}

test "a command line has just one form" with scenarios {
  with_site(three_faults, () => {
    for form in settling_forms {
      for other in settling_forms[..].filter(each => each != form) + ["1", "--sales", "1 --sales"] {
        outcome = run_command("site {form} {other}")
        expect outcome.exit_code == 2 and outcome.stdout == ""
      }
    }

    expect run_command("site --sales").exit_code == 2
  })
}

test "accounts differ by their capitals, and a repeated --statement takes the last" with scenarios {
  var books = undelivered.books()
  books.sales[39].account = "bulloo"
  with_site(site_of(books), () => {
    expect printed("site 1", "Account") == ["Bulloo 3,540.00", "bulloo 60.00"]

    both = "site --statement Bulloo --statement bulloo"
    expect run_command(both) == run_command("site --statement bulloo")
    expect printed(both, "2026-") == ["02-10 1 40 1000.000 970.000 2.0000 60.00 0.00 60.00"]
    expect printed(both, "Account") == ["bulloo 60.00 0.00 60.00 0.00"]
  })
}

test "a report that can't be written exits with 3" with scenarios {
  with_site(one_fault, () => {
    command = scenarios.start_command("site 1")
    command.close_output()
    expect command.wait_for_exit(1s) == 3
    expect command.stderr().starts_with("pump-refunds: the output is incomplete: ")
  })
}

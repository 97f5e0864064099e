import ./helpers/samples { day, failed, passed, refunded_from }

test "a fault lies between the tests on either side of it" {
  expect latest_fault([passed(1), passed(50), failed(90), passed(93), passed(200)], "1") == Fault {
    worst: Overstatement { shown: 20, measured: 19.4 },
    worst_on: day(90),
    failed_on: day(90),
    as_found: Overstatement { shown: 20, measured: 19.4 },
    refund_from: none,
    cleared_on: day(50),
    retested_on: day(93),
    earlier_fault_ended_on: none,
  }
}

test "other pumps' tests don't count" {
  fault = latest_fault([passed(80, pump: "2"), failed(90), passed(91, pump: "2")], "1")
  expect fault.cleared_on is none and fault.retested_on is none
}

test "only the latest fault is found" {
  fault = latest_fault([failed(10, 18), passed(12), passed(50), failed(90)], "1")
  expect fault.failed_on == day(90) and fault.worst.measured == 19.4
  expect fault.earlier_fault_ended_on == day(12)
}

test "failures in a row are one fault, at the worst of their ratios" {
  large = PumpTest { ..failed(92), shown_litres: 200, measured_litres: 198 }
  fault = latest_fault([passed(1), failed(90), failed(91, 19), large], "1")
  expect fault.failed_on == day(90)
  expect fault.worst == Overstatement { shown: 20, measured: 19 }
}

test "the worst ratio is dated by the first test that measured it" {
  expect latest_fault([failed(90), failed(91, 19), failed(92, 19)], "1").worst_on == day(91)
}

test "tests on one day happened in the order they're listed" {
  mended = latest_fault([passed(1), failed(90), passed(90)], "1")
  expect mended.cleared_on == day(1) and mended.retested_on == day(90)

  broke = latest_fault([passed(1), passed(90), failed(90)], "1")
  expect broke.cleared_on == day(1) and broke.retested_on is none
}

test "a pass doesn't count before a failure of any kind that day, then or afterwards" {
  fault = latest_fault([passed(1), passed(40), failed(40, each(20, 21)), failed(90)], "1")
  expect fault.cleared_on == day(40) and fault.earlier_fault_ended_on == day(90)

  unmended = latest_fault([passed(1), failed(30), passed(40), failed(40), failed(90)], "1")
  expect unmended.failed_on == day(30) and unmended.cleared_on == day(1)

  generous = latest_fault([failed(10, 21), passed(40), failed(40, 21), passed(50), failed(90)], "1")
  expect generous.earlier_fault_ended_on == day(50)
}

test "a retest ends a fault if the pump gets through the rest of that day" {
  fault = latest_fault([failed(30), failed(40, 21), failed(41)], "1")
  expect fault.cleared_on == day(40) and fault.failed_on == day(41)
}

test "a failure for giving too much bounds a fault as a pass does" {
  fault = latest_fault([passed(1), failed(40, 21), failed(90), failed(95, 21)], "1")
  expect fault.cleared_on == day(40) and fault.retested_on == day(95)
}

test "a pump that never failed by overstating has no fault" {
  within_tolerance = PumpTest { ..passed(5), measured_litres: 19.96 }
  expect latest_fault([], "1") fails :never_overstated("1")
  expect latest_fault([within_tolerance], "1") fails :never_overstated("1")
  expect latest_fault([failed(9, each(20, 21))], "1") fails :never_overstated("1")
}

test "the pump's tests go oldest first" {
  expect latest_fault([failed(9), passed(1)], "1") fails :out_of_order("1")
  expect latest_fault([passed(9), passed(1), failed(9)], "1") fails :out_of_order("1")
}

test "all of a pump's faults are found, oldest first" {
  tests = [failed(10, 18), failed(11), passed(12), failed(40), failed(50, 21), failed(90)]
  expect all_faults(tests, "1").map(fault => (fault.cleared_on, fault.failed_on, fault.retested_on))
    == [(none, day(10), day(12)), (day(12), day(40), day(50)), (day(50), day(90), none)]
}

test "a test that doesn't count splits no fault in two" {
  tests = [failed(10), each(passed(12), failed(12, 21)), failed(12), passed(12)]
  expect all_faults(tests, "1") == [latest_fault(tests, "1")]
}

test "a pump may have no faults, but its tests still go oldest first" {
  expect all_faults([passed(1), failed(5, 21), failed(9, pump: "2")], "1").is_empty()
  expect all_faults([passed(9), passed(1)], "1") fails :out_of_order("1")
}

fn expect_refused(tests: [PumpTest], problem: BadTests) {
  expect latest_fault(tests, "1") fails problem
  expect all_faults(tests, "1") fails problem
}

test "a date to refund from can be the day of its own test, but no later" {
  expect all_faults([refunded_from(90, failed(90))], "1").size == 1
  expect_refused([refunded_from(91, failed(90))], :late_refund_from("1", day(90)))
}

test "a date can go on each fault's first failure, whatever came before it that day" {
  before = each(passed(90), failed(90, 21))
  tests = [refunded_from(5, failed(10)), passed(12), before, refunded_from(50, failed(90))]
  expect all_faults(tests, "1").map(fault => fault.refund_from) == [day(5), day(50)]
}

test "a date is refused on a test that didn't overstate, whether it counts or not" {
  dated = refunded_from(5, each(passed(40), failed(40, 20), failed(40, 21)))
  tests: List<PumpTest> = each([dated], [failed(30), dated], [failed(30), dated, failed(40)])
  expect_refused(tests, :misplaced_refund_from("1", day(40)))
}

test "a date is refused on a later failure, even on the same day or in an earlier fault" {
  before: List<PumpTest> = each(
    [failed(30)],
    [failed(40)],
    [refunded_from(5, failed(40))],
    [failed(30), passed(40)],
    [failed(30), failed(40, 21)],
  )

  after: List<PumpTest> = each([], [passed(41), failed(90)])
  tests = before + [refunded_from(5, failed(40))] + after
  expect_refused(tests, :misplaced_refund_from("1", day(40)))
}

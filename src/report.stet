// Writes assessments and settlements for people to read, and what's due as CSV.
import csv
import unicode
import ./library/balances { Amounts, Balance, Totals }
import ./library/corrections { Correction }
import ./library/customers { CustomerStatement, FailedTest }
import ./library/faults { Overstatement }
import ./library/onset { Finding, Weakness }
import ./library/payments { Payment }
import ./library/periods { Period }
import ./library/refunds { Assessment }
import ./library/settlements { Settlement }
import ./library/statements { Statement }
import ./library/tanks { Span }

pub fn summary(assessment: Assessment) -> Text {
  unicode.format_table(facts_of(assessment), []) + "\n" + credits_table(assessment.statement)
}

pub fn settlement_summary(settlement: Settlement) -> Text {
  var output = if settlement.assessments.is_empty() { "There are no faults.\n\n" } else { "" }
  for assessment in settlement.assessments {
    var facts = facts_of(assessment)
    facts.push(["Overcharge", "${assessment.statement.overcharge.text().with_commas()}"])
    output += unicode.format_table(facts, []) + "\n"
  }

  output + totals_table(settlement.totals)
}

pub fn customer_statement(statement: CustomerStatement) -> Text {
  var parts: List<Text> = [unicode.format_table([["Refund statement for {statement.account}"]], [])]
  if not statement.failed_tests.is_empty() {
    parts.push(failed_tests_table(statement.failed_tests))
  }

  parts.push(balances_table(statement.balances))
  parts.push(amounts_table([amounts_row("Account {statement.account}", statement.totals)]))
  parts.join("\n")
}

// These rows are read back as payments, so no name is altered to suit a spreadsheet.
pub fn due_rows(due: [Payment]) -> Text {
  var writer = csv.Writer.for_programs(',', line_ending: :lf)
  writer.write_header<Payment>()
  for payment in due { writer.write_record(payment) }
  writer.take_text()
}

fn facts_of(assessment: Assessment) -> List<List<Text>> {
  fault = assessment.fault
  var facts: List<List<Text>> = [
    ["Pump", assessment.pump],
    ["Failed test", "{fault.failed_on}: {describe_error(fault.as_found)}"],
  ]

  if fault.worst != fault.as_found {
    worst = "a later failure, which {describe_error(fault.worst)}"
    facts.push(["Corrected at", "{worst}, for sales from {fault.failed_on} on"])
  }

  facts.push(["Last cleared", if fault.cleared_on is some(date) { "{date}" } else { "never" }])
  for at, line in describe_finding(assessment.evidence.finding) {
    facts.push([if at == 0 { "Tank evidence" } else { "" }, line])
  }

  for span in assessment.evidence.set_aside { facts.push(["Set aside", describe_span(span)]) }
  facts.push(["Period", describe_period(assessment.period)])
  facts.push(["Its start is", describe_start(assessment)])
  facts.push(["Sales corrected", assessment.corrections.size.with_commas()])
  facts
}

pub fn sales_table(corrected: [Correction]) -> Text {
  var rows: List<List<Text>> = [
    ["Date", "Receipt", "Account", "Shown L", "Delivered L", "$/L", "Charged", "Owed", "Refund"],
  ]

  for each in corrected {
    sale = each.sale
    rows.push([
      "{sale.date}",
      sale.receipt,
      sale.account else "",
      "{sale.litres}",
      "{each.delivered_litres}",
      "{sale.dollars_per_litre}",
      "{each.charged}",
      "{each.owed}",
      "{each.refund}",
    ])
  }

  unicode.format_table(rows, [:left, :left, :left, :right, :right, :right, :right, :right, :right])
}

fn describe_error(error: Overstatement) -> Text {
  shown = error.shown.text().without_trailing_zeros()
  measured = error.measured.text().without_trailing_zeros()
  "showed {shown} L for {measured} L, so {percent(error.share())} was missing"
}

fn describe_finding(finding: Finding) -> List<Text> {
  match finding {
    :weak(reason) => ["weak: {describe_weakness(reason)}"]
    :clear(found) => [
      "clear: the error probably began on {found.day}",
      match found.earliest {
        some(earliest) => "it could have been any day from {earliest} to {found.latest}"
        none => "it could have been any day up to {found.latest}, even before the usable dips begin"
      },
      "{percent(found.share)} of the pump's litres stayed in the tank (strength {found.strength.to_fixed(1)})",
    ]
  }
}

table describe_weakness(reason: Weakness) -> Str {
  :too_few_dips  => "there are too few usable dips"
  :other_suspect => "another pump on the same tank may have been inaccurate too"
  :no_clear_gain => "sales and tank levels don't clearly part"
  :wrong_size    => "sales and tank levels part by an amount that doesn't match the failed test"
  :too_brief     => "sales and tank levels part for too few dips to be sure"
}

fn describe_span(span: Span) -> Text {
  days = if span.first == span.last { "{span.first}" } else { "{span.first} to {span.last}" }
  litres = span.gain().abs().text().without_trailing_zeros().with_commas()
  direction = if span.gain() > 0 { "over" } else { "short" }
  "{days}: the tank is {litres} L {direction}, so check its dips and dockets"
}

fn describe_start(assessment: Assessment) -> Str {
  if assessment.period.first > assessment.assumed_start {
    "the day after the pump was last cleared"
  } else if assessment.is_start_given {
    "from the date given with the failed test"
  } else if assessment.evidence.finding is :clear(found) and found.day == assessment.assumed_start {
    "from the tank's evidence"
  } else {
    "from the policy's default period"
  }
}

fn describe_period(period: Period) -> Text {
  last = period.last else return "{period.first} onward, since the pump hasn't been retested"
  if last < period.first { "no days" } else { "{period.first} to {last}" }
}

fn credits_table(statement: Statement) -> Text {
  var rows: List<List<Text>> = [["Refunds", "$"]]
  for credit in statement.credits.entry_list().sorted_by(entry => entry.key[..]) {
    rows.push(["Account {credit.key}", credit.value.text().with_commas()])
  }

  rows.push(["Unidentified buyers", statement.unidentified.text().with_commas()])
  rows.push(["Whole overcharge", statement.overcharge.text().with_commas()])
  unicode.format_table(rows, [:left, :right])
}

fn totals_table(totals: Totals) -> Text {
  var rows = List<List<Text>>()
  for account in totals.accounts.entry_list().sorted_by(entry => entry.key[..]) {
    rows.push(amounts_row("Account {account.key}", account.value))
  }

  rows.push(amounts_row("Unidentified buyers", totals.unidentified))
  rows.push(amounts_row("Whole roadhouse", totals.whole))
  amounts_table(rows)
}

fn amounts_table(rows: [List<Text>]) -> Text {
  headings: List<Text> = ["Settlement in $", "Refund", "Paid", "Still owed", "Overpaid"]
  unicode.format_table([headings] + rows, [:left, :right, :right, :right, :right])
}

fn amounts_row(label: Text, amounts: Amounts) -> List<Text> {
  figures = [amounts.refund, amounts.paid, amounts.still_owed, amounts.overpaid]
  [label] + figures.map(dollars => dollars.text().with_commas())
}

fn failed_tests_table(failed_tests: [FailedTest]) -> Text {
  var rows: List<List<Text>> = [["Pump", "Failed test", "Shortfall"]]
  for each in failed_tests {
    rows.push([each.pump, "{each.date}", describe_error(each.error)])
  }

  unicode.format_table(rows, [])
}

fn balances_table(listed: [Balance]) -> Text {
  if listed.is_empty() { return "None of your purchases has a refund or a payment.\n" }
  var rows: List<List<Text>> = [
    ["Date", "Pump", "Receipt", "Shown L", "Delivered L", "$/L", "Refund", "Paid", "Still owed"],
  ]

  for each in listed {
    Balance { sale, delivered_litres, amounts, .. } = each
    rows.push([
      "{sale.date}",
      sale.pump,
      sale.receipt,
      "{sale.litres}",
      "{delivered_litres}",
      "{sale.dollars_per_litre}",
      "{amounts.refund}",
      "{amounts.paid}",
      "{amounts.still_owed}",
    ])
  }

  unicode.format_table(rows, [:left, :left, :left, :right, :right, :right, :right, :right, :right])
}

fn percent(share: F64) -> Text { "{(share * 100).to_fixed(2)}%" }

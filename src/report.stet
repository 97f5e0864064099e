// Writes an assessment for people to read.
import unicode
import ./library/corrections { Correction }
import ./library/faults { Fault }
import ./library/periods { Period }
import ./library/refunds { Assessment }
import ./library/statements { Statement }

pub fn summary(assessment: Assessment) -> Text {
  facts: List<List<Text>> = [
    ["Pump", assessment.pump],
    ["Failed test", describe_failure(assessment.fault)],
    ["Last cleared", if assessment.fault.cleared_on is some(date) { "{date}" } else { "never" }],
    ["Period", describe_period(assessment.period)],
    ["Sales corrected", assessment.corrections.size.with_commas()],
  ]

  unicode.format_table(facts, []) + "\n" + credits_table(assessment.statement)
}

pub fn sales_table(corrected: [Correction]) -> Text {
  var rows: List<List<Text>> = [
    ["Date", "Receipt", "Account", "Shown L", "Delivered L", "$/L", "Charged", "Owed", "Refund"],
  ]

  for each in corrected {
    sale = each.sale
    rows.push([
      "{sale.date}",
      sale.receipt,
      sale.account else "",
      "{sale.litres}",
      "{each.delivered_litres}",
      "{sale.dollars_per_litre}",
      "{each.charged}",
      "{each.owed}",
      "{each.refund}",
    ])
  }

  unicode.format_table(rows, [:left, :left, :left, :right, :right, :right, :right, :right, :right])
}

fn describe_failure(fault: Fault) -> Text {
  error = fault.overstatement
  shown = error.shown.text().without_trailing_zeros()
  measured = error.measured.text().without_trailing_zeros()
  "{fault.failed_on}: showed {shown} L for {measured} L, so {percent(error.share())} was missing"
}

fn describe_period(period: Period) -> Text {
  last = period.last else return "{period.first} onward, since the pump hasn't been retested"
  if last < period.first { "no days" } else { "{period.first} to {last}" }
}

fn credits_table(statement: Statement) -> Text {
  var rows: List<List<Text>> = [["Refunds", "$"]]
  for credit in statement.credits.entry_list().sorted_by(entry => entry.key[..]) {
    rows.push(["Account {credit.key}", credit.value.text().with_commas()])
  }

  rows.push(["Unidentified buyers", statement.unidentified.text().with_commas()])
  rows.push(["Whole overcharge", statement.overcharge.text().with_commas()])
  unicode.format_table(rows, [:left, :right])
}

fn percent(share: F64) -> Text { "{(share * 100).to_fixed(2)}%" }

// Lemmas about a settlement's sales.
part of settlements

// Correcting a sale again gives the refund that its assessment has.
proof fn gives_this_refund(assessment: Assessment, again: Correction) {
  spec error = assessment.fault.overstatement_on(again.sale.date)

  require assessment.corrects(again.sale) and corrections.is_fair(again, error)

  claim every sales: List<Sale> {
    if sales.has(again.sale) and assessment.is_sound(sales) {
      assessment.corrections.any(each => each.sale == again.sale and each.refund == again.refund)
    }
  }

  prove every each in assessment.corrections {
    if each.sale == again.sale and corrections.is_fair(each, error) { each.refund == again.refund }
  } by {
    corrections.one_refund_is_fair(each, again, error)
  }

  prove every sales: List<Sale> {
    if sales.has(again.sale) and assessment.is_sound(sales) {
      assessment.corrections.map(each => each.sale).has(again.sale)
    }
  }
}

spec fn have_each_sale_once(listed: [Balance]) -> Bool {
  every j in 0..listed.size {
    every i in 0..j { not records.is_same_sale(listed[i].sale, listed[j].sale) }
  }
}

proof fn sales_are_listed_once(
  listed: [Balance],
  sales: [Sale],
  assessments: [Assessment],
  made: [Payment],
) {
  require records.has_each_sale_once(sales)
  require listed.map(each => each.sale) == sales.filter(sale => is_listed(sale, assessments, made))

  claim have_each_sale_once(listed) and listed.all(each => sales.has(each.sale))
  claim have_each_sale_once(listed.filter(each => each.amounts.still_owed > 0))
  claim every sale in sales {
    if is_listed(sale, assessments, made) { listed.any(each => each.sale == sale) }
  }
}

proof fn rows_pay_what_is_owed(due: [Payment], owed: [Balance]) {
  require have_each_sale_once(owed)
  require due.size == owed.size and every at, row in due { pays_off(row, owed[at]) }
  decreases due.size

  claim every each in owed {
    payments.cents_paid(due, each.sale) == each.amounts.still_owed.units
  }

  claim every sale: Sale {
    owed.any(each => records.is_same_sale(each.sale, sale)) or payments.cents_paid(due, sale) == 0
  }

  if due.size > 0 {
    rows_pay_what_is_owed(due[..due.size - 1], owed[..owed.size - 1])
  }
}

proof fn one_refund_for_a_sale(a: Balance, b: Balance, assessments: [Assessment], sales: [Sale]) {
  require refunds.are_apart(assessments) and assessments.all(each => each.is_sound(sales))
  require a.sale == b.sale and has_its_refund(a, assessments) and has_its_refund(b, assessments)

  claim a.amounts.refund == b.amounts.refund

  prove assessments.count(each => each.corrects(a.sale)) <= 1

  if a.assessment_at is some(at) {
    own = assessments[at]
    first = own.corrections.first_where(
      each => each.sale == a.sale and each.refund == a.amounts.refund
    ) else never
    second = own.corrections.first_where(
      each => each.sale == a.sale and each.refund == b.amounts.refund
    ) else never
    corrections.one_refund_is_fair(first, second, own.fault.overstatement_on(a.sale.date))
  }
}

// The due rows pay what the earlier payments left of this sale's refund.
proof fn due_is_the_rest(
  balance: Balance,
  before: [Balance],
  due: [Payment],
  sales: [Sale],
  assessments: [Assessment],
  made: [Payment],
) {
  spec owed = before.filter(each => each.amounts.still_owed > 0)

  require refunds.are_apart(assessments) and assessments.all(each => each.is_sound(sales))
  require records.has_each_sale_once(sales)
    and sales.has(balance.sale)
    and has_its_refund(balance, assessments)
  require before.map(each => each.sale) == sales.filter(sale => is_listed(sale, assessments, made))
  require before.all(each => is_right(each, assessments, made))
  require due.size == owed.size and every at, row in due { pays_off(row, owed[at]) }

  claim payments.cents_paid(due, balance.sale)
    == max(balance.amounts.refund.units - payments.cents_paid(made, balance.sale), 0)

  sales_are_listed_once(before, sales, assessments, made)
  rows_pay_what_is_owed(due, owed)

  if before.first_where(each => each.sale == balance.sale) is some(earlier) {
    one_refund_for_a_sale(earlier, balance, assessments, sales)
  }
}

proof fn rows_match_sales(before: [Balance], due: [Payment], sales: [Sale]) {
  spec owed = before.filter(each => each.amounts.still_owed > 0)

  require before.all(each => sales.has(each.sale))
  require due.size == owed.size and every at, row in due { pays_off(row, owed[at]) }

  claim payments.match_sales(due, sales)
}

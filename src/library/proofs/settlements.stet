// Lemmas about a settlement's sales.
part of settlements

// Correcting a sale again gives the refund that its assessment has.
proof fn gives_this_refund(assessment: Assessment, again: Correction) {
  spec error = assessment.fault.overstatement_on(again.sale.date)

  require assessment.corrects(again.sale) and corrections.is_fair(again, error)

  claim every sales: List<Sale> {
    if sales.has(again.sale) and assessment.is_sound(sales) {
      assessment.corrections.any(each => each.sale == again.sale and each.refund == again.refund)
    }
  }

  prove every each in assessment.corrections {
    if each.sale == again.sale and corrections.is_fair(each, error) { each.refund == again.refund }
  } by {
    corrections.one_refund_is_fair(each, again, error)
  }

  prove every sales: List<Sale> {
    if sales.has(again.sale) and assessment.is_sound(sales) {
      assessment.corrections.map(each => each.sale).has(again.sale)
    }
  }
}

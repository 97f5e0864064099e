// Lemmas that no sale is corrected under two faults.
part of refunds

proof fn faults_in_turn_are_apart(assessments: [Assessment], sales: [Sale]) {
  require every each in assessments { each.is_sound(sales) }
  require every j in 0..assessments.size {
    every i in 0..j { assessments[i].fault.ends_before(assessments[j].fault) }
  }

  decreases assessments.size

  claim are_apart(assessments)

  last = assessments.last() else return
  earlier = assessments[..assessments.size - 1]
  faults_in_turn_are_apart(earlier, sales)
  prove every sale: Sale {
    if last.corrects(sale) { earlier.count(each => each.corrects(sale)) == 0 }
  }
}

proof fn other_pumps_stay_apart(others: [Assessment], own: [Assessment], pump: Str) {
  require are_apart(others) and others.all(each => each.pump != pump)
  require are_apart(own) and own.all(each => each.pump == pump)

  claim are_apart(others + own)
}

import ./helpers/samples { day, failed, passed, pumps, sale }

fn site() -> Records { Records { pumps: pumps(), tests: [passed(1), failed(9)] } }

test "a pump's tank is found by its name" {
  expect site().tank_of("3") == "unleaded"
  expect site().tank_of("4") fails :unknown_pump("4")
}

test "a pump can't be listed twice" {
  records = Records { ..site(), pumps: pumps() + [Pump { name: "1", tank: "unleaded" }] }
  expect records.check() fails :repeated_pump("1")
}

test "tests and sales have to name a listed pump" {
  expect Records { ..site(), tests: [passed(1, pump: "01")] }.check() fails :unknown_pump("01")
  expect Records { ..site(), sales: [sale(1, pump: "l")] }.check() fails :unknown_pump("l")
}

test "dips and deliveries have to name a tank that a listed pump draws from" {
  dips: List<Dip> = [Dip { date: day(1), tank: "Diesel", litres: 500 }]
  deliveries: List<Delivery> = [Delivery { date: day(1), tank: "petrol", litres: 500 }]
  expect Records { ..site(), dips }.check() fails :unknown_tank("Diesel")
  expect Records { ..site(), deliveries }.check() fails :unknown_tank("petrol")
}

test "a tank has one dip a day" {
  dip = Dip { date: day(1), tank: "diesel", litres: 500 }
  Records { ..site(), dips: [dip, Dip { ..dip, tank: "unleaded" }] }.check()
  expect Records { ..site(), dips: [dip, Dip { ..dip, litres: 400 }] }.check() fails :repeated_dip(
    "diesel",
    _,
  )
}

test "a receipt number can come again only on another day or pump" {
  Records { ..site(), sales: [sale(1), sale(2), sale(1, pump: "2")] }.check()
  expect Records {
    ..site(),
    sales: [sale(1), sale(2), sale(1, litres: 5)],
  }.check() fails :repeated_sale("1", _, "A")
}

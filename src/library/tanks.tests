import ./records { Delivery, Dip, Litres }
import ./helpers/samples { day, pumps, sale }

fn dip(on: Int, litres: Litres, tank: Str = "diesel") -> Dip { Dip { date: day(on), tank, litres } }

fn delivery(on: Int, litres: Litres, tank: Str = "diesel") -> Delivery {
  Delivery { date: day(on), tank, litres }
}

test "a span counts its own tank's deliveries and pumps, between its two dips" {
  books = Records {
    pumps: pumps(),
    tests: [],
    dips: [dip(5, 5653), dip(1, 1000), dip(2, 7, "unleaded"), dip(2, 853)],
    deliveries: [delivery(1, 9), delivery(3, 2000), delivery(5, 3000), delivery(2, 9, "unleaded")],
    sales: [
      sale(1, 9),
      sale(2, 100),
      sale(2, 50, pump: "2"),
      sale(2, 9, pump: "3"),
      sale(3, 120),
      sale(5, 86),
      sale(6, 9),
    ],
  }

  spans = reconcile(books, "1")
  expect spans == [
    Span {
      first: day(2),
      last: day(2),
      level_change: -147,
      sold: 150,
      suspect_by_day: Map.of_pairs([(day(2), Volume(100))]),
    },
    Span {
      first: day(3),
      last: day(5),
      level_change: 4800,
      delivered: 5000,
      sold: 206,
      suspect_by_day: Map.of_pairs([(day(3), Volume(120)), (day(5), Volume(86))]),
    },
  ]

  expect spans.map(span => span.gain()) == [3, 6]
}

test "a span takes two dips" {
  dips: List<Dip> = each([], [dip(1, 1000)])
  expect reconcile(Records { pumps: pumps(), tests: [], dips, sales: [sale(1)] }, "1").is_empty()
}

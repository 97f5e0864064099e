// The folders that the command's tests run the real main in, on a simulated machine.
import csv
import time { Date }
import server/scenarios { read_file, write_file }
import ../library/records { Records }
import ../main

pub const tests_header = "date,pump,result,shown_litres,measured_litres\n"
pub const sales_header = "date,pump,receipt,litres,dollars_per_litre,account\n"
pub const tank_header = "date,tank,litres\n"
pub const payments_header = "date,pump,receipt,account,dollars\n"

// The text of each file in the folder.
pub data Site {
  pumps: Text,
  tests: Text,
  sales: Text,
  dips: Text = tank_header,
  deliveries: Text = tank_header,
  payments: Text? = payments_header,  // none if there's no such file
  policy: Text = `{"default_days": 14}`,
}

// The scene starts with these files in the folder `site`, and no others.
pub fn with_site(site: Site, scene: fn()) {
  scenarios.run(main.main, autostart: false, () => {
    write_file("site/pumps.csv", site.pumps)
    write_file("site/tests.csv", site.tests)
    write_file("site/sales.csv", site.sales)
    write_file("site/dips.csv", site.dips)
    write_file("site/deliveries.csv", site.deliveries)
    if site.payments is some(text) { write_file("site/payments.csv", text) }
    write_file("site/policy.json", site.policy)
    scene()
  })
}

// Each visit is a day in 2026, a pump, and what its tests measured for 20 litres. Only 20 passes.
// A measure may be followed by its cell for refund_from, as in 19.4@2026-02-10. If none is, the
// file doesn't have that column.
pub fn tests_text(visits: [Str]) -> Text {
  has_column = visits.any(visit => visit.contains("@"))
  var text = tests_header.replace("\n", if has_column { ",refund_from\n" } else { "\n" })
  for visit in visits {
    words = visit.words().list()
    for word in words[2..] {
      (measured, given) = word.cut('@')
      verdict = if measured == "20" { "passed" } else { "failed" }
      text += "2026-{words[0]},{words[1]},{verdict},20,{measured}"
      text += if has_column { ",{given else ""}\n" } else { "\n" }
    }
  }

  text
}

pub fn payments_text(rows: [Str]) -> Text { payments_header + rows.map(row => "{row}\n").join("") }

// These read and change a file partway through a scene.
pub fn text_of(name: Str) -> Text {
  read_file("site/{name}") else panic("the site has that file")
}

pub fn write_tests(visits: [Str]) { write_file("site/tests.csv", tests_text(visits)) }

pub fn write_payments(rows: [Str]) { write_file("site/payments.csv", payments_text(rows)) }

// Pump 1 fails on 9 March, and hasn't been retested. There are no dips.
pub const one_fault = Site {
  pumps: "pump,tank\n1,diesel\n2,diesel\n",
  tests: tests_text(["03-01 1 20", "03-09 1 19.4"]),
  sales: sales_header + """
    2026-03-01,1,101,50,2.00,Bulloo
    2026-03-02,1,102,100,2.109,Bulloo
    2026-03-02,2,103,100,2.109,Bulloo
    2026-03-05, 1, 104, 40.5, 2.259,
    2026-03-09,1,105,600,2.259, Arkaroo
    """,
  payments: none,
  policy: `{"default_days": 30}`,
}

pub const first_visits = ["01-01 1 20", "01-01 2 20", "01-01 3 20"]
pub const later_visits = ["03-02 1 19.4 20", "03-02 2 19.6", "03-07 2 20", "06-01 1 19.8 20"]

// Pump 1 has two faults, pump 2 has one, and pump 3 is sound. There are no dips.
pub const three_faults = Site {
  pumps: "pump,tank\n1,diesel\n2,unleaded\n3,diesel\n",
  tests: tests_text(first_visits[..] + later_visits),
  sales: sales_header + """
    2026-02-10,1,100,500,2,Bulloo
    2026-02-20,1,101,1000,2,Bulloo
    2026-02-20,2,101,200,2.5,Bulloo
    2026-02-20,3,102,100,2,Shire
    2026-02-25,1,103,50,2.1,
    2026-03-05,2,104,100,2.5,"Kidman, Sons"
    2026-05-25,1,105,1000,2.2,Bulloo

    """,
}

// From 2 January, pump 1 shows 1,000 litres a day. By 1 May, it has two spells of giving less.
pub fn two_faults_with_dips(last: Date = Date { year: 2026, month: 5, day: 1 }) -> Site {
  var dips = tank_header + "2026-01-01,diesel,200000\n", sales = Text(sales_header), level = 200_000
  for date in Date { year: 2026, month: 1, day: 2 }.through(last) {
    on = (date.month, date.day)
    level -= if (1, 20) <= on <= (3, 2) { 970 } else if on >= (4, 2) { 980 } else { 1000 }
    dips += "{date},diesel,{level}\n"
    sales += "{date},1,A,1000,2,Bulloo\n"
  }

  tests = tests_text(["01-01 1 20", "03-02 1 19.4 20", "05-01 1 19.6 20"])
  Site { pumps: "pump,tank\n1,diesel\n", tests, sales, dips }
}

// Writes out the records that one of the library's helpers made.
pub fn site_of(books: Records) -> Site {
  Site {
    pumps: csv_text(books.pumps),
    tests: csv_text(books.tests),
    sales: csv_text(books.sales),
    dips: csv_text(books.dips),
    deliveries: csv_text(books.deliveries),
  }
}

fn csv_text<T: csv.Csv>(rows: [T]) -> Text {
  var writer = csv.Writer.for_programs(',', line_ending: :lf)
  writer.write_header<T>()
  for row in rows { writer.write_record(row) }
  writer.take_text()
}

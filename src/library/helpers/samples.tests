// Short ways to write records in tests.
import time { Date }
import ../payments { Payment, PositiveDollars }
import ../records { Litres, PositiveLitres, Price, Pump, PumpTest, Sale }

// Day 1 is 1 January 2026.
pub fn day(number: Int) -> Date {
  Date { year: 2025, month: 12, day: 31 }.plus_days(number) else panic("tests use nearby days")
}

// Pumps 1 and 2 share a tank.
pub fn pumps() -> List<Pump> {
  [
    Pump { name: "1", tank: "diesel" },
    Pump { name: "2", tank: "diesel" },
    Pump { name: "3", tank: "unleaded" },
  ]
}

pub const buyers: List<Text?> = [none, "Arkaroo", "Bulloo"]

pub fn passed(on: Int, pump: Str = "1") -> PumpTest {
  PumpTest { date: day(on), pump, result: :passed, shown_litres: 20, measured_litres: 20 }
}

// By default, 3% of what the pump showed was never delivered.
pub fn failed(on: Int, measured: PositiveLitres = 19.4, pump: Str = "1") -> PumpTest {
  PumpTest { date: day(on), pump, result: :failed, shown_litres: 20, measured_litres: measured }
}

pub fn refunded_from(on: Int, tested: PumpTest) -> PumpTest {
  PumpTest { ..tested, refund_from: day(on) }
}

pub fn sale(
  on: Int,
  litres: Litres = 100,
  price: Price = 2,
  account: Text? = none,
  pump: Str = "1",
  receipt: Str = "A",
) -> Sale {
  Sale { date: day(on), pump, receipt, litres, dollars_per_litre: price, account }
}

pub fn payment(
  on: Int,
  dollars: PositiveDollars,
  account: Text? = none,
  pump: Str = "1",
  receipt: Str = "A",
) -> Payment {
  Payment { date: day(on), pump, receipt, account, dollars }
}

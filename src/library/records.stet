// What the owner supplies, and the checks that it has to pass before any money is worked out.
import csv { Csv }
import json { Json }
import time { Date }

// The two upper limits keep litres times price exact in an Int, and are far above any real figure.
pub type Volume = Decimal(3)
pub type Litres = Volume where 0 <= it <= 100_000_000
pub type PositiveLitres = Volume where 0 < it <= 100_000_000
pub type Rate = Decimal(4)
pub type Price = Rate where 0 <= it <= 1000

pub type Name = Text where not it.is_blank(), "can't be blank"
pub type Verdict = passed | failed

// A pump, and the tank that it draws from. Several pumps may share a tank.
pub data Pump { name: Name, tank: Name }

// An inspector's test, in which the pump's display showed one volume and their measure held
// another.
pub data PumpTest {
  date: Date,
  pump: Name,
  result: Verdict,
  shown_litres: PositiveLitres,
  measured_litres: PositiveLitres,
  refund_from: Date? = none,  // on a fault's first failure, a day that its refunds reach back to
}

// What a tank held at the end of a day, after that day's sales and deliveries.
pub data Dip { date: Date, tank: Name, litres: Litres }

pub data Delivery { date: Date, tank: Name, litres: Litres }

// A sale as it was rung up. One with no account went to an unidentified buyer.
pub data Sale {
  date: Date,
  pump: Name,
  receipt: Name,
  litres: Litres,
  dollars_per_litre: Price,
  account: Name? = none,
}

pub Pump is Csv { name as "pump" }
pub PumpTest is Csv
pub Dip is Csv
pub Delivery is Csv
pub Sale is Csv

// Each pump's tests go oldest first. The other lists can be in any order.
pub data Records {
  pumps: List<Pump>,
  tests: List<PumpTest>,
  dips: List<Dip> = [],
  deliveries: List<Delivery> = [],
  sales: List<Sale> = [],
}

pub type BadRecords =
  | repeated_pump(pump: Text)
  | unknown_pump(pump: Text)
  | unknown_tank(tank: Text)
  | repeated_dip(tank: Text, date: Date)
  | repeated_sale(pump: Text, date: Date, receipt: Text)

BadRecords is Shown {
  fn text(self) -> Text {
    match self {
      :repeated_pump(pump) => "pump {pump} is listed twice"
      :unknown_pump(pump) => "pump {pump} isn't in the list of pumps"
      :unknown_tank(tank) => "no listed pump draws from tank {tank}"
      :repeated_dip(tank, date) => "tank {tank} has two dips on {date}"
      :repeated_sale(pump, date, receipt) => "pump {pump} has receipt {receipt} twice on {date}"
    }
  }
}

pub spec fn Records.lists(self, pump: Str) -> Bool { @pumps.any(each => each.name == pump) }

pub spec fn Records.lists_tank(self, tank: Str) -> Bool { @pumps.any(each => each.tank == tank) }

pub spec fn Records.draws_from(self, pump: Str, tank: Str) -> Bool {
  @pumps.any(each => each.name == pump and each.tank == tank)
}

pub spec fn has_each_pump_once(pumps: [Pump]) -> Bool {
  every j in 0..pumps.size {
    every i in 0..j { pumps[i].name != pumps[j].name }
  }
}

pub spec fn has_one_dip_a_day(dips: [Dip]) -> Bool {
  every j in 0..dips.size {
    every i in 0..j { dips[i].tank != dips[j].tank or dips[i].date != dips[j].date }
  }
}

pub spec fn is_same_sale(a: Sale, b: Sale) -> Bool {
  a.pump == b.pump and a.date == b.date and a.receipt == b.receipt
}

pub spec fn has_each_sale_once(sales: [Sale]) -> Bool {
  every j in 0..sales.size {
    every i in 0..j { not is_same_sale(sales[i], sales[j]) }
  }
}

pub spec fn Records.is_consistent(self) -> Bool {
  has_each_pump_once(@pumps)
    and @tests.all(each => @lists(each.pump))
    and @sales.all(sale => @lists(sale.pump))
    and @dips.all(dip => @lists_tank(dip.tank))
    and @deliveries.all(delivery => @lists_tank(delivery.tank))
    and has_one_dip_a_day(@dips)
    and has_each_sale_once(@sales)
}

pub fn Records.tank_of(self, pump: Str) -> Text {
  claim succeeds == @lists(pump)
  claim if succeeds { @draws_from(pump, result) }

  found = @pumps.first_where(each => each.name == pump) else fail BadRecords.unknown_pump(pump)
  found.tank
}

// Fails if the records contradict themselves in a way that could change somebody's refund.
pub fn Records.check(self) {
  claim succeeds == @is_consistent()

  var pumps = Set<Text>()
  for at, pump in @pumps {
    invariant has_each_pump_once(@pumps[..at])
    invariant every name: Text {
      pumps.has(name) == @pumps[..at].any(each => each.name == name)
    }

    if not pumps.add(pump.name) { fail BadRecords.repeated_pump(pump.name) }
  }

  // A misspelled pump would hide a passed test, or cost a buyer their refund.
  for each in @tests {
    if not pumps.has(each.pump) { fail BadRecords.unknown_pump(each.pump) }
  }

  for sale in @sales {
    if not pumps.has(sale.pump) { fail BadRecords.unknown_pump(sale.pump) }
  }

  @check_tanks_are_listed()
  check_one_dip_a_day(@dips)
  check_no_repeated_sale(@sales)
}

// A misspelled tank would lose its dips and deliveries, and with them the evidence.
fn Records.check_tanks_are_listed(self) {
  claim succeeds
    == (@dips.all(dip => @lists_tank(dip.tank))
      and @deliveries.all(delivery => @lists_tank(delivery.tank)))

  tanks = Set.of(@pumps.map(pump => Text(pump.tank)))
  for dip in @dips {
    if not tanks.has(dip.tank) { fail BadRecords.unknown_tank(dip.tank) }
  }

  for delivery in @deliveries {
    if not tanks.has(delivery.tank) { fail BadRecords.unknown_tank(delivery.tank) }
  }
}

fn check_one_dip_a_day(dips: [Dip]) {
  claim succeeds == has_one_dip_a_day(dips)

  var seen = Set<(Text, Date)>()
  for at, dip in dips {
    // The set holds the tank and day of each dip so far, and nothing else.
    invariant every i in 0..at { seen.has((dips[i].tank, dips[i].date)) }
    invariant every key in seen { dips[..at].any(each => (each.tank, each.date) == key) }

    if not seen.add((dip.tank, dip.date)) { fail BadRecords.repeated_dip(dip.tank, dip.date) }
  }
}

// A sale that's listed twice would be refunded twice. Tills may restart their numbers each day, or
// count for each pump, so a receipt number alone doesn't identify a sale.
fn check_no_repeated_sale(sales: [Sale]) {
  claim succeeds == has_each_sale_once(sales)

  var seen = Set<(Text, Date, Text)>()
  for at, sale in sales {
    invariant every i in 0..at { seen.has((sales[i].pump, sales[i].date, sales[i].receipt)) }
    invariant every key in seen {
      sales[..at].any(each => (each.pump, each.date, each.receipt) == key)
    }

    if not seen.add((sale.pump, sale.date, sale.receipt)) {
      fail BadRecords.repeated_sale(sale.pump, sale.date, sale.receipt)
    }
  }
}

pub type DayCount = Int where it >= 1
pub type Strength = F64 where it > 0

// The owner's refund policy.
pub data Policy {
  default_days: DayCount,  // the default period's length, which ends on the day of the failed test
  min_strength: Strength = 5,  // how many standard errors the tank's gain has to stand out by
}

pub Policy is Json

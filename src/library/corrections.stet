// Works out what one sale should have cost.
import ./faults { Overstatement }
import ./records { Litres, Sale }

pub type Dollars = Decimal(2)

// Litres have three places and prices four, so their product counts in 100,000ths of a cent.
const parts_per_cent = 100_000

pub data Correction {
  sale: Sale,
  delivered_litres: Litres,  // rounded for display, and not used to work out the money
  charged: Dollars,
  owed: Dollars,  // what the buyer should have been charged
  refund: Dollars,
}

// Whether `amount` is the nearest cent to `numerator / denominator` cents, with a half going up.
spec fn is_nearest_cent(amount: Dollars, numerator: Int, denominator: Int) -> Bool {
  -denominator < 2 * (amount.units * denominator - numerator) <= denominator
}

// Whether the buyer ends up paying for the fuel that they really got, at the sale's own price.
pub spec fn is_fair(correction: Correction, error: Overstatement) -> Bool {
  value = correction.sale.litres.units * correction.sale.dollars_per_litre.units
  is_nearest_cent(correction.charged, value, 100_000)
    and is_nearest_cent(correction.owed, value * error.measured.units, 100_000 * error.shown.units)
    and correction.refund.units == correction.charged.units - correction.owed.units
}

pub proof fn one_refund_is_fair(a: Correction, b: Correction, error: Overstatement) {
  claim if a.sale == b.sale and is_fair(a, error) and is_fair(b, error) { a.refund == b.refund }
}

pub fn correct(sale: Sale, error: Overstatement) -> Correction {
  claim result.sale == sale and is_fair(result, error)

  // Nobody is billed for more, or gets back more than they paid.
  claim 0 <= result.refund <= result.charged

  value = sale.litres.units * sale.dollars_per_litre.units
  charged = share_of(value, 1, parts_per_cent)
  owed = share_of(value, error.measured.units, error.shown.units * parts_per_cent)
  delivered = share_of(sale.litres.units, error.measured.units, error.shown.units)
  Correction {
    sale,
    delivered_litres: Litres.units(delivered),
    charged: Dollars.units(charged),
    owed: Dollars.units(owed),
    refund: Dollars.units(charged - owed),
  }
}

fn share_of(whole: Int, numerator: Int, denominator: Int) -> Int {
  require whole >= 0 and 0 < numerator <= denominator

  whole.mul_div(numerator, denominator, :half_up) else never
}

# Notes

## Open questions
SPEC.md is a short brief, so these were decided here. The owner may want otherwise.

- **Is a sale on the day of the last passed test corrected?** No. Records have dates and no times, so
  that sale may have come before the test. The correction starts on the next day at the earliest.
- **Is a retest after the repair "the last passed test"?** No, or nobody would be refunded once the
  pump was mended. The test that counts is the last one passed before the failure.
- **What about sales after the failed test?** They were overstated too, so they're corrected through
  the day of the retest, or to the end of the records if there's been none.
- **Where does "its own day's price" come from?** The brief lists no price table, so each sale
  carries the price that it was rung up at. That also covers a price that changed during the day.

## Rules that must always hold
1. No sale from before the pump's last passed test is corrected.
2. Sales from other pumps stay untouched.
3. Every sale from the faulty pump in the period is corrected, and none twice.
4. A buyer ends up paying for the fuel that they really got, at that sale's own price. A refund is
   never negative, and never more than they paid.
5. Each account is credited for its own sales, and the credits and the unidentified total add up to
   the whole overcharge, to the cent.
6. If the tank's evidence is weak, the policy's default period is used.

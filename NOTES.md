# Notes

## Rules that must always hold
Here a test is one that counts, and README.md says which do.

For each fault, whether it's assessed alone or in a settlement:

1. No sale from the day of the pump's last passed test, or from before it, is corrected. Records have no
   times, so a sale on that day may have come before the test. That test is the last pass before the
   failure, and never a retest after the repair.
2. Sales from other pumps stay untouched.
3. Every sale from the faulty pump in the period is corrected, and none twice, even under two faults.
4. A buyer ends up paying for the fuel that they really got, at the price that their sale was rung up at,
   even if the price changed during the day. A refund is never negative, and never more than they paid.
   Nobody is billed for extra fuel.
5. Each account is credited for its own sales, and the credits and the unidentified total add up to
   the whole overcharge, to the cent.
6. If the tank's evidence is weak, the policy's default period is used, unless an earlier date is given
   with the failed test.
7. When exact records give clear evidence of a sudden error, no overstated sale after the last passed
   test goes unrefunded because of missed dips, a steady leak or a delivery.
8. The report never says that sales and tank levels don't part when it left out the days in question
   because of another pump.
9. Whatever the tank shows, a sale is refunded if it's from the day of the pump's last failed test through
   the whole day of its retest, or to the end of the records if there's been none. The exception is when a
   failure that didn't overstate cleared the pump earlier that day. No sale from a day after the retest is
   refunded.
10. Adding a passing run before a failing one, on the same pump and day, never changes any refund.
11. A fault's later failures never change the refund on a sale from before the day of its first.

For a settlement:

12. It covers every fault of every pump. Each gets just the evidence, period and refunds that assessing
    its pump would give, if that pump's tests on days after its retest were left out.
13. Once the due rows are added to the payments, the same records owe nothing. Paying a due row never
    takes a sale's payments above its refund.
14. Refunds plus overpaid equal paid plus still owed, to the cent, for each account, the unidentified
    buyers and the whole.
15. Nobody is billed for an overpayment, and it's never set against another sale.
16. Payments never change the evidence, a period or a refund.
17. A customer's statement shows nothing of any other buyer's, nor the roadhouse's totals.

For the dates that are given in `refund_from`:

18. Giving one never lowers a refund, and never changes the tank's evidence, for any pump.
19. One that's earlier than the period's start without it becomes the start. But it never reaches back
    past the test that cleared the pump, even a failure that didn't overstate: the period then starts on
    the day after that test. Any other date changes nothing, even in the report. A fault with none is
    unaffected by another's.
20. The records are refused if one is after its own test's day, or isn't on a fault's first failure. So
    it's refused on a second failure on the day of the first, on a failure that didn't overstate, and on a
    test that doesn't count. Assessing one pump looks at all of that pump's dates, even those of its
    earlier faults, and at no others.

For the owner's records:

21. No row of a file is lost inside another row's cell. A CSV file is refused if a cell runs over a line
    break, which includes a CR by itself.
22. No dip or delivery is ignored because of its tank's name. The records are refused if no listed pump
    draws from that tank, whichever pump is assessed.

## Other rules
Tests:
- A pass is overruled by a later failure of any kind that day, even one that measured true.
- A test that doesn't count still has to be in date order.
- A failure that didn't overstate bounds a fault on either side, as a pass does.
- If the pump has no earlier test, only the evidence, the default period or a given date limits the
  start.

Evidence:
- It's weak if there are under seven usable spans between dips, or if the gain has lasted under three.
  The policy can't change those thresholds.
- A span counts toward those only if it had a delivery, or else a sale and a change of level. The
  others may only repeat the last dip's error, so they don't show how noisy the records are either.
- The search uses dips from 90 days before the last passed test up to the failed one. It leaves out days
  before the tank's first recorded sale, days up to the test after the pump's previous failure of any
  kind, and days when another pump on the tank sold fuel between the tests on either side of its own
  failure for its measure. A sale of no litres isn't fuel sold.
- Weak evidence is put down to another pump if that left out any day after this pump was last cleared
  (any day at all, if it never was) up to its failed test, or left under seven spans where there were
  enough. One such day in a gap leaves out the whole gap.
- A sound tank is allowed to drift by about 0.3% of its sales. So on a tank with one pump, an error
  of under about 1.5% that was there from the first usable dip is weak evidence, at the usual strength.
- If its records show it, a tank is allowed a steady daily leak, which may be mended, and dockets that are
  all out by one share.
- If the tank fits two starts equally well, the one whose error is nearer the failed test's is taken.
- Dips are taken to read low if three in four of the spans with a delivery are short by over 0.3% of it.
  Those that are set aside count, unless they're short by half or more. A gain is then only as strong as
  it is with the dips raised by the usual shortfall.
- A span that's far out, as with a lost docket, is set aside and listed. That includes a delivery that
  high dips or biased dockets put far out. Its sales are still corrected. If the dips are all in round
  figures, one that's out by no more than their rounding is kept. So is one that's short by no more than
  a steady leak would take, if the last three spans before the failed test gain that much less each day
  than the test predicts.
- An error that began among unused dips is dated from the first of those days, as with missed dips. Missed
  dips run from the day after one dip through the day of the next, and the range of possible days holds
  them all.
- An error shows only in sales. One that began after the pump's last sale in a gap is dated by its
  first overstated sale, and the range reaches back to the day after the last sound one.
- If the tank may have been gaining from the first usable dip, the day that's found goes back to the start
  of an earlier gap that was left out, if daily dips could have made some of the gap usable, or to an
  earlier delivery that was set aside.

Money and records:
- Each sale is rounded by itself, with half a cent going up. What was charged is taken to be litres
  times price.
- Names are matched exactly, apart from spaces around a cell. "Bulloo" and "bulloo" are two accounts.
- A dip is refused as a repeat only on the same tank and day, and a receipt on the same pump and day.
- tests.csv is refused for a heading with `refund` in it even if it has a `refund_from` too, or the
  column is empty. Tabs around a heading count as spaces.
- Litres have up to three places and go from 0 to 100 million. Prices have up to four, and go from $0
  to $1,000. So a reversal can't be a negative sale: leave out the sale that it cancels.

Settlements:
- A payment names its sale by date, pump and receipt. Payments whose total is too large to count in
  cents are refused.
- A sale in a fault's period is corrected even if its refund rounds to $0. Its account then has a line
  and it's on their statement, but it has no due row.
- The failed tests behind a customer's refunds are the first failure of each fault that corrected a
  sale of theirs, and a worse later one if any of their sales was corrected at it. If several are the
  worst, that's the first of them.
- On a statement, a paid sale that isn't corrected delivered what it showed. Sales on one day keep the
  order of sales.csv.
- Due rows have just the five columns, and names exactly as they're matched. A name that starts with
  `=` isn't marked for a spreadsheet, since the row has to be read back as a payment.
- If `--statement` is given twice, the last account is used, as with any repeated option.

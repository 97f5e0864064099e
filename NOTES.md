# Notes

## Rules that must always hold
For each fault, whether it's assessed alone or in a settlement, where the pump's tests on days after
its retest are left out:
1. No sale from before the pump's last passed test that counts is corrected.
2. Sales from other pumps stay untouched.
3. Every sale from the faulty pump in the period is corrected, and none twice.
4. A buyer ends up paying for the fuel that they really got, at that sale's own price. A refund is
   never negative, and never more than they paid.
5. Each account is credited for its own sales, and the credits and the unidentified total add up to
   the whole overcharge, to the cent.
6. If the tank's evidence is weak, the policy's default period is used, unless an earlier date is given
   with the failed test.
7. When exact records give clear evidence of a sudden error, no overstated sale after the last passed
   test goes unrefunded because of missed dips, a steady leak or a delivery.
8. The report never says that sales and tank levels don't part when it left out the days in question
   because of another pump.
9. Whatever the tank shows, a sale made between the pump's last failed test and its retest is
   refunded, unless a failure that didn't overstate cleared the pump earlier that day. No sale from a
   day after the retest is.
10. Adding a passing run before a failing one, on the same pump and day, never changes any refund.
11. A fault's later failures never change the refund on a sale from before the day of its first.

For a settlement:

12. It covers every fault of every pump. Each gets just the evidence, period and refunds that assessing
    its pump would give, if that pump's tests on days after its retest were left out.
13. No sale is refunded under two faults, and paying what's listed as due never takes its payments
    above its refund.
14. Once the due rows are added to the payments, the same records owe nothing.
15. Refunds plus overpaid equal paid plus still owed, to the cent, for each account, the unidentified
    buyers and the whole.
16. Nobody is billed for an overpayment, and it's never set against another sale.
17. Payments never change the evidence, a period or a refund.
18. A customer's statement shows nothing of any other buyer's, nor the roadhouse's totals.

For the dates that are given in `refund_from`:

19. Giving one never lowers a refund, and never changes the tank's evidence, for any pump.
20. One that's earlier than the period's start without it becomes the start. But it never reaches back
    past the test that cleared the pump, even a failure that didn't overstate: the period then starts on
    the day after that test. Any other date changes nothing, even in the report. A fault with none is
    unaffected by another's.
21. The records are refused if one is after its own test's day, or isn't on a fault's first failure.
    Assessing one pump looks only at that pump's.

For the owner's records:

22. No row of a file is lost inside another row's cell. A CSV file is refused if a cell runs over a line
    break, which includes a CR by itself.
23. No dip or delivery is ignored because of its tank's name. The records are refused if no listed pump
    draws from that tank, whichever pump is assessed.

## Other rules
Tests, where "test" means one that counts (README.md says which do):
- A pass is overruled by a later failure of any kind that day, even one that measured true.
- A test that doesn't count still has to be in date order.
- A sale on the day of the last passed test isn't corrected, since records have no times and it may
  have come before the test. The correction starts on the next day at the earliest.
- The last passed test is the last one before the failure, and never a retest after the repair.
- Sales after the failed test are corrected through the day of the retest, or to the end of the
  records if there's been none.
- Assessing one pump covers only its latest fault, and takes no account of payments.
- Failures in a row are one fault, dated by the first. That's "the failed test", and it's the one that
  the tank's gain has to match.
- A failure for giving too much bounds a fault as a pass does. Nobody is billed for extra fuel.
- The day of a repair is corrected in full.
- If the pump has no earlier test, only the evidence, the default period or a given date limits the
  start.
- A `refund_from` is refused on a second failure on the day of the first, on a failure that didn't
  overstate, and on a test that doesn't count. Assessing one pump checks those of its earlier faults too.

Evidence:
- It's weak if there are under seven usable spans between dips, if the gain is under half or over
  twice what the failed test predicts, or if it has lasted under three spans. These thresholds are
  fixed, and the policy sets only `min_strength`.
- A span counts toward those only if it had a delivery, or else a sale and a change of level. The
  others may only repeat the last dip's error, so they don't show how noisy the records are either.
- The search uses dips from 90 days before the last passed test up to the failed one. It leaves out
  days before the tank's first recorded sale, days up to the end of the pump's earlier failure, and
  days when another pump on the tank sold fuel between the tests on either side of its own failure,
  whether it gave too little or too much.
- A sale of no litres isn't fuel sold, so it leaves out no day.
- Any failure of another pump for its measure leaves out those days, however slight it was.
- An earlier failure, even for giving too much, ends at the next test. If that's the failed test
  itself, no dips are usable, since nothing says when the pump was mended.
- An error that grew is dated by its main step, and that can be clear evidence.
- A sound tank is allowed to drift by about 0.3% of its sales. So on a tank with one pump, an error
  of under about 1.5% that was there from the first usable dip is weak evidence, at the usual strength.
- A tank may also leak a steady amount each day, and that's allowed for if its records show it, as
  is the leak being mended. A leak that starts partway, or a steady gain as from water, isn't.
- If the tank fits two starts equally well, the one whose error is nearer the failed test's is taken.
- Dips that all read high are allowed for, and so are dockets that are all out by one share. A delivery
  that either puts far out is still set aside and listed.
- Dips are taken to read low if at least three spans have a delivery, and three in four of those are
  short by over 0.3% of it. Those that are set aside count, unless they're short by half or more. A gain
  is then only as strong as it is with the dips raised by the usual shortfall.
- Weak evidence is put down to another pump if that left out any day after this pump was last cleared
  (any day at all, if it never was) up to its failed test, or left under seven spans where there were
  enough. One such day in a gap leaves out the whole gap. This changes only the reason that's given.
- A span that's far out, as with a lost docket, is set aside and listed. Its sales are still corrected.
  If the dips are all in round figures, one that's out by no more than their rounding is kept. So is
  one that's short by no more than a steady leak would take, if the last three spans before the failed
  test gain that much less each day than the test predicts.
- An error that began among missed or unused dips is dated from the first of those days, wherever
  among them it began. Missed dips run from the day after one dip through the day of the next, and the
  range of possible days holds them all. The days before a tank's first dip aren't missed dips.
- An error shows only in sales. One that began after the pump's last sale in a gap is dated by its
  first overstated sale, and the range reaches back to the day after the last sound one.
- If the tank may have been gaining from the first usable dip, the correction starts on the likeliest
  day or where the default period does, whichever is earlier. That day goes back to the start of an
  earlier gap that was left out, if daily dips could have made some of the gap usable, or to an earlier
  delivery that was set aside.

Money and records:
- Each sale carries the price that it was rung up at, even if the price changed during the day.
- Each sale is rounded by itself, with half a cent going up. What was charged is taken to be litres
  times price.
- Names are matched exactly, apart from spaces around a cell. "Bulloo" and "bulloo" are two accounts.
- These are refused: a pump that's listed twice, a test or sale on an unlisted pump, two dips of a
  tank on one day, and the same receipt twice on one pump and day.
- tests.csv is refused for a heading with `refund` in it even if it has a `refund_from` too, or the
  column is empty. Tabs around a heading count as spaces.
- Litres have up to three places and go from 0 to 100 million. Prices have up to four, and go from $0
  to $1,000. So a reversal can't be a negative sale: leave out the sale that it cancels.

Settlements:
- A payment names its sale by date, pump and receipt. Payments whose total is too large to count in
  cents are refused.
- A sale in a fault's period is corrected even if its refund rounds to $0. Its account then has a line
  and it's on their statement, but it has no due row.
- The failed tests behind a customer's refunds are the first failure of each fault that corrected a
  sale of theirs, and a worse later one if any of their sales was corrected at it. If several are the
  worst, that's the first of them.
- On a statement, a paid sale that isn't corrected delivered what it showed. Sales on one day keep the
  order of sales.csv.
- Due rows have just the five columns, and names exactly as they're matched. A name that starts with
  `=` isn't marked for a spreadsheet, since the row has to be read back as a payment.
- If `--statement` is given twice, the last account is used, as with any repeated option.

# Faulty fuel pump refunds

When a roadhouse's fuel pump fails its accuracy test, this program works out who was overcharged and by
how much, and keeps track of what's been paid back. It's a library, with a small command that drives it.

A pump that overstates rings up more than it draws, so its tank keeps more fuel than the books say. The
program looks in the tank's dips, which are its measured levels, for the day when that gain began. If the
evidence is weak, it falls back on the default period in the owner's refund policy. It then corrects each
affected sale, and gives a credit for each account and a total for unidentified buyers.

## From inspection to last payment

Build the command with `stet build`, which writes tmp/main. It reads a folder of records, and changes
none of them. The commands below run as shown from the top of the project, on a copy of example/.

**1. After the inspection,** add its tests to tests.csv, and bring the other records up to date. Start
payments.csv with just its header, as in example/, and **end the header with a line break** before you
add rows. Then see what's owed.

```console
$ cp -r example site
$ tmp/main site --settle
Pump             1
Failed test      2026-10-13: showed 20 L for 19.4 L, so 3.00% was missing
Last cleared     2026-09-01
Tank evidence    clear: the error probably began on 2026-09-25
                 it could have been any day from 2026-09-24 to 2026-09-25
                 2.98% of the pump's litres stayed in the tank (strength 28.3)
Period           2026-09-25 to 2026-10-13
Its start is     from the tank's evidence
Sales corrected  57
Overcharge       $997.82

Settlement in $         Refund  Paid  Still owed  Overpaid
Account Bulloo Downs    100.68  0.00      100.68      0.00
Account Kidman Freight  533.62  0.00      533.62      0.00
Account Shire Council   122.50  0.00      122.50      0.00
Unidentified buyers     241.02  0.00      241.02      0.00
Whole roadhouse         997.82  0.00      997.82      0.00
```

The tank's evidence is clear here, so the refunds start on the day that it shows. Strength is how many
standard errors the tank's gain stands out by.

**2. At the counter,** look up a receipt among the due rows, and check its date and pump. When you pay
it, copy its row into payments.csv. It's then no longer due, so it can't be claimed twice.

```console
$ tmp/main site --due | head -4
date,pump,receipt,account,dollars
2026-09-25,1,5097,Kidman Freight,50.61
2026-09-25,1,5098,Kidman Freight,20.02
2026-09-25,1,5100,,10.57
$ echo '2026-09-25,1,5100,,10.57' >> site/payments.csv
$ tmp/main site --due | grep -c ,5100,
0
```

**3. Credit an account** with its due rows, copy those too, and send the customer their statement.

```console
$ tmp/main site --due | grep ',Bulloo Downs,' >> site/payments.csv
$ tmp/main site --statement 'Bulloo Downs'
Refund statement for Bulloo Downs

Pump  Failed test  Shortfall
1     2026-10-13   showed 20 L for 19.4 L, so 3.00% was missing

Date        Pump  Receipt  Shown L  Delivered L     $/L  Refund   Paid  Still owed
2026-09-26  1     5101     157.300      152.581  2.5490   12.03  12.03        0.00
2026-09-30  1     5118     101.380       98.339  2.5090    7.63   7.63        0.00
2026-10-01  1     5124      96.670       93.770  2.5090    7.28   7.28        0.00
2026-10-03  1     5129     209.880      203.584  2.5090   15.80  15.80        0.00
2026-10-04  1     5134      81.320       78.880  2.5090    6.12   6.12        0.00
2026-10-06  1     5141      87.940       85.302  2.5390    6.70   6.70        0.00
2026-10-10  1     5157     105.400      102.238  2.5390    8.03   8.03        0.00
2026-10-11  1     5162     124.670      120.930  2.5390    9.50   9.50        0.00
2026-10-12  1     5165     156.610      151.912  2.5390   11.93  11.93        0.00
2026-10-12  1     5166     205.640      199.471  2.5390   15.66  15.66        0.00

Settlement in $       Refund    Paid  Still owed  Overpaid
Account Bulloo Downs  100.68  100.68        0.00      0.00
```

**4. After a retest or a correction to the records,** run `--due` again. It lists only what hasn't been
paid. A pump that's not yet retested goes on adding refunds until it is.

**5. After the last payment,** `--due` prints only its header, and nothing is still owed.

```console
$ tmp/main site --due | tail -n +2 >> site/payments.csv
$ tmp/main site --due
date,pump,receipt,account,dollars
$ tmp/main site --settle | tail -6
Settlement in $         Refund    Paid  Still owed  Overpaid
Account Bulloo Downs    100.68  100.68        0.00      0.00
Account Kidman Freight  533.62  533.62        0.00      0.00
Account Shire Council   122.50  122.50        0.00      0.00
Unidentified buyers     241.02  241.02        0.00      0.00
Whole roadhouse         997.82  997.82        0.00      0.00
```

## The records

The folder holds these files. Dates are written as 2026-09-25, and other columns are ignored.

| File | Columns | Notes |
|-|-|-|
| pumps.csv | `pump,tank` | Pumps may share a tank. |
| tests.csv | `date,pump,result,shown_litres,measured_litres,refund_from` | `result` is `passed` or `failed`. List them oldest first. The column `refund_from` is optional. |
| dips.csv | `date,tank,litres` | The level at the end of the day. Days may be missing. |
| deliveries.csv | `date,tank,litres` | |
| sales.csv | `date,pump,receipt,litres,dollars_per_litre,account` | Include all of the tank's pumps. An empty account is an unidentified buyer. |
| payments.csv | `date,pump,receipt,account,dollars` | Only a settlement needs it. The date and the account are the sale's. |
| policy.json | `{ "default_days": 30, "min_strength": 5 }` | `min_strength` is optional. |

The default period is `default_days` long, and ends on the day of the failed test. Evidence whose
strength is below `min_strength` is weak.

These slips are refused, since each would lose some of your records without a word:

- **A cell that runs over a line break,** in any column of any CSV file that's read. A ditto mark, `"`,
  starts one. The file and the line are named. Quoted cells within one line are fine.
- **A dip or a delivery whose tank no listed pump draws from,** as with `Diesel` for `diesel`. A listed
  tank with no dips or deliveries is fine.
- **A heading of tests.csv that has `refund` in it** but isn't exactly `refund_from`, whatever its
  capitals. **A worse misspelling, such as `refnud_from`, is ignored** like any other extra column, and so
  are its dates.

These slips aren't refused, so check for them yourself:

- **A pass is believed, whatever it measured.** A test that's entered as `passed` with 19.4 L for 20 clears
  the pump, and no earlier sale is refunded for a later failure.
- **A failure whose shown and measured litres are swapped is no fault,** so nobody is refunded for it.
- **A sales.csv that starts late or is cut short loses refunds** without a warning.
- **A `refund_from` with too early a year refunds everything** since the pump was cleared.
- **A header with no line break after it is accepted,** so a row that's added with `>>` joins it. If the
  last column of payments.csv is one of your own, that payment is lost and stays due.

## The command

The command takes the folder and just one of these.

| Argument | What it prints |
|-|-|
| `--settle` | It gives every fault of every pump, and then each account's refund, paid, still owed and overpaid. |
| `--due` | It gives CSV with a row for each sale that's still owed something, to copy into payments.csv. |
| `--statement ACCOUNT` | It gives that customer's failed tests, sales and totals, and nothing of anyone else's. |
| A pump's name | It gives that pump's latest fault, whatever has been paid. Add `--sales` to list each corrected sale. |

It exits with 1 if the records are refused, 2 for a wrong command line and 3 if output was lost.

### Assessing one pump

`tmp/main example 1` prints this.

```text
Pump             1
Failed test      2026-10-13: showed 20 L for 19.4 L, so 3.00% was missing
Last cleared     2026-09-01
Tank evidence    clear: the error probably began on 2026-09-25
                 it could have been any day from 2026-09-24 to 2026-09-25
                 2.98% of the pump's litres stayed in the tank (strength 28.3)
Period           2026-09-25 to 2026-10-13
Its start is     from the tank's evidence
Sales corrected  57

Refunds                      $
Account Bulloo Downs    100.68
Account Kidman Freight  533.62
Account Shire Council   122.50
Unidentified buyers     241.02
Whole overcharge        997.82
```

### Settling the roadhouse

`--settle`, `--due` and `--statement` all settle the whole roadhouse. Each fault is assessed as if its
pump's tests on days after its retest were left out. A settlement is refused if any pump's tests are out
of order, or have a late or misplaced `refund_from`.

A row of payments.csv is money given back on one sale, in cash or as a credit. Rows for one sale add up,
even identical ones, so copy each just once. A payment is refused unless it's above $0 in whole cents,
names a sale in the records, and has that sale's account. If you add columns of your own, a copied row
needs a cell for each, even an empty one.

A sale's refund less its payments is **still owed**. If the payments are more, the excess is
**overpaid**. Nobody is billed for that, and it's never set against another sale.

## Which sales are corrected

A fault is a run of tests that a pump failed by overstating. Its period starts on the day that the tank
shows, or else where the default period does, and always after the test that last cleared the pump. It
ends on the day of the retest. NOTES.md has the finer rules.

### Giving the day that refunds start from

If you know when the trouble began, as from the mechanic or the inspector's notice, put that date in
`refund_from`. It goes on the row of the fault's first failure, which the report calls the failed test.
Every other row needs an empty cell.

```csv
date,pump,result,shown_litres,measured_litres,refund_from
2026-09-01,1,passed,20.00,19.98,
2026-10-13,1,failed,20.00,19.40,2026-09-20
2026-10-13,1,passed,20.00,20.00,
```

If the date is earlier than the period would otherwise start, it starts on that date, whether the tank's
evidence is clear or weak. The report then says `from the date given with the failed test`, and gives
the evidence as before. A date that isn't earlier changes nothing. Other faults are left as they were,
and a settlement uses the dates too.

**A date can't reach back past the test that cleared the pump.** That goes for a failure that didn't
overstate, too. If the date is on or before that test's day, the period starts on `the day after the pump
was last cleared`, and the report says so.

The records are refused if a date is after the day of its own test, or is on any test that isn't a
fault's first failure. Assessing one pump looks for those two mistakes only in that pump's tests.

### Several tests on one day

A pump's tests on one day happened in the order listed, and some of them don't count:

- A pass doesn't count if the pump fails later that day.
- Once the pump has failed by overstating, a test doesn't count if it would end that fault and the pump
  overstates again later that day. The failures are one fault.
- Otherwise a failure for giving too much clears the pump, even if it's left overstating that day.

A test that doesn't count has no effect on the fault, the period or the tank's evidence, whichever of
the tank's pumps it's of. A pass after the day's last failure is taken as the retest, since the records
can't say whether there was a repair between them. So **list an inspection's passing runs before its
failing ones**, or the refunds will stop on that day though the pump wasn't mended.

The first failing run that's listed is taken as how the pump was found, and sales from before its day
are corrected at its ratio. Sales from that day on are corrected at the fault's worst ratio. If that's
another, the report gives it, and the day that it applies from, on a line headed `Corrected at`.

## Limits of the evidence

The search assumes that the error began at once and stayed the same size. Each of these can move its day
or leave the evidence weak, and the report may give no warning. The figures are from simulated records.

- **An error that grew** is dated late, by its main step, and that can be called clear. With 1% for 40
  days and then 3% for 12, the 40 days get nothing.
- **An error that begins late in a day** can be dated from the next, and that day's buyers get nothing.
- **Missed dips** can start the refund early, by up to the length of the gap. An error that began among
  them is dated from the day after the last dip before it.
- **The days before a tank's first dip** aren't missed dips. An error that's older is refunded from the
  day after that dip, or from the start of the default period if that's earlier, and no further back.
- **Idle days** don't count toward the evidence, so a tank that's seldom used needs a longer record.
- **After a failure for giving too much,** no dips are usable until the pump's next test. If that's the
  failed test, the default period applies, for "too few usable dips".
- **Another pump's failure** hides the days that it sold fuel in doubt, however slight the failure and
  in either direction. A neighbour that gave 0.6% too much can cut six weeks to the default period.
- **A neighbour's later failure can lower a refund that's already been worked out,** even months on,
  since it puts every day back to that pump's last test in doubt. What you've paid then shows as overpaid,
  and what you haven't is no longer due. To restore the refund, give its first day in `refund_from`.
- **A leak that starts partway** can hide the error, which leaves the default period.
- **A leak that's mended** can be taken for the error. If the two are the same size, that happens about
  one time in six. It happens often if the error is too recent to show, and more often still if the tank
  has no usable deliveries, since the leak then looks like high dips.
- **Water that gets into the tank** can date the error early.
- **Dips that read high,** as from a wrong chart, are allowed for up to a few percent, and so is a
  leak. The records can't always tell the two apart, as when trade rises or falls at about the time of
  the error. If the gain shows with only one of them, the evidence is weak. With high dips, an error
  that's older than the first dip is usually weak too. So is one at a leaking tank whose sales are even.
- **Dips that read low** look like an old error, and only the deliveries give them away, by all coming up
  short. The gain that this explains then isn't counted. That takes **at least three deliveries**, with a
  dip between each and the next, among the days that are searched. With fewer, dips that read 1.5% low or
  more can give clear evidence of an error that wasn't there, and start the refund far too early.
  Deliveries that really are all short look the same, and can leave a real error weak.
- **Mistakes that are too small to be set aside** blur the day. With one of up to 400 L on one day in 20,
  the reported range held the true day about 17 times in 20.
- **A gauge that's far more exact on quiet days** than on busy ones blurs it too. The range then held the
  day 12 to 17 times in 20.

## The library

It's in src/library/, and reads no files. Build `Records` and a `Policy` (records.stet), and call
`assess` (refunds.stet):

```stet
import ./library/records { Policy, Records }
import ./library/refunds

pub fn print_refunds(books: Records) {
  assessment = refunds.assess(books, Policy { default_days: 30 }, "1")
  for account, credit in assessment.statement.credits { Console.print("{account}: {credit}") }
  Console.print("unidentified: {assessment.statement.unidentified}")
}
```

The `Assessment` also has the fault, the tank's evidence, the period and each corrected sale. To give the
day that a fault's refunds start from, set `refund_from` on the `PumpTest` of its first failure.

To settle the roadhouse, call `settle` (settlements.stet) with the payments too:

```stet
import ./library/customers
import ./library/payments { Payment }
import ./library/records { Policy, Records }
import ./library/settlements

pub fn print_owed(books: Records, paid: [Payment]) {
  settlement = settlements.settle(books, Policy { default_days: 30 }, paid)
  for row in settlement.due() { Console.print("receipt {row.receipt}: {row.dollars}") }
  Console.print("in all: {settlement.totals.whole.still_owed}")

  statement = customers.statement_for("Bulloo Downs", settlement, books)
  Console.print("to Bulloo Downs: {statement.totals.still_owed}")
}
```

The `Settlement` also has an `Assessment` for each fault, and a `Balance` for each corrected or paid sale.

## What's proved, and what's only tested

The proofs are about the library's results, for the records that it's given. They don't show that those
are complete or true. Nor do they rule out a panic. Overflow and indexes are checked as the program runs.

### Proved

These are proved when one pump is assessed, by `assess`:

- **The records.** They're refused if they list a pump twice, name an unlisted pump, have a dip or a
  delivery for a tank that no listed pump draws from, or repeat a dip or a receipt. They're also refused
  if this pump's tests are out of order, if it never failed by overstating, or if it has a `refund_from`
  that's after its test's day or isn't on a fault's first failure. All others are accepted, unless a test
  is on 9999-12-31 or the total is too large to count, which takes over 900,000 sales.
- **The fault.** The tests that count are just those given above. Among them, the fault is the pump's
  last unbroken run of failures by overstating, dated by the first. The tests on either side are the
  one that cleared the pump and the retest.
- **The last passed test.** No sale is corrected from the day of the test that cleared the pump, or
  from before it. The same goes for every earlier pass that counts.
- **The period's end.** It's the day of the retest, and there's no end until there's been one.
  Whatever the tank shows, every sale from the day of the last failure through the retest is
  corrected, unless earlier on the day of the sale the pump failed a test without overstating.
- **Its start, with weak evidence,** is where the default period starts.
- **Its start, with clear evidence,** is the day that was found. That day follows a dip of the pump's
  own tank, lies in the reported range, and is no later than the failed test. If the error may be older
  than the usable dips, the default period's start is used when it's earlier.
- **Only two things move that start.** A `refund_from` date replaces it, if the date is earlier. Then,
  if the start isn't after the day that the pump was cleared, it's moved to the next day.
- **What counts as clear.** The reported strength is at least `min_strength`, and the reported gain is
  from half to twice the first failed test's. Working out those figures is only tested.
- **Another pump** is blamed for weak evidence only if it sold from the tank while it may have been
  inaccurate, on or before the day of the failed test. No other reason is given if such a sale is
  between two dips, and the second is after this pump was cleared and no later than its failed test.
  The exception is when the first is from before this pump's earlier fault ended. That clear evidence
  doesn't rest on such days is only tested.
- **The sales.** No other pump's sale is corrected. Each of this pump's sales in the period is
  corrected once, and no two of them share a day and a receipt.
- **The refunds.** Each is what was charged less what the delivered fuel cost at that sale's own
  price, both to the nearest cent. That fuel goes by the first failure's ratio for a sale from before
  its day, and otherwise by the fault's worst. A refund is never negative, and never more than was
  charged.
- **The totals.** Each account's credit is the sum of its own refunds. The credits and the
  unidentified total add up to the whole overcharge, to the cent.

Two steps along the way are proved too:

- **Each span from one dip to the next** holds just its own change of level, deliveries and sales.
- **Giving one fault a date** leaves its evidence as it was, and keeps each refund that it had. A date
  that isn't earlier leaves its period as it was too. That nothing else changes is only tested.

These are proved when the roadhouse is settled, by `settle`:

- **The records and payments.** Records that contradict themselves as above are refused, and so are any
  pump's tests that are out of order or have a late or misplaced `refund_from`, and a payment that names
  no sale or the wrong account. The only other refusals say that a date or a total is too large. That
  ordinary records never get those is only tested.
- **The faults.** Each is an unbroken run of its pump's failures by overstating, among the tests that
  count, and no such failure is left out. Just that pump's sales in its period are corrected, at the
  ratios given above.
- **Each period** starts after the test that cleared the pump, and ends with the retest. Within that, it
  reaches back at least to any `refund_from` date. **Its exact start is only tested here,** so it isn't
  proved that a settlement gives the whole default period, or every day that the tank shows.
- **No sale is refunded under two faults.** Its refund is the one that its fault gives it, or else $0.
- **Payments never change** the evidence, a period or a refund.
- **Each sale.** A corrected or paid sale is listed once. It's paid the sum of its own payments, and is
  still owed or overpaid the difference from its own refund.
- **The totals.** Each of the four is the sum over just that buyer's sales, or over all for the whole.
  Refunds plus overpaid equal paid plus still owed, for each account, the unidentified buyers and the
  whole.
- **What's due.** There's a row for just the sales that are still owed something, with that amount. The
  rows match their sales. Once they're added to the payments, the same records owe nothing, and no sale
  is overpaid by more than it was.
- **A statement** is refused just if the account has no sale. It has all of the account's corrected or
  paid sales and nobody else's, and its totals are their sums.

### Only tested

Tests show the following, but no proof does:

- That each fault in a settlement gets the same evidence and start as assessing its pump would give,
  with the later tests left out. That's tried on drawn histories of three pumps.
- That a `refund_from` date leaves other faults and pumps alone, and which pump and day are named when
  one is refused.
- That the faults and a statement's sales are in order, and that a statement lists the right failed tests.
- That due rows are read back as the same payments, whatever characters their names have. A name with a
  line break is refused.
- That a cell which runs over a line break is refused in every file, and a misspelled `refund_from`
  heading.
- That the right day is found, with a range of the right width, that the right spans are set aside, and
  that good evidence is called clear. That's statistics, tried on simulated roadhouses with one to five
  pumps and not on real records.
- That a passing run added before a failing one that day changes nothing at all, and that a fault's
  later failures don't move the period's start.
- That exact records give the evidence, the period and the refunds that a plain model does, as five
  pumps break and are mended, dips are missed and fuel is delivered.
- That missed dips cost no buyer their refund when exact records give clear evidence, for errors from
  0.5% to 50%. Nor does a steady leak of up to 200 L a day, with or without deliveries. With misread dips
  the day is an estimate, and the range holds the true one about 19 times in 20 on simulated records,
  whether the tank is dipped daily or about once a week.
- That noise alone is seldom called clear, with daily dips. For a pump that's used on only two days a
  week, it was in 6 simulated runs of 2,000.
- That the range still nearly always holds the day when dips are rounded or copied at a tank that's
  often idle, or when the tank has a steady leak.
- That dips which read 1% to 3% high seldom hide an error or make one up, with or without a leak. On
  two-pump sites where the error lasted 81 days, 99 of 100 gave clear evidence.
- That exact weekly dips which read 2% high give the right week, with deliveries and with or without a
  leak.
- That dips which read 1.5% or 3% low seldom make up an error or move one, given three deliveries or more.
- That the files are read and the report is printed correctly, with each sale's delivered litres. Ten
  years with a million sales take about a second and 300 MB. Settling them, with 20 faults and 100,000
  payments, takes about as long and 600 MB, or twice that memory for a statement that has nearly all the
  sales. Long searches are slower, and each pump's gets its own core. Twenty leaking tanks, each with ten
  years between tests, took 3 seconds on four cores and 11 on one.

## Working on it

`stet prove --thorough` checks the proofs, and `stet test --thorough --scripts` runs the tests. Those
include this page's examples of the command.

In src/library/, refunds.stet and settlements.stet are the places to start. The search for the day is in
these files:

- tanks.stet sets the dips against the sales, and doubts.stet says when another pump may have been wrong.
- onset.stet picks the spans between dips that bear on a fault, and judges the evidence.
- screening.stet sets wild spans aside.
- fitting.stet tries each start of the error, and low_dips.stet puts low dips right for it.
- explanations.stet lists what else may be wrong with the tank and what each costs, and chooses one.
- least_squares.stet solves the equations.
- dating.stet turns a start into dates.

Beside them, specs/ has terms that the claims use, proofs/ has lemmas, and helpers/ has what the tests
share. Spec functions and the tests' plain models look like copies of the code that they check. Keep them
apart from it, so that one slip can't change both.

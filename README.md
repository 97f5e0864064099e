# Faulty fuel pump refunds

A library that corrects past fuel sales after a pump fails its accuracy test, with a small command
that drives it.

A pump that overstates rings up more than it draws, so its tank keeps more fuel than the books say.
The library looks for the day when that gain began, and falls back on the policy's default period if
the evidence is weak. It then corrects each affected sale, and gives a credit for each account and a
total for unidentified buyers.

## The command

    stet build
    tmp/main example 1

That assesses pump 1 from the records in example/. Add `--sales` to list each corrected sale too.

```text
Pump             1
Failed test      2026-10-13: showed 20 L for 19.4 L, so 3.00% was missing
Last cleared     2026-09-01
Tank evidence    clear: the error probably began on 2026-09-25
                 it could have been any day from 2026-09-24 to 2026-09-25
                 2.98% of the pump's litres stayed in the tank (strength 28.3)
Period           2026-09-25 to 2026-10-13
Its start is     from the tank's evidence
Sales corrected  57

Refunds                      $
Account Bulloo Downs    100.68
Account Kidman Freight  533.62
Account Shire Council   122.50
Unidentified buyers     241.02
Whole overcharge        997.82
```

It exits with 1 if the records are refused, 2 for a wrong command line and 3 if output was lost. The
folder holds these files. Dates are written as 2026-09-25, and other columns are ignored.

| File | Columns | |
|-|-|-|
| pumps.csv | `pump,tank` | Pumps may share a tank. |
| tests.csv | `date,pump,result,shown_litres,measured_litres` | `result` is `passed` or `failed`. List them oldest first. |
| dips.csv | `date,tank,litres` | The level at the end of the day. Days may be missing. |
| deliveries.csv | `date,tank,litres` | |
| sales.csv | `date,pump,receipt,litres,dollars_per_litre,account` | Include all of the tank's pumps. An empty account is an unidentified buyer. |
| policy.json | `{ "default_days": 30, "min_strength": 5 }` | `min_strength` is optional. |

The default period is `default_days` long, and ends on the day of the failed test. Strength is how
many standard errors the tank's gain stands out by, and below `min_strength` the evidence is weak.

An error that began among missed dips is dated from the day after the last dip before it. So missed
dips can start the refund early, by up to the length of the gap, though never before the last passed
test. NOTES.md has the finer rules.

## The library

It's in src/library/, and reads no files. Build `Records` and a `Policy` (records.stet), and call
`assess` (refunds.stet):

```stet
import ./library/records { Policy, Records }
import ./library/refunds

pub fn print_refunds(books: Records) {
  assessment = refunds.assess(books, Policy { default_days: 30 }, "1")
  for account, credit in assessment.statement.credits { Console.print("{account}: {credit}") }
  Console.print("unidentified: {assessment.statement.unidentified}")
}
```

The `Assessment` also has the fault, the tank's evidence, the period and each corrected sale.

## What's proved, and what's only tested

Proved, for every assessment that the library returns:

- Each corrected sale is from a later day than every test that the pump passed on a day before it
  failed by overstating.
- No other pump's sale is corrected, and each of this pump's sales in the period is corrected once.
- A refund is what was charged less what the delivered fuel cost at that sale's own price, both to
  the nearest cent, by the figures of a test that this pump failed. It's never negative, and never
  more than was charged.
- Each account's credit is the sum of its own refunds. The credits and the unidentified total add up
  to the whole overcharge, to the cent.
- With weak evidence, the period starts where the default period does, and with clear evidence, no
  later than the day that was found. Only the test that last cleared the pump can make it later.
- If the evidence is weak, and the search left out days between this pump's tests because of another
  pump, that's the reason that it gives. Finding those days is only tested.

Only tested:

- Finding the day and judging the evidence. That's statistics, tried on simulated roadhouses and not
  on real records. It assumes that the error began at once and stayed the same size.
- That missed dips cost no buyer their refund when exact records give clear evidence. With misread
  dips the day is an estimate, and the range holds the true one about 19 times in 20 on simulated
  records, whether the tank is dipped daily or about once a week.
- Which tests make up the fault: its date, its worst ratio, the test that cleared the pump and the
  retest that ends the period. These are compared with a plain model.
- That good records are accepted and bad ones refused, such as a sale that's listed twice.
- Reading the files and printing the report. Ten years with a million sales take about a second and
  300 MB.

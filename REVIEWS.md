# Reviews

## 2027-01-09, after `refund_from` was added

**No bug was found.** All of this went through the built command:

- 24,000 drawn roadhouses with 49,000 faults, against a separate model in exact fractions. They had
  shared tanks, several tests a day, given dates, and exact, noisy and missed dips. Every due row agreed,
  taking the tank's day as reported. Each fault matched assessing its pump alone, no date changed the
  evidence, and paying what was due left nothing owed.
- 12,000 sites with a known first day. Clear evidence was late only with dips rounded to the litre, in
  19 of them, and by $2.29 at most. Another 2,600 had lost or late dockets, theft, stuck gauges and the like.
- Odd dates, numbers, names and policies, CRLF and byte-order marks, empty and cut files, `--due` piped
  into payments.csv, and a full disk. A file that links outside the folder is refused, with the reason.
- 6,000 sites at the limits of litres, prices and dates gave no panic. A million sales with 400 dated
  faults and 528,000 payments settle in about 4 seconds.

### For the owner to decide

Most of these follow README.md or NOTES.md, but each can cost someone money. Unless one says otherwise,
pump 1 passes on 2026-01-01 and then sells 1,000 L a day at $2. It's 3% short from 02-01, and on 04-01
measures 19.4 of 20 L and then passes. Dips are exact and daily, and the default period is 14 days. That
gives the right refund, **$3,600**.

1. **A failure that didn't overstate overrides a given date.** Put 2026-02-01 on the failure, and list a
   failed run of 20.2 L before it that day. The period is "no days", for **$0**. A failure that measured
   true on 03-25 gives $420. The last *passed* test is still 01-01, so neither SPEC.md nor the ticket asks
   for this. It's the second half of NOTES.md's open question.
2. **The order of an inspection's runs sets the refund.** Failed runs of 19.85 and then 19.4 give **$255**,
   though the tank shows 3%. The other order gives $3,600. And if the pump isn't mended until 04-11, a
   passing run that's listed after the failure stops the refunds on 04-01, which loses $600.
3. **A misspelled `refund_from` heading is ignored, with no warning.** With 2026-01-20 under `Refund_from`
   it's $3,600 and not $4,320. `refund from` is ignored too. A misspelled required heading is refused.
4. **So are dips under a misspelled tank.** With `Diesel` for `diesel` it's $840, for "too few usable dips".
5. **Ditto marks swallow rows, with no warning.** A cell of just `"` on two rows is one quoted cell in CSV.
   In a note column of payments.csv, that loses the second payment, and its $60 is due again. As the
   account in sales.csv, it loses the second sale, and credits the first to a name made of that row.
6. **A date with the wrong year is accepted.** 2025-03-10 for 2026-03-10 refunds everything since the pass,
   for $5,400. The report says "the day after the pump was last cleared", and never shows the date.
7. **Clear evidence can start late.** An error of 1% that grows to 3% on 03-21 gives $720 of $1,680. If the
   first dip is on 03-01, it's $1,860. If the error is 5%, and a neighbour on the tank is in doubt until
   02-15, it's $4,500 of $6,000, and pump 1's report doesn't mention the neighbour.
8. **It can start early too.** With no dips from 01-12 to 02-28 and an error from 02-28, it's $4,800 for
   $1,980. With 25 L of water a day from 01-21 and an error from 03-17, it's $4,260 for $960. With a leak
   of 30 L a day mended on 02-10 and an error from 03-31, it's $3,060 for $120.
9. **Good dips can go unused,** leaving $840. That happens if a neighbour gives 0.6% too much, or if the test
   of 01-01 was a failure that gave too much or measured true. A given date makes up for these.
10. **Slips in the records that aren't refused.** With the failure's shown and measured litres swapped,
    `--settle` says "There are no faults". A sale to `bulloo` is left off Bulloo's statement. Due rows that
    are copied twice count as paid twice. A sales.csv that's cut short loses its last refunds, and only
    spans that are set aside hint at it. An account named `=1+1` reaches a spreadsheet as a formula.

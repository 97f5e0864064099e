# Reviews

These say what was found at the time. The bug below has since been mended, and so have cases 3, 4, 5 and 12.
The owner has decided that the other cases stand.

## 2027-01-09, after `refund_from` was added

**No bug was found.** All of this went through the built command:

- 24,000 drawn roadhouses with 49,000 faults, against a separate model in exact fractions. They had
  shared tanks, several tests a day, given dates, and exact, noisy and missed dips. Every due row agreed,
  taking the tank's day as reported. Each fault matched assessing its pump alone, no date changed the
  evidence, and paying what was due left nothing owed.
- 12,000 sites with a known first day. Clear evidence was late only with dips rounded to the litre, in
  19 of them, and by $2.29 at most. Another 2,600 had lost or late dockets, theft, stuck gauges and the like.
- Odd dates, numbers, names and policies, CRLF and byte-order marks, empty and cut files, `--due` piped
  into payments.csv, and a full disk. A file that links outside the folder is refused, with the reason.
- 6,000 sites at the limits of litres, prices and dates gave no panic. A million sales with 400 dated
  faults and 528,000 payments settle in about 4 seconds.

### For the owner to decide

Most of these follow README.md or NOTES.md, but each can cost someone money. Unless one says otherwise,
pump 1 passes on 2026-01-01 and then sells 1,000 L a day at $2. It's 3% short from 02-01, and on 04-01
measures 19.4 of 20 L and then passes. Dips are exact and daily, and the default period is 14 days. That
gives the right refund, **$3,600**.

1. **A failure that didn't overstate overrides a given date.** Put 2026-02-01 on the failure, and list a
   failed run of 20.2 L before it that day. The period is "no days", for **$0**. A failure that measured
   true on 03-25 gives $420. The last *passed* test is still 01-01, so neither SPEC.md nor the ticket asks
   for this. It's the second half of NOTES.md's open question.
2. **The order of an inspection's runs sets the refund.** Failed runs of 19.85 and then 19.4 give **$255**,
   though the tank shows 3%. The other order gives $3,600. And if the pump isn't mended until 04-11, a
   passing run that's listed after the failure stops the refunds on 04-01, which loses $600.
3. **A misspelled `refund_from` heading is ignored, with no warning.** With 2026-01-20 under `Refund_from`
   it's $3,600 and not $4,320. `refund from` is ignored too. A misspelled required heading is refused.
4. **So are dips under a misspelled tank.** With `Diesel` for `diesel` it's $840, for "too few usable dips".
5. **Ditto marks swallow rows, with no warning.** A cell of just `"` on two rows is one quoted cell in CSV.
   In a note column of payments.csv, that loses the second payment, and its $60 is due again. As the
   account in sales.csv, it loses the second sale, and credits the first to a name made of that row.
6. **A date with the wrong year is accepted.** 2025-03-10 for 2026-03-10 refunds everything since the pass,
   for $5,400. The report says "the day after the pump was last cleared", and never shows the date.
7. **Clear evidence can start late.** An error of 1% that grows to 3% on 03-21 gives $720 of $1,680. If the
   first dip is on 03-01, it's $1,860. If the error is 5%, and a neighbour on the tank is in doubt until
   02-15, it's $4,500 of $6,000, and pump 1's report doesn't mention the neighbour.
8. **It can start early too.** With no dips from 01-12 to 02-28 and an error from 02-28, it's $4,800 for
   $1,980. With 25 L of water a day from 01-21 and an error from 03-17, it's $4,260 for $960. With a leak
   of 30 L a day mended on 02-10 and an error from 03-31, it's $3,060 for $120.
9. **Good dips can go unused,** leaving $840. That happens if a neighbour gives 0.6% too much, or if the test
   of 01-01 was a failure that gave too much or measured true. A given date makes up for these.
10. **Slips in the records that aren't refused.** With the failure's shown and measured litres swapped,
    `--settle` says "There are no faults". A sale to `bulloo` is left off Bulloo's statement. Due rows that
    are copied twice count as paid twice. A sales.csv that's cut short loses its last refunds, and only
    spans that are set aside hint at it. An account named `=1+1` reaches a spreadsheet as a formula.

## 2027-01-09, a second look

**One bug was found.** The last review's model took the tank's day as reported, so this one began there:

- 36,000 drawn sites, each with daily dips and again with some missed. They mixed leaks, deliveries, wrong
  charts, earlier faults, neighbours' faults, pumps that are just in tolerance, and errors that begin or
  are mended partway through a day. None panicked. Another 9,000 gave the same period and total with their
  rows shuffled and their dates moved by years.
- The statements of 600 sites, against a separate model, with shuffled columns and names such as `null`,
  `--due` and `O'Brien, "Jim"`. Every figure and failed test agreed, and the due rows were read back.
- The library from a caller of its own, and 30 odd files and arguments, such as repeated headings, blank
  rows, decimal commas and Windows-1252 text.
- Other kinds of size: 300 pumps on a tank, 300,000 accounts or 20,000 tests on a day take under 2 seconds.
  A search of 30 years with a mended leak takes 18, and so does a statement over 7,300 faults.

Unless a case says otherwise, pump 1 passes on 2026-01-01, and from the next day sells 1,000 L a day at $2.
It's 3% short from 02-01, and on 04-01 measures 19.4 of 20 L and then passes. Dips are exact and daily, and
the default period is 14 days. Buyers were overcharged **$3,600**.

### Bug: at a leaking tank that takes deliveries, exact records lose buyers their refunds

The tank leaks a steady 10 L a day, and every docket is exact. NOTES.md says that such a leak is allowed
for, and that an error which began among missed dips is dated from the first of them. By its rule 7, clear
evidence from exact records leaves no overstated sale unrefunded because dips were missed.

| | Deliveries | Missed dips | Right answer | The program gives |
|-|-|-|-|-|
| a | 3,000 L every 3 days from 01-04 | 01-13 to 02-08 | from 01-13, $4,740 | clear from 02-10, **$3,060** |
| b | the same | 01-21 to 02-02 | from 01-21, $4,260 | clear from 02-04, **$3,420** |
| c | 4,000 L every 4 days from 01-05 | 01-03 to 01-20 | from 02-01, $3,600 | weak, **$840** |
| d | 7,000 L every 7 days from 01-08 | none | from 02-05, $5,600 | clear from 02-06, **$5,500** |

In d, the pump is 5% short from 02-05, and measures 19. With no leak, the program gives all four right
answers. It does with the leak and no deliveries too, and a to c give $3,600 with daily dips.

Cases a and b break rule 7: nine and three days of overstated sales get nothing. In b and d, the range of
possible days is just the one wrong day. In c, the report says that the gain "doesn't match the failed
test", though it's exactly 3%. None of them sets a span aside. This makes case a, and `every`, `from` and
`to` give b (3, 20, 32) and c (4, 2, 19):

```sh
mkdir site && cd site
printf 'pump,tank\n1,T\n' > pumps.csv
echo '{"default_days": 14}' > policy.json
printf '%s\n' date,pump,result,shown_litres,measured_litres 2026-01-01,1,passed,20,20 \
  2026-04-01,1,failed,20,19.4 2026-04-01,1,passed,20,20 > tests.csv
echo date,pump,receipt,litres,dollars_per_litre,account > sales.csv
echo date,tank,litres | tee dips.csv > deliveries.csv
every=3 from=12 to=38 level=30000
echo "2026-01-01,T,$level" >> dips.csv
for n in $(seq 90); do
  day=$(date -ud "2026-01-01 +$n days" +%F)
  echo "$day,1,$n,1000,2," >> sales.csv
  level=$((level - 10 - (n < 31 ? 1000 : 970)))
  if [ $((n % every)) = 0 ]; then
    level=$((level + every * 1000))
    echo "$day,T,$((every * 1000))" >> deliveries.csv
  fi
  if [ $n -lt $from ] || [ $n -gt $to ]; then echo "$day,T,$level" >> dips.csv; fi
done
cd .. && tmp/main site 1
```

It doesn't need such even records:

- With uneven sales, weekly dips, a delivery each fortnight and a leak of 20 L a day, a 3% error was dated
  late at 18 sites of 300, and a 5% error at 55. With no leak or no deliveries, none was.
- With rough daily dips, 3,000 L sold a day, a delivery every 3 days and a leak of 30 L a day, a 5% error
  was dated late at 53 sites of 300. Again, none was without the leak or the deliveries.
- Case a also gives $3,060 with no leak, if the dips read 2% high. A few shared tanks with no leak were
  late too, when their sound pumps were out by 0.3% or less.

### For the owner to decide

These go on from the ten above.

11. **A neighbour's later failure takes back a settled refund.** Pump 2 sells as much from the same tank,
    and passes on 01-01. Pump 1's $3,600 is clear, and is paid. Then pump 2's next test, on 12-01, fails at
    19.85 L. Pump 1's refund drops to **$840**, and $2,760 shows as overpaid. Any that was unpaid would no
    longer be due.
12. **Dips that read low can make clear evidence of an old error.** With dips 3% low, 7,000 L delivered each
    week, and an error from 03-30, it's **$5,400** for $180. The only hint is that each delivery is set
    aside. NOTES.md says that low dips aren't allowed for, but README.md's warnings leave them out.
13. **A leak that starts partway can hide the error.** With 30 L a day from 01-21, it's **$840**, for "sales
    and tank levels don't clearly part". The 11 days before the error are set aside.
14. **An error that begins late in a day is dated from the next.** With four equal sales a day, and only the
    last of 02-01 overstated, that buyer loses $15, and the range is "from 2026-02-02 to 2026-02-02".
15. **A pass is believed whatever it measured.** A test on 03-01 that's entered as `passed` with 19.4 L
    cuts the refund to $1,860, with no warning.
16. **A first payment can vanish into the header.** Say payments.csv has a `note` column, no rows and no
    final line break. A row that's added with `>>`, as in README.md, is then read as more headings, and that
    refund is still due.

#!/bin/sh
# Settles ten years of records, with a million sales, 20 faults and 100,000 payments.
set -eu

mkdir site
printf 'pump,tank\n1,diesel\n2,unleaded\n' > site/pumps.csv
echo '{"default_days": 30}' > site/policy.json

# Each pump makes 140 sales of 10 litres a day, at $2. Every year, it gives 9.7 for 10 from 1 March
# until it fails and is mended on 31 December. 100,000 of those sales have had 25 cents back.
awk 'BEGIN {
  sales = "site/sales.csv"; dips = "site/dips.csv"; deliveries = "site/deliveries.csv"
  tests = "site/tests.csv"; payments = "site/payments.csv"
  print "date,pump,receipt,litres,dollars_per_litre,account" > sales
  print "date,tank,litres" > dips
  print "date,tank,litres" > deliveries
  print "date,pump,result,shown_litres,measured_litres" > tests
  print "date,pump,receipt,account,dollars" > payments
  split("31 28 31 30 31 30 31 31 30 31 30 31", lengths, " ")
  split("diesel unleaded", tanks, " ")
  level[1] = level[2] = 30000
  for (year = 2017; year <= 2026; year++) for (month = 1; month <= 12; month++) {
    for (day = 1; day <= lengths[month] + (month == 2 && year % 4 == 0); day++) {
      date = sprintf("%d-%02d-%02d", year, month, day)
      for (pump = 1; pump <= 2; pump++) {
        for (n = 0; n < 140; n++) {
          account = n < 70 ? "" : "fleet" n
          print date "," pump "," n ",10,2," account > sales
          if (month >= 3 && paid++ < 100000) print date "," pump "," n "," account ",0.25" > payments
        }
        level[pump] -= month < 3 ? 1400 : 1358
        if (level[pump] < 5000) { level[pump] += 25000; print date "," tanks[pump] ",25000" > deliveries }
        print date "," tanks[pump] "," level[pump] > dips
        if (month == 12 && day == 31) print date "," pump ",failed,20,19.4\n" date "," pump ",passed,20,20" > tests
      }
    }
  }
}'

expect_lines() {
  found=$(grep -c "$2" out || true)
  [ "$found" = "$1" ] || { echo "expected $1 of '$2', but got $found in: $(head -20 out)"; exit 1; }
}

# Each fault is 306 days of 140 sales, each overcharged by 60 cents.
"$PROGRAM" site --settle > out
expect_lines 20 'probably began on 20..-03-01$'
expect_lines 20 'Overcharge  *\$25,704.00$'
expect_lines 1 'Whole roadhouse  *514,080.00  *25,000.00  *489,080.00  *0.00$'

"$PROGRAM" site --statement fleet139 > out
expect_lines 20 '3.00% was missing$'
expect_lines 6120 ' 139  *10.000  *9.700 '
expect_lines 1 'Account fleet139  *3,672.00  *178.50  *3,493.50  *0.00$'

"$PROGRAM" site --due > out
expect_lines 100000 ',0.35$'
expect_lines 756800 ',0.60$'

tail -n +2 out >> site/payments.csv
"$PROGRAM" site --settle > out
expect_lines 1 'Whole roadhouse  *514,080.00  *514,080.00  *0.00  *0.00$'

# Refunding each fault from 1 February brings in 282 more days of each pump's sales.
awk -F, '{ print $0 "," (NR == 1 ? "refund_from" : $3 == "failed" ? substr($1, 1, 4) "-02-01" : "") }' \
  site/tests.csv > dated
mv dated site/tests.csv
"$PROGRAM" site --settle > out
expect_lines 20 'probably began on 20..-03-01$'
expect_lines 20 'from the date given with the failed test$'
expect_lines 1 'Whole roadhouse  *561,456.00  *514,080.00  *47,376.00  *0.00$'

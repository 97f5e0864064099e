#!/bin/sh
# Runs ten years of records, with a million sales, through the built program.
set -eu

mkdir site
printf 'pump,tank\n1,diesel\n2,diesel\n' > site/pumps.csv
printf 'date,pump,result,shown_litres,measured_litres\n2026-12-31,1,failed,20,19.4\n' > site/tests.csv
echo '{"default_days": 30}' > site/policy.json

# Each pump makes 140 sales of 10 litres a day, at $2. From 2020 on, pump 1 gives 9.7 for 10.
awk 'BEGIN {
  sales = "site/sales.csv"; dips = "site/dips.csv"; deliveries = "site/deliveries.csv"
  print "date,pump,receipt,litres,dollars_per_litre,account" > sales
  print "date,tank,litres" > dips
  print "date,tank,litres" > deliveries
  split("31 28 31 30 31 30 31 31 30 31 30 31", lengths, " ")
  level = 30000
  for (year = 2017; year <= 2026; year++) for (month = 1; month <= 12; month++) {
    for (day = 1; day <= lengths[month] + (month == 2 && year % 4 == 0); day++) {
      date = sprintf("%d-%02d-%02d", year, month, day)
      for (n = 0; n < 280; n++) {
        print date "," (1 + n % 2) "," n ",10,2," (n < 140 ? "" : "fleet" n) > sales
      }
      level -= year < 2020 ? 2800 : 2758
      if (level < 5000) { level += 25000; print date ",diesel,25000" > deliveries }
      print date ",diesel," level > dips
    }
  }
}'

"$PROGRAM" site 1 --sales > out

# That's 2,557 days of 140 sales, each overcharged by 60 cents, and half of them on account.
for line in 'probably began on 2020-01-01' 'Sales corrected  *357,980' 'Account fleet140  *1,534.20' \
  'Unidentified buyers  *107,394.00' 'Whole overcharge  *214,788.00'; do
  grep -q "$line\$" out || { echo "expected '$line', but got: $(head -20 out)"; exit 1; }
done

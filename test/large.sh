#!/bin/sh
# Runs a whole packaging line through the built program: 20,201 parts, and 6,001 events.
set -eu

awk 'function date(n) { return sprintf("%d-%02d-%02d", 2020 + int(n / 336), 1 + int(n / 28) % 12, 1 + n % 28) }
BEGIN {
  print "{\"manufacturer\":\"Maker\",\"delivered\":\"2020-01-01\",\"final_limit\":{\"months\":240},"
  print "\"terms\":{\"t\":{\"period\":{\"months\":120},\"on_breakdown\":\"pause\","
  print "\"on_replacement\":\"restart\",\"on_missed_maintenance\":\"suspend\"}},"
  print "\"machine\":{\"id\":\"line\",\"terms\":\"t\",\"parts\":["
  for (unit = 0; unit < 200; unit++) {
    printf "%s{\"id\":\"u%d\",\"supplier\":{\"name\":\"S\",\"terms\":\"t\",", unit ? "," : "", unit
    printf "\"delivered\":\"2019-12-01\",\"starts\":\"delivery\"},\"parts\":["
    for (part = 0; part < 100; part++) printf "%s{\"id\":\"u%d-%d\"}", part ? "," : "", unit, part
    print "]}"
  }

  print "]},\"history\":[{\"event\":\"commissioning\",\"date\":\"2020-01-01\",\"part\":\"line\",\"hours\":0}"
  for (n = 0; n < 2000; n++) {
    on = "\"date\":\"" date(n) "\""
    print ",{\"event\":\"breakdown\"," on ",\"last_day\":\"" date(n) "\",\"stopped\":\"line\"}"
    print ",{\"event\":\"replacement\"," on ",\"part\":\"u" n % 200 "\",\"hours\":" n "}"
    print ",{\"event\":\"missed_maintenance\"," on ",\"parts\":[\"u" n % 199 "\"],\"made_up\":\"" date(n + 1) "\"}"
  }

  print "]}"
}' > line.json

"$PROGRAM" line.json --reported 2026-06-01 > out
[ "$(grep -c 'Maker: covered.*S: covered' out)" = 20200 ]

# Ten years from commissioning, and 2,000 lost days.
grep -q '^line  *Maker: covered until 2035-06-24 ' out

# If each unit's first replacement was paid, nine free ones take its spare warranty to its limit.
sed -e '1s/$/"spare_sales":{"terms":"t","final_limit":{"months":130}},/' \
  -e '/"replacement"/s/"hours":1\{0,1\}[0-9]\{1,2\}}/"billing":"paid",&/' line.json > paid.json
"$PROGRAM" paid.json --reported 2026-06-01 > out
[ "$(grep -c 'Maker, spare of 2020-.*: covered' out)" = 20200 ]
[ "$(grep -c 'Maker, spare of 2020-01-01: covered until 2030-11-01$' out)" = 101 ]

# Under terms that void, waiving it all keeps the customer's coverage, and no supplier's. Only the
# last unit never missed any.
sed -e 's/"suspend"/"void"/' -e 's/"made_up":\("[^"]*"\)/&,"waived":\1/' line.json > waived.json
"$PROGRAM" waived.json --reported 2026-06-01 > out
[ "$(grep -c 'Maker: covered.*S: void' out)" = 20099 ]
[ "$(grep -c 'Maker: covered.*S: covered' out)" = 101 ]

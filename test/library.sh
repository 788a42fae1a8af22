#!/bin/sh
# Adds the library to a project of its own, as a user would, and runs the example there.
set -eu

library=$(cd "$(dirname "$0")/.." && pwd)
stet new user tool empty
cd user
stet add "$library" kessler/warranty
cp "$library/examples/cartoner.json" src
sed 's|^import warranty|import kessler/warranty|' "$library/examples/ask.stet" > src/main.stet
[ "$(stet run)" = 'Kessler Pack covers it until 2027-07-15' ]

# With a final limit of 18 months, the machine's warranty has ended.
sed 's|"months": 30|"months": 18|' "$library/examples/cartoner.json" > src/cartoner.json
[ "$(stet run)" = "it isn't covered" ]

# But a gearbox that the customer paid for has a warranty of its own.
sed -e 's|"months": 30 },|"months": 18 }, "spare_sales": { "terms": "short", "final_limit": { "months": 18 } },|' \
  -e 's|"hours": 6200,|& "billing": "paid",|' "$library/examples/cartoner.json" > src/cartoner.json
[ "$(stet run)" = 'Kessler Pack covers it until 2027-10-16, as a spare of 2026-10-16' ]

#!/bin/sh
# Adds the library to a project of its own, as a user would, and runs the example there.
set -eu

library=$(cd "$(dirname "$0")/.." && pwd)
stet new user tool empty
cd user
stet add "$library" kessler/warranty
cp "$library/examples/cartoner.json" src
sed 's|^import warranty|import kessler/warranty|' "$library/examples/ask.stet" > src/main.stet
[ "$(stet run)" = 'Kessler Pack covers it until 2027-07-15' ]
